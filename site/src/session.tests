// What's saved: reloads, full storage and text that can't be read.
import test_tabs { css, open_tab }
import ./steps { after_the_bubble, enter_tail, gauge, heading, pay, saved_text, standing }

with test_tabs

test "a reload keeps the answers in their order, and a cut that's waiting for its answer" {
  tab = after_the_bubble(240)
  pay(tab)
  answers = tab.texts(css(".answers li"))
  tab.reload()
  expect answers.size == 7 and tab.texts(css(".answers li")) == answers

  tab.click("It snaps")
  expect standing(tab) == ["Cracked glass"]
  expect gauge(tab) == ["5 retries left", "205 mm of tail, 35 mm a retry", "35 mm spent"]
}

test "when nothing can be saved, she's told so, and the key still counts her cut" {
  tab = after_the_bubble(240)
  tab.set_storage_full(true)
  pay(tab)
  tab.click("It snaps")
  expect tab.is_visible("Your changes couldn't be saved on this device.")
  expect heading(tab) == "Cracked glass"
  expect gauge(tab) == ["5 retries left", "205 mm of tail, 35 mm a retry", "35 mm spent"]
}

test "saved text that can't be read leads to the cover, from which she can start again" {
  tab = open_tab("/")
  tab.store(:unsent, "splice", `{"inquiry": 7}`)
  tab.reload()
  expect tab.is_visible("Start the key")

  enter_tail(tab, 240)
  expect gauge(tab) == ["6 retries left", "240 mm of tail, 35 mm a retry"]
}

test "saved text isn't believed with an unpaid result, a misplaced answer or a bad length" {
  (sound, damaged) = each(
    (`"cut_for":["restrip"]`, `"cut_for":[]`),
    (`"bubble"`, `"snaps"`),
    (`"loss_per_retry":35`, `"loss_per_retry":0`),
    (`"spent":35`, `"spent":-35`),
    (`"length":35`, `"length":36`),
    (`"length":35`, `"length":0`),
    (`"cuts":`, `"last_half_turn":"snaps","cuts":`),
    (`"history":[`, `"history":[{"answers":[["roll",{"saw":"core_swaps"}]]},`),
    (`"history":[`, `"history":[{"answers":[["joint",{"saw":"snaps"}]]},`),
  )
  tab = after_the_bubble(240)
  pay(tab)
  tab.click("It snaps")
  tab.reload()
  expect heading(tab) == "Cracked glass"

  text = saved_text(tab) else panic("every change is saved")
  tab.store(:unsent, "splice", text.replace(sound, damaged))
  tab.reload()
  expect tab.is_visible("Start the key")
}
