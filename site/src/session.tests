import test_tabs { BrowserTab, css, open_blank_tab, open_tab }
import ./steps {
  after_the_bubble, choose, count_a_failure, enter_tail, gauge, heading, meanwhile, pay, saved_text,
  standing, start_key, start_over, the_bubble, the_fresh_strip, the_joint,
}

with test_tabs

test "a reload keeps the answers in their order, and a cut that's waiting for its answer" {
  tab = after_the_bubble(240)
  pay(tab)
  answers = tab.texts(css(".answers li"))
  tab.reload()
  expect answers.size == 7 and tab.texts(css(".answers li")) == answers

  tab.click("It snaps")
  expect standing(tab) == ["Cracked glass"]
  expect gauge(tab) == ["5 retries left", "205 mm of tail, 35 mm a retry", "35 mm spent"]
}

test "the next fiber has her loss per retry, but no tail" {
  tab = start_key(240, loss: 50)
  start_over(tab)
  expect (tab.value("Tail left (mm)"), tab.value("Lost per retry (mm)")) == ("", "50")
}

test "a form that's open in one tab doesn't give back fiber that another tab cuts" {
  first = after_the_bubble(240)
  second = open_tab("/")
  second.click("Adjust")
  pay(first)
  choose(second, ["Save", "It snaps"])
  expect heading(first) == "Cracked glass"
  expect gauge(first) == ["5 retries left", "205 mm of tail, 35 mm a retry", "35 mm spent"]
}

test "a reopened question closes when another tab moves on" {
  first = after_the_bubble(240)
  first.click("Change answer 1")
  expect heading(first) == the_joint
  pay(open_tab("/"))
  expect heading(first) == the_fresh_strip
}

test "a tab that hasn't heard of a cut doesn't make it again" {
  tab = after_the_bubble(240)
  meanwhile(tab, false, other => pay(other))
  pay(tab)
  expect tab.is_visible("35 mm spent")
}

test "a tab that hasn't heard of a cut doesn't save its old length over it" {
  tab = after_the_bubble(240)
  meanwhile(tab, false, other => pay(other))
  tab.click("Adjust")
  expect tab.value("Tail left (mm)") == "240"
  tab.click("Save")
  expect gauge(tab) == ["5 retries left", "205 mm of tail, 35 mm a retry", "35 mm spent"]

  // It has caught up, so the next press counts.
  tab.click("It snaps")
  expect heading(tab) == "Cracked glass"
}

test "a tab that was left on the cover doesn't start over a fiber that has been cut" {
  tab = open_tab("/")
  meanwhile(tab, false, other => {
    enter_tail(other, 240)
    choose(other, the_bubble)
    pay(other)
  })

  enter_tail(tab, 240)
  expect gauge(tab) == ["5 retries left", "205 mm of tail, 35 mm a retry", "35 mm spent"]
}

test "a tab that still shows the last fiber doesn't put away the one that she's on" {
  tab = start_key(100)
  meanwhile(tab, false, other => {
    start_over(other)
    enter_tail(other, 240)
    choose(other, the_bubble)
    pay(other)
  })

  expect gauge(tab) == ["2 retries left", "100 mm of tail, 35 mm a retry"]
  start_over(tab)
  expect gauge(tab) == ["5 retries left", "205 mm of tail, 35 mm a retry", "35 mm spent"]
}

test "when nothing can be saved, she's told so, and the key still counts her cut" {
  tab = after_the_bubble(240)
  tab.set_storage_full(true)
  pay(tab)
  tab.click("It snaps")
  expect tab.is_visible("Your changes couldn't be saved on this device.")
  expect heading(tab) == "Cracked glass"
  expect gauge(tab) == ["5 retries left", "205 mm of tail, 35 mm a retry", "35 mm spent"]
}

test "saved text that can't be read leads to the cover, from which she can start again" {
  tab = open_tab("/")
  tab.store(:unsent, "splice", `{"inquiry": 7}`)
  tab.reload()
  expect tab.is_visible("Start the key")

  enter_tail(tab, 240)
  expect gauge(tab) == ["6 retries left", "240 mm of tail, 35 mm a retry"]
}

test "saved text isn't believed with an unpaid result, a misplaced answer or a bad length" {
  (sound, damaged) = each(
    (`"cut_for":["restrip"]`, `"cut_for":[]`),
    (`"bubble"`, `"snaps"`),
    (`"loss_per_retry":35`, `"loss_per_retry":0`),
    (`"spent":35`, `"spent":-35`),
    (`"length":35`, `"length":36`),
    (`"length":35`, `"length":0`),
    (`"cuts":`, `"last_half_turn":"snaps","cuts":`),
    (`"history":[`, `"history":[{"answers":[["roll",{"saw":"core_swaps"}]]},`),
    (`"history":[`, `"history":[{"answers":[["joint",{"saw":"snaps"}]]},`),
  )
  tab = after_the_bubble(240)
  pay(tab)
  tab.click("It snaps")
  tab.reload()
  expect heading(tab) == "Cracked glass"

  text = saved_text(tab) else panic("every change is saved")
  tab.store(:unsent, "splice", text.replace(sound, damaged))
  tab.reload()
  expect tab.is_visible("Start the key")
}

fn open_with_an_older_builds_cut() -> BrowserTab {
  tail = `"tail":{"left":205,"loss_per_retry":35,"spent":35}`
  evidence = `"evidence":{"answers":[["joint",{"saw":"bubble"}],["restrip",{"saw":"snaps"}]]}`
  tab = open_blank_tab()
  tab.store(:local, "splice", `{"inquiry":{` + "{tail},{evidence}" + `,"cut_for":["restrip"]}}`)
  tab.visit("/")
  tab
}

test "a fiber that an older build saved is kept, even by a save that changes nothing or fails" {
  tab = open_with_an_older_builds_cut()
  tab.set_storage_full(each(false, true))
  choose(tab, ["Adjust", "Save"])
  tab.reload()
  expect heading(tab) == "Cracked glass"
  expect gauge(tab) == ["5 retries left", "205 mm of tail, 35 mm a retry", "35 mm spent"]
}

test "an older build's lengths don't come back once she has cut again" {
  tab = open_with_an_older_builds_cut()
  count_a_failure(tab)
  tab.reload()
  expect gauge(tab) == ["4 retries left", "170 mm of tail, 35 mm a retry", "70 mm spent"]

  tab.store(:unsent, "splice", "damaged")
  tab.reload()
  expect tab.is_visible("Start the key")
}
