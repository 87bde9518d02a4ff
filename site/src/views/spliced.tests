import test_tabs { BrowserTab, css }
import ../steps {
  after_the_bubble, answers_on, both_retries, choose, count_a_success, gauge, heading, record_on,
  retry_buttons, saved_text, set_length, start_key, start_over, the_bubble, the_bulge, tried,
}

with test_tabs

const worked = "I retried, and it worked"

test "a retry that worked finishes the fiber, but only once she has agreed" {
  tab = start_key(140, loss: 50)
  choose(tab, the_bulge)
  expect retry_buttons(tab) == both_retries
  before = (tab.screen(), saved_text(tab))
  choose(tab, [worked, "Cancel"])
  expect (tab.screen(), saved_text(tab)) == before

  count_a_success(tab)
  expect heading(tab) == "Spliced" and tab.is_focused(css(".step h2"))
  expect tab.texts(css(".outlook")) == ["90 mm of tail left"]
  expect gauge(tab) == ["1 retry left", "90 mm of tail, 50 mm a retry", "50 mm spent"]
  expect record_on(tab) == ["Page 10, Too much overlap | worked | 50 mm"] and tried(tab).is_empty()
}

test "her last retry can be the one that works" {
  tab = after_the_bubble(35)
  count_a_success(tab)
  expect heading(tab) == "Spliced" and tab.texts(css(".outlook")) == ["0 mm of tail left"]
  expect record_on(tab) == [
    "Page 15, Several causes still fit | Dirty fiber ends, Clinging coating, Cracked glass | worked | 35 mm",
  ]
}

fn ways_to_change(tab: BrowserTab) -> Int { tab.count(css(".outlook button, .answers button")) }

test "a finished fiber has no answer or skip to change, even after a reload" {
  tab = after_the_bubble(240)
  choose(tab, ["Skip this test", "Skip this test"])
  answers = answers_on(tab)
  expect ways_to_change(tab) == 11 and tab.is_visible("Change any, at any time")

  count_a_success(tab)
  if each(false, true) { tab.reload() }
  expect heading(tab) == "Spliced" and answers_on(tab) == answers
  expect ways_to_change(tab) == 0 and not tab.is_visible("Change any, at any time")
}

fn at_page_12_on_a_phone() -> BrowserTab {
  tab = start_key(240)
  tab.resize(390, 800)
  choose(tab, the_bubble[..6])
  tab.click("It glows")
  tab
}

test "a finished fiber's tail can be corrected, and it stays finished" {
  tab = at_page_12_on_a_phone()
  count_a_success(tab)
  expect tab.texts(css(".outlook")) == ["205 mm of tail left"]
  answers = tab.texts(css(".answers li"))
  set_length(tab, "Tail left (mm)", 120)
  tab.reload()
  expect heading(tab) == "Spliced" and tab.texts(css(".outlook")) == ["120 mm of tail left"]
  expect gauge(tab) == ["3 retries left", "120 mm of tail, 35 mm a retry", "35 mm spent"]
  expect record_on(tab) == ["Page 12, Cracked glass | worked | 35 mm"]
  expect tab.texts(css(".answers li")) == answers
  expect tab.count(css(".step button, .answers button")) == 0
}

test "a finished fiber's loss per retry can be corrected, and the next fiber starts with it" {
  tab = start_key(140)
  choose(tab, the_bulge)
  count_a_success(tab)
  set_length(tab, "Lost per retry (mm)", 50)
  expect heading(tab) == "Spliced"
  expect gauge(tab) == ["2 retries left", "105 mm of tail, 50 mm a retry", "35 mm spent"]
  expect record_on(tab) == ["Page 10, Too much overlap | worked | 35 mm"]

  start_over(tab)
  expect (tab.value("Tail left (mm)"), tab.value("Lost per retry (mm)")) == ("", "50")
}

test "the yes for a retry that worked says that the tail can still be adjusted" {
  tab = at_page_12_on_a_phone()
  tab.click(worked)
  expect tab.texts(css("dialog p")) == [
    "This takes 35 mm off the tail and finishes the fiber. If you cut more, adjust the tail afterward.",
  ]
}

test "a phone counts no suspects above Spliced" {
  tab = at_page_12_on_a_phone()
  expect tab.texts(css(".recap > *")) == ["1 suspect left", "Dirty fiber ends", "Clinging coating"]
  count_a_success(tab)
  expect heading(tab) == "Spliced" and tab.count(css(".recap")) == 0
}
