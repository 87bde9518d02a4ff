import test_tabs { BrowserTab, css }
import ../steps {
  after_the_bubble, answers_on, at_page_12_on_a_phone, choose, count_a_success, gauge, heading,
  record_on, set_length, start_key, start_over, the_bulge,
}

with test_tabs

fn ways_to_change(tab: BrowserTab) -> Int { tab.count(css(".outlook button, .answers button")) }

test "a finished fiber has no answer or skip to change, even after a reload" {
  tab = after_the_bubble(240)
  choose(tab, ["Skip this test", "Skip this test"])
  answers = answers_on(tab)
  expect ways_to_change(tab) == 11 and tab.is_visible("Change any, at any time")

  count_a_success(tab)
  if each(false, true) { tab.reload() }
  expect heading(tab) == "Spliced" and answers_on(tab) == answers
  expect ways_to_change(tab) == 0 and not tab.is_visible("Change any, at any time")
}

test "a finished fiber's tail can be corrected, and it stays finished" {
  tab = at_page_12_on_a_phone()
  count_a_success(tab)
  expect tab.texts(css(".outlook")) == ["205 mm of tail left"]
  answers = tab.texts(css(".answers li"))
  set_length(tab, "Tail left (mm)", 120)
  tab.reload()
  expect heading(tab) == "Spliced" and tab.texts(css(".outlook")) == ["120 mm of tail left"]
  expect gauge(tab) == ["3 retries left", "120 mm of tail, 35 mm a retry", "35 mm spent"]
  expect record_on(tab) == ["Page 12, Cracked glass | worked | 35 mm"]
  expect tab.texts(css(".answers li")) == answers
  expect tab.count(css(".step button, .answers button")) == 0
}

test "a finished fiber's loss per retry can be corrected, and the next fiber starts with it" {
  tab = start_key(140)
  choose(tab, the_bulge)
  count_a_success(tab)
  set_length(tab, "Lost per retry (mm)", 50)
  expect heading(tab) == "Spliced"
  expect gauge(tab) == ["2 retries left", "105 mm of tail, 50 mm a retry", "35 mm spent"]
  expect record_on(tab) == ["Page 10, Too much overlap | worked | 35 mm"]

  start_over(tab)
  expect (tab.value("Tail left (mm)"), tab.value("Lost per retry (mm)")) == ("", "50")
}
