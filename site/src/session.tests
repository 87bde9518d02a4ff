import test_tabs { css, open_blank_tab, open_tab }
import ./steps { choose, gauge, heading, reach_the_cut, standing, start_key }

with test_tabs

test "a reload keeps the answers in their order, and a cut that's waiting for its answer" {
  tab = reach_the_cut(240)
  tab.click("Spend 35 mm")
  answers = tab.texts(css(".answers li"))
  tab.reload()
  expect answers.size == 6 and tab.texts(css(".answers li")) == answers

  tab.click("It snaps")
  expect standing(tab) == ["Cracked glass"]
  expect gauge(tab) == ["5 retries left", "205 mm of tail, 35 mm a retry", "35 mm spent"]
}

test "the next fiber has her loss per retry, but no tail" {
  tab = start_key(240, loss: 50)
  choose(tab, ["New fiber", "Start over"])
  expect (tab.value("Tail left (mm)"), tab.value("Lost per retry (mm)")) == ("", "50")
}

test "a form that's open in one tab doesn't give back fiber that another tab cuts" {
  first = reach_the_cut(240)
  second = open_tab("/")
  second.click("Adjust")
  first.click("Spend 35 mm")
  choose(second, ["Save", "It snaps"])
  expect heading(first) == "Cracked glass"
  expect gauge(first) == ["5 retries left", "205 mm of tail, 35 mm a retry", "35 mm spent"]
}

test "a tab that hasn't heard of a cut doesn't make it again" {
  tab = reach_the_cut(240)
  before = tab.stored(:local, "splice")
  tab.click("Spend 35 mm")
  after = tab.stored(:local, "splice")
  tab.store(:local, "splice", before)
  tab.store(:local, "splice", after, is_heard: false)
  tab.click("Spend 35 mm")
  expect tab.is_visible("35 mm spent")
}

test "saved text that can't be read leads to the cover" {
  tab = open_blank_tab()
  tab.store(:local, "splice", `{"inquiry": 7}`)
  tab.visit("/")
  expect tab.is_visible("Start the key")
}
