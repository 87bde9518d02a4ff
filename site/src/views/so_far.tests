import test_tabs { css, open_tab }
import ../steps {
  after_the_bubble, answers_on, choose, count_a_failure, gauge, page, pay, record_on, set_length,
  start_key, start_over, tell_nothing, the_bulge, tried,
}

with test_tabs

test "each cut gets a line with the length that it took at the time, which a reload keeps" {
  tab = after_the_bubble(240)
  expect not tab.is_visible("This fiber so far")
  pay(tab)
  tab.click("It snaps")
  set_length(tab, "Lost per retry (mm)", 20)
  count_a_failure(tab)
  set_length(tab, "Lost per retry (mm)", 50)
  tab.reload()
  expect tab.is_visible("This fiber so far")
  expect record_on(tab) == ["A fresh strip | 35 mm", "Page 12, Cracked glass | failed | 20 mm"]
  expect gauge(tab) == ["3 retries left", "185 mm of tail, 50 mm a retry", "55 mm spent"]
}

test "a retry from page 15 names its suspects, and a skipped test has no line" {
  tab = after_the_bubble(240)
  choose(tab, ["Skip this test", "Skip this test"])
  count_a_failure(tab)
  expect record_on(tab) == [
    "Page 15, Several causes still fit | Dirty fiber ends, Clinging coating, Cracked glass | failed | 35 mm",
  ]
}

test "a new fiber has no record" {
  tab = after_the_bubble(240)
  pay(tab)
  start_over(tab)
  expect record_on(start_key(240)).is_empty()
}

test "the longest line fits a small phone" {
  set_time_limit(120s)
  tab = start_key(999, loss: 999)
  tell_nothing(tab)
  count_a_failure(tab)
  for width in [320, 360, 390] {
    tab.resize(width, 560)
    for part in ["html", ".record li"] { expect not tab.overflows_horizontally(css(part)) }
  }
}

// These are the texts that the build before the record saved.
const saved_after_a_retry = `{"inquiry":{"tail":{"left":105,"loss_per_retry":35,"spent":35},`
  + `"evidence":{"answers":[["joint",{"saw":"bulge"}]]},"cut_for":[]},"last_loss":35}`

const saved_uncut = `{"inquiry":{"tail":{"left":140,"loss_per_retry":35,"spent":0},`
  + `"evidence":{"answers":[]},"cut_for":[]},"last_loss":35}`

test "what an older build spent opens as one line, which stays first" {
  tab = open_tab("/")
  tab.store(:unsent, "splice", saved_after_a_retry)
  tab.reload()
  expect answers_on(tab) == ["A bulge"]
  expect gauge(tab) == ["3 retries left", "105 mm of tail, 35 mm a retry", "35 mm spent"]
  expect record_on(tab) == ["Earlier cuts | 35 mm"] and tried(tab).is_empty()

  choose(tab, the_bulge[1..])
  expect page(tab) == "Page 10"
  set_length(tab, "Lost per retry (mm)", 20)
  count_a_failure(tab)
  tab.reload()
  expect record_on(tab) == ["Earlier cuts | 35 mm", "Page 10, Too much overlap | failed | 20 mm"]
}

test "an older build's fiber with nothing spent opens with no line" {
  tab = open_tab("/")
  tab.store(:unsent, "splice", saved_uncut)
  tab.reload()
  expect gauge(tab) == ["4 retries left", "140 mm of tail, 35 mm a retry"]
  expect record_on(tab).is_empty()
}
