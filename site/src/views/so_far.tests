import test_tabs { css }
import ../steps {
  after_the_bubble, choose, count_a_failure, gauge, pay, record_on, set_length, start_key,
  start_over, tell_nothing,
}

with test_tabs

test "each cut gets a line with the length that it took at the time, which a reload keeps" {
  tab = after_the_bubble(240)
  expect not tab.is_visible("This fiber so far")
  pay(tab)
  tab.click("It snaps")
  set_length(tab, "Lost per retry (mm)", 20)
  count_a_failure(tab)
  set_length(tab, "Lost per retry (mm)", 50)
  tab.reload()
  expect tab.is_visible("This fiber so far")
  expect record_on(tab) == ["A fresh strip | 35 mm", "Page 12, Cracked glass | failed | 20 mm"]
  expect gauge(tab) == ["3 retries left", "185 mm of tail, 50 mm a retry", "55 mm spent"]
}

test "a retry from page 15 names its suspects, and a skipped test has no line" {
  tab = after_the_bubble(240)
  choose(tab, ["Skip this test", "Skip this test"])
  count_a_failure(tab)
  expect record_on(tab) == [
    "Page 15, Several causes still fit | Dirty fiber ends, Clinging coating, Cracked glass | failed | 35 mm",
  ]
}

test "a new fiber has no record" {
  tab = after_the_bubble(240)
  pay(tab)
  start_over(tab)
  expect record_on(start_key(240)).is_empty()
}

test "the longest line fits a small phone" {
  set_time_limit(120s)
  tab = start_key(999, loss: 999)
  tell_nothing(tab)
  count_a_failure(tab)
  for width in [320, 360, 390] {
    tab.resize(width, 560)
    for part in ["html", ".record li"] { expect not tab.overflows_horizontally(css(part)) }
  }
}
