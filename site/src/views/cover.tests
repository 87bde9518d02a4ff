import test_tabs { css, open_tab }
import ../steps { caveat, gauge, start_key }

with test_tabs

test "the retries are counted as she types" {
  tab = open_tab("/")
  tab.type("Tail left (mm)", "240")
  expect tab.texts(css(".retries")) == ["6 retries left"]
  tab.type("Lost per retry (mm)", "121")
  expect tab.texts(css(".retries")) == ["1 retry left"]
}

test "the key doesn't start without two lengths that make sense" {
  (left, loss) =
    each(("", "35"), ("-5", "35"), ("lots", "35"), ("24.5", "35"), ("240", "0"), ("240", ""))
  tab = open_tab("/")
  tab.type("Tail left (mm)", left)
  tab.type("Lost per retry (mm)", loss)
  tab.click("Start the key")
  expect tab.is_visible("Start the key") and tab.count(css(".gauge")) == 0
}

test "the key starts with the longest tail, and not with a length past its limit" {
  for (left, loss) in [(10000, 35), (9999, 1000)] {
    tab = start_key(left, loss: loss)
    expect tab.is_visible("Start the key") and gauge(tab).is_empty()
  }

  expect gauge(start_key(9999, loss: 1)) == ["9,999 retries left", "9999 mm of tail, 1 mm a retry"]
}

test "the cover says that no splicer has checked the key" {
  expect open_tab("/").is_visible(caveat)
}

test "the cover says which of the two tails to use" {
  expect open_tab("/").texts(css(".preview")) == ["Use the tail that has less to spare."]
}
