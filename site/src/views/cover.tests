import test_tabs { css, open_tab }
import ../steps { caveat }

with test_tabs

test "the retries are counted as she types" {
  tab = open_tab("/")
  tab.type("Tail left (mm)", "240")
  expect tab.texts(css(".retries")) == ["6 retries left"]
  tab.type("Lost per retry (mm)", "121")
  expect tab.texts(css(".retries")) == ["1 retry left"]
}

test "the key doesn't start without two lengths that make sense" {
  (left, loss) =
    each(("", "35"), ("-5", "35"), ("lots", "35"), ("24.5", "35"), ("240", "0"), ("240", ""))
  tab = open_tab("/")
  tab.type("Tail left (mm)", left)
  tab.type("Lost per retry (mm)", loss)
  tab.click("Start the key")
  expect tab.is_visible("Start the key") and tab.count(css(".gauge")) == 0
}

test "the cover says that no splicer has checked the key" {
  expect open_tab("/").is_visible(caveat)
}

test "the cover says which of the two tails to use" {
  expect open_tab("/").texts(css(".preview")) == ["Use the tail that has less to spare."]
}
