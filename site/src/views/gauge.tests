import test_tabs { BrowserTab, css }
import ../steps { after_the_bubble, pay, start_key }

with test_tabs

fn width(tab: BrowserTab, selector: Str) -> F64 { tab.bounding_box(css(selector)).width }

test "the gauge has a block for each retry, and draws what's left over to scale" {
  tab = start_key(100, loss: 40)
  expect tab.texts(css(".gauge p > *")) == ["2 retries left", "100 mm of tail, 40 mm a retry"]
  expect tab.count(css(".block")) == 2
  expect (width(tab, ".stub + .block") - 2.0 * width(tab, ".stub")).abs() < 1.0
}

test "a tail with no retries has no blocks, and a very long one has just one" {
  (left, loss, words, blocks) = each((0, 35, "0 retries left", 0), (900, 1, "900 retries left", 1))
  tab = start_key(left, loss: loss)
  expect tab.texts(css(".retries")) == [words] and tab.count(css(".block")) == blocks
}

test "a cut turns one block into a dashed line of the same length" {
  tab = after_the_bubble(110)
  tab.set_reduced_motion(true)
  pay(tab)
  expect tab.count(css(".block")) == 2
  expect (width(tab, ".offcut") - width(tab, ".stub + .block")).abs() < 1.0
}
