// She decides on a change from what one tab shows, and another tab changes the fiber first.
import test_tabs { open_tab }
import ./steps { choose, gauge, reach_the_cut, set_length, start_key }

with test_tabs

test "a yes to putting one fiber away doesn't forget the next one" {
  first = start_key(100)
  first.click("New fiber")
  choose(open_tab("/"), ["New fiber", "Start over"])
  second = reach_the_cut(240)
  second.click("Spend 35 mm")
  first.click("Start over")
  expect gauge(second) == ["5 retries left", "205 mm of tail, 35 mm a retry", "35 mm spent"]
}

test "a failed retry that another tab has counted isn't counted again" {
  first = start_key(240)
  choose(first, ["A bulge", "It wandered or sputtered", "I retried, and it failed"])
  second = open_tab("/")
  choose(second, ["I retried, and it failed", "Count it", "A bulge", "It wandered or sputtered"])
  first.click("Count it")
  expect gauge(second) == ["5 retries left", "205 mm of tail, 35 mm a retry", "35 mm spent"]
}

test "a form that's open in one tab doesn't undo another's loss per retry" {
  first = start_key(240)
  first.click("Adjust")
  set_length(open_tab("/"), "Lost per retry (mm)", 100)
  first.click("Save")
  expect gauge(first) == ["2 retries left", "240 mm of tail, 100 mm a retry"]
}
