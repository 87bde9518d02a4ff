import test_tabs { css }
import ./steps { choose, reach_the_cut, start_key }

with test_tabs

test "on a small phone, every step fits and has its heading in view" {
  set_time_limit(120s)
  tab = start_key(240)
  tab.resize(320, 560)
  path = [
    "A bubble",
    "Square and clean",
    "Can’t tell",
    "Sharp and bright",
    "The scrap splices well",
    "There are no marks",
    "Spend 35 mm",
    "It snaps",
    "Change answer 7",
  ]
  for label in path {
    tab.click(label)
    expect not tab.overflows_horizontally(css("html"))
    expect 0.0 <= tab.bounding_box(css(".step h2")).y < 500.0
  }
}

test "on a phone, what the last answer struck out shows above the question" {
  tab = start_key(240)
  tab.resize(390, 800)
  choose(tab, ["A bulge", "An even glow", "Sharp and bright"])
  expect tab.texts(css(".recap > *")) == ["2 suspects left", "Worn electrodes"]
}

test "pressing things at random breaks nothing" {
  set_time_limit(120s)
  simulate(only: [], () => reach_the_cut(240).run_random_steps(30))
}
