import test_tabs { css }
import ../steps { answers_on, choose, expect_drawing, heading, standing, start_key, the_arc_test }

with test_tabs

test "each answer is listed with the causes that it was the first to strike out" {
  tab = start_key(240)
  expect tab.is_visible("None yet")
  choose(tab, ["A dark line", "Specks on the glass", "Can’t tell"])
  expect tab.texts(css(".answers .eyebrow")) == ["1. The joint", "2. The ends", "3. The arc"]
  expect answers_on(tab) == ["A dark line", "Specks on the glass", "Can’t tell"]
  expect_drawing(tab, ".answers li:nth-child(2)", signs.drawing(:specked_ends))
  expect tab.texts(css(".answers small")) == [
    "Struck out: Poor cleave, Tail pulled taut, Dirty V-grooves, Arc too hot, Too much overlap, Clinging coating, Off-center core.",
    "Struck out: Dull cleaver blade, Worn electrodes, Arc too cold, Cracked glass, Mismatched fibers.",
    "Struck out nothing.",
  ]
}

test "changing an answer to can't tell restores everything that it struck out" {
  tab = start_key(240)
  choose(tab, ["A bulge", "Change answer 1", "Can’t tell"])
  expect standing(tab).size == 14
}

test "changing an answer keeps the later ones, and what they rule out" {
  tab = start_key(240)
  choose(tab, [
    "A bulge", "An even glow", "Sharp and bright", "Change answer 1", "A narrowed waist",
  ])
  expect standing(tab) == ["Poor cleave", "Tail pulled taut", "Arc too hot"]
  expect answers_on(tab) == ["A narrowed waist", "An even glow", "Sharp and bright"]
}

test "a reopened question shows its answer, and can be left as it was" {
  tab = start_key(240)
  choose(tab, ["A bulge", "An even glow", "Sharp and bright", "Change answer 2", "Change answer 1"])
  expect tab.is_visible("Question 1")
  expect tab.texts(css(".step [aria-pressed=true]")) == ["A bulge"]

  tab.click("Keep my answer")
  expect heading(tab) == the_arc_test
  expect standing(tab) == ["Arc too cold", "Too much overlap"]
}
