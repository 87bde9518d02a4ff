import test_tabs { css }
import ../steps {
  choose, expect_drawing, heading, stage, standing, start_key, the_electrodes, the_joint,
}

with test_tabs

test "the key opens on the shape of the splice, with every cause a suspect" {
  tab = start_key(240)
  expect heading(tab) == the_joint
  expect tab.texts(css(".choice")) == [
    "A bubble",
    "A narrowed waist",
    "A bulge",
    "A dark line",
    "Offset cores",
    "No flaw, but high loss",
  ]
  expect standing(tab).size == 14
}

test "each label is under its own drawing" {
  tab = start_key(240)
  for i, sign in Question.joint.signs() {
    choice = ".choice:nth-child({i + 1})"
    expect tab.texts(css(choice)) == [sign.label]
    expect_drawing(tab, choice, signs.drawing(sign))
  }
}

test "suspects are struck through as she looks, and then as she tests scrap" {
  tab = start_key(240)
  tab.click("A bulge")
  expect standing(tab) == ["Worn electrodes", "Arc too cold", "Too much overlap"]
  expect tab.is_visible("3 of 14 left") and tab.is_visible("Question 2")
  expect stage(tab) == "Look now" and tab.is_focused(css(".step h2"))

  choose(tab, ["An even glow", "Sharp and bright"])
  expect standing(tab) == ["Arc too cold", "Too much overlap"]
  expect stage(tab) == "Test on scrap"

  tab.click("Barely melted")
  expect standing(tab) == ["Arc too cold"]
}

test "can't tell moves on, and strikes nothing out" {
  tab = start_key(240)
  choose(tab, ["A bulge", "Can’t tell"])
  expect heading(tab) == the_electrodes
  expect standing(tab) == ["Worn electrodes", "Arc too cold", "Too much overlap"]
}

test "a double click answers one question, and not the next one too" {
  tab = start_key(240)
  tab.double_click("A bubble")
  expect tab.is_visible("Question 2") and tab.is_visible("6 of 14 left")
}
