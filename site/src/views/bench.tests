// Adjusting the lengths, and starting a new fiber.
import test_tabs { css }
import ../steps {
  after_the_bubble, choose, enter_tail, gauge, pay, set_length, standing, start_key, start_over,
}

with test_tabs

test "a new loss per retry counts from now on, and what was cut stays spent" {
  tab = after_the_bubble(240)
  pay(tab)
  choose(tab, ["It snaps", "Adjust"])
  expect tab.value("Tail left (mm)") == "205"
  tab.type("Lost per retry (mm)", "60")
  tab.click("Save")
  expect gauge(tab) == ["3 retries left", "205 mm of tail, 60 mm a retry", "35 mm spent"]
  expect tab.texts(css(".outlook strong")) == ["3 retries left"]
}

test "finding more slack brings back the test that was held back" {
  tab = after_the_bubble(69)
  set_length(tab, "Tail left (mm)", 70)
  expect tab.is_visible("This takes 35 mm for good, and leaves 35 mm, or 1 retry.")
}

test "an adjustment that's left half made changes nothing" {
  tab = start_key(240)
  tab.click("Adjust")
  tab.type("Tail left (mm)", "9")
  tab.type("Lost per retry (mm)", "")
  choose(tab, ["Save", "Cancel"])
  expect gauge(tab) == ["6 retries left", "240 mm of tail, 35 mm a retry"]
  tab.click("Adjust")
  expect tab.value("Tail left (mm)") == "240"
}

test "a new fiber starts clean, but only once she has agreed" {
  tab = start_key(240)
  choose(tab, ["A bulge", "Change answer 1", "New fiber", "Cancel"])
  expect standing(tab).size == 3

  start_over(tab)
  enter_tail(tab, 100)
  tab.click("A bubble")
  expect tab.is_visible("Question 2") and standing(tab).size == 6
}

test "the next fiber has her loss per retry, but no tail" {
  tab = start_key(240, loss: 50)
  start_over(tab)
  expect (tab.value("Tail left (mm)"), tab.value("Lost per retry (mm)")) == ("", "50")
}
