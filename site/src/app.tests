// The page as a whole: one splice from end to end, its fit on a phone, the keyboard and no signal.
import test_tabs { css, open_tab }
import ./steps {
  after_the_bubble, enter_tail, gauge, heading, is_offered, page, pay, standing, start_key,
  the_electrodes, the_fresh_strip, the_joint, the_locator,
}

with test_tabs

test "the example in README.md runs as shown" {
  tab = open_tab("/")
  enter_tail(tab, 240)
  expect gauge(tab)[0] == "6 retries left"
  rows = [
    (the_joint, "A bubble", 6),
    ("How did the ends look before the arc?", "Square and clean", 5),
    ("How did the arc burn?", "An even glow", 5),
    (the_electrodes, "Sharp and bright", 4),
    ("Does scrap splice any better?", "The scrap splices well", 3),
    ("Do marks on the screen follow the fiber?", "There are no marks", 3),
    (the_locator, "No glow", 3),
  ]
  for (question, answer, suspects) in rows {
    expect heading(tab) == question
    tab.click(answer)
    expect standing(tab).size == suspects
  }

  expect is_offered(tab, the_fresh_strip)
  pay(tab)
  expect gauge(tab)[1] == "205 mm of tail, 35 mm a retry"
  tab.click("It snaps")
  expect page(tab) == "Page 12" and heading(tab) == "Cracked glass"
  expect tab.texts(css(".remedy, .outlook strong"))
    == ["Find where the damage ends, and cut back past it once.", "5 retries left"]
}

test "on a small phone, every step fits and has its heading in view" {
  set_time_limit(120s)
  tab = start_key(240)
  tab.resize(320, 560)
  path = [
    "A bubble",
    "Square and clean",
    "Can’t tell",
    "Sharp and bright",
    "The scrap splices well",
    "There are no marks",
    "No glow",
    "Spend 35 mm",
    "It snaps",
    "Change answer 8",
  ]
  for label in path {
    if label == "Spend 35 mm" { pay(tab) } else { tab.click(label) }
    expect not tab.overflows_horizontally(css("html"))
    expect 0.0 <= tab.bounding_box(css(".step h2")).y < 500.0
  }
}

test "all four stages fit side by side on a phone" {
  set_time_limit(120s)
  tab = after_the_bubble(240)
  expect tab.texts(css(".stages li"))
    == ["Look now", "Test on scrap", "Test with light", "Break the splice"]
  for width in [320, 360, 390, 600] {
    tab.resize(width, 800)
    expect not tab.overflows_horizontally(css(".stages"))
    for place in 1..=4 {
      stage = css(".stages li:nth-child({place})")
      expect not tab.overflows_horizontally(stage)
      expect tab.bounding_box(stage).y == tab.bounding_box(css(".stages")).y
    }
  }
}

test "whatever the window's size, each control that she tabs to comes into view" {
  set_time_limit(120s)
  (width, height) = each((960, 460), (844, 390), (1280, 560), (1280, 640), (390, 800))
  tab = after_the_bubble(240)
  tab.resize(width, height)

  // The focus starts on the heading, and Back is the one control before that.
  tab.press("shift+tab")
  expect tab.is_focused("Back")
  for i in 0..tab.count(css("main button")) {
    if i > 0 { tab.press("tab") }
    box = tab.bounding_box(css("button:focus"))
    expect 0.0 < box.y + box.height / 2.0 < F64(height)
  }
}

test "after one visit, the page opens with no signal, and she can finish the key" {
  tab = after_the_bubble(240)
  tab.set_network(:offline)
  tab.reload()
  pay(tab)
  tab.click("It snaps")
  expect heading(tab) == "Cracked glass"
  expect gauge(tab) == ["5 retries left", "205 mm of tail, 35 mm a retry", "35 mm spent"]
}

const public_files = embed "../public/"

test "every file in public/ is kept for when there's no signal" {
  kept = config.offline?.files else []
  for (name, _) in public_files { expect kept.has(name) }
}

test "pressing things at random breaks nothing" {
  set_time_limit(120s)
  simulate(only: [], () => after_the_bubble(240).run_random_steps(30))
}
