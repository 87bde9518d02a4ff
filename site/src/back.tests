// The Back button: what it takes back, where it stops, and that it's in view.
import test_tabs { BrowserTab, css, wait }
import ./steps {
  after_the_bubble, answers_on, both_retries, choose, count_a_failure, count_a_success, cut_once,
  dont_cut, expect_in_view, gauge, heading, instructions_on, is_offered, keep_it, page, pay,
  record_on, retry_buttons, set_length, standing, start_key, the_arc_test, the_bulge,
  the_careful_retry, the_electrodes, the_fresh_strip, the_joint, the_locator, the_otdr,
}

with test_tabs

test "Back withdraws a first answer, and is in view on a phone at each step" {
  set_time_limit(120s)
  tab = start_key(140)
  tab.resize(390, 800)
  expect tab.is_disabled("Back")
  expect_in_view(tab, "Back", 800)
  tab.click("A bubble")
  expect standing(tab).size == 6
  expect_in_view(tab, "Back", 800)

  tab.click("Back")
  expect heading(tab) == the_joint and tab.count(css(".step [aria-pressed]")) == 0
  expect standing(tab).size == 14 and answers_on(tab).is_empty() and tab.is_disabled("Back")
  for label in the_bulge {
    expect_in_view(tab, "Back", 800)
    tab.click(label)
  }

  expect page(tab) == "Page 10"
  expect_in_view(tab, "Back", 800)
}

test "Back leaves an ending, and works the same after a reload" {
  tab = start_key(140)
  choose(tab, the_bulge)
  tab.click("Back")
  expect heading(tab) == the_arc_test
  expect standing(tab) == ["Arc too cold", "Too much overlap"]
  tab.click("Barely melted")
  expect page(tab) == "Page 9"

  tab.reload()
  choose(tab, ["Back", "Back"])
  expect heading(tab) == the_electrodes and answers_on(tab) == ["A bulge", "An even glow"]
  expect standing(tab).size == 3
}

test "Back restores a changed answer, and reopening one isn't a move" {
  path: List<Text> = ["A narrowed waist", "Square and clean", "An even glow", "Tight or snagged"]
  tab = start_key(140)
  for label in path { tab.click(label) }
  expect page(tab) == "Page 4"
  tab.click("Change answer 1")
  expect not tab.is_visible("Back")
  tab.click("A bulge")
  expect page(tab) == "Page 16"
  tab.click("Back")
  expect page(tab) == "Page 4" and answers_on(tab) == path and tab.is_focused(css(".step h2"))

  choose(tab, ["Change answer 2", "Keep my answer", "Back"])
  expect heading(tab) == "How does the tail lie?"
  expect standing(tab) == ["Tail pulled taut", "Worn electrodes", "Arc too hot"]
}

test "neither reading the manual nor choosing the same answer again is a move" {
  tab = start_key(140)
  choose(tab, ["A bulge", "Change answer 1", "A bulge"])
  tab.click(css(".suspects button", showing: "Arc too cold"))
  choose(tab, ["Close", "Back"])
  expect heading(tab) == the_joint and tab.is_disabled("Back")
}

test "Back skips a test again in its old place, and then offers each that she skipped" {
  tab = after_the_bubble(240)
  choose(tab, ["Skip this test", "Skip this test"])
  expect page(tab) == "Page 15"
  tab.click("Put back test 8")
  expect is_offered(tab, the_fresh_strip)

  for press in 0..4 {
    tab.click("Back")
    expect gauge(tab) == ["6 retries left", "240 mm of tail, 35 mm a retry"]
    match press {
      0 => {
        expect page(tab) == "Page 15" and answers_on(tab)[7..] == ["Skipped", "Skipped"]
        expect tab.texts(css(".answers .eyebrow"))[7..]
          == ["8. A fresh strip", "9. A careful retry"]
      }
      1 => expect is_offered(tab, the_careful_retry)
      2 => expect is_offered(tab, the_fresh_strip)
      else => expect heading(tab) == the_locator
    }
  }
}

test "Back leaves an adjustment alone, and withdraws a reading or a can't tell" {
  tab = start_key(140)
  choose(tab, ["No flaw, but high loss", "Square and clean", "One is wider", "Within the limit"])
  expect page(tab) == "Page 14" and tab.is_visible(keep_it)
  set_length(tab, "Tail left (mm)", 200)
  tab.click("Back")
  expect heading(tab) == the_otdr
  expect gauge(tab) == ["5 retries left", "200 mm of tail, 35 mm a retry"]

  tab.click("Can’t tell")
  expect page(tab) == "Page 14" and tab.texts(css(".outlook strong")) == ["5 retries left"]
  expect retry_buttons(tab) == both_retries and not tab.is_visible(keep_it)
  tab.click("Back")
  expect heading(tab) == the_otdr
}

test "Back stops at a test's cut, which stays paid for" {
  tab = after_the_bubble(240)
  pay(tab)
  expect tab.is_disabled("Back")
  choose(tab, ["It snaps", "Back"])
  expect heading(tab) == the_fresh_strip and not tab.is_visible("Spend 35 mm")
  expect tab.is_disabled("Back") and answers_on(tab).size == 7
  expect gauge(tab) == ["5 retries left", "205 mm of tail, 35 mm a retry", "35 mm spent"]
  expect record_on(tab) == ["A fresh strip | 35 mm"]
}

test "Back from a careful retry that came out good doesn't have her cut again" {
  tab = after_the_bubble(240)
  tab.click("Skip this test")
  pay(tab)
  after_paying = instructions_on(tab)
  tab.click("A good splice")
  expect page(tab) == "Page 3" and tab.has_text(css(".step .alert"), "so keep it")

  tab.click("Back")
  for _ in 0..2 {
    expect heading(tab) == the_careful_retry
    expect instructions_on(tab).starts_with(cut_once) and instructions_on(tab) == after_paying
    expect gauge(tab) == ["5 retries left", "205 mm of tail, 35 mm a retry", "35 mm spent"]
    expect record_on(tab) == ["A careful retry | 35 mm"]
    tab.reload()
  }

  set_length(tab, "Tail left (mm)", 30)
  expect instructions_on(tab) == dont_cut
}

test "Back stops at a failed retry, and a finished fiber has none" {
  tab = start_key(140)
  choose(tab, the_bulge)
  count_a_failure(tab)
  expect tab.is_disabled("Back")
  choose(tab, ["A bulge", "It wandered or sputtered"])
  count_a_success(tab)
  expect heading(tab) == "Spliced" and not tab.is_visible("Back")
}

test "two quick presses take back two moves" {
  tab = start_key(140)
  choose(tab, the_bulge)
  tab.double_click("Back")
  expect heading(tab) == the_electrodes
}

// Presses a control from however far down she can have scrolled, with it still on the screen.
fn press_scrolled(tab: BrowserTab, label: Str, distance: Int) {
  tab.scroll_by(label, 0.0, min(F64(distance), tab.bounding_box(label).y))
  wait(1s)
  tab.click(label)
}

test "however far she had scrolled, a question, an offer or an ending brings Back into view" {
  set_time_limit(120s)
  (width, height) = each((390, 800), (320, 560), (844, 390))
  distance = each(170, 260, 9999)
  tab = start_key(240)
  choose(tab, ["A bulge", "It wandered or sputtered"])
  count_a_failure(tab)
  tab.resize(width, height)

  // Back is furthest from the heading when a long recap and a warning stand between them.
  while tab.is_visible(css(".choices")) {
    press_scrolled(tab, "Can’t tell", distance)
    expect_in_view(tab, "Back", height)
  }

  expect is_offered(tab, the_fresh_strip)
  choose(tab, ["Change answer 7", "Blunt or crusted", "Change answer 7"])
  press_scrolled(tab, "Blunt or crusted", distance)
  expect tab.is_visible("1 of 14 left") and tab.is_visible(css(".step .alert"))
  expect_in_view(tab, "Back", height)
  expect not tab.overflows_horizontally(css("html"))
  expect 0.0 <= tab.bounding_box(css(".step h2")).y < F64(height - 30)
}
