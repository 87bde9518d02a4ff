import test_tabs { BrowserTab, css, wait }
import ../drawings/figures { figure }
import ../steps {
  after_the_bubble, alerts, already_failed, came_out_good, choose, count_a_failure, expect_drawing,
  expect_in_view, gauge, keep_it, no_retry, page, pay, retry_buttons, set_length, start_key,
  tell_nothing, the_bubble, the_high_loss,
}

with test_tabs

fn ending(tab: BrowserTab) -> List<Text> {
  tab.texts(css(".step .folio, .step h2, .outlook strong"))
}

test "a fault in the machine ends on its page, with every retry in hand" {
  tab = start_key(240)
  choose(tab, ["A bulge", "It wandered or sputtered"])
  expect ending(tab) == ["Page 7", "Worn electrodes", "6 retries left"]
  expect tab.texts(css(".remedy")) == ["Replace both electrodes, and calibrate the arc."]
  expect_drawing(tab, ".step figure", figure(:cause(:worn_electrodes)))
  expect tab.is_visible("The likely cause")
  expect tab.is_visible("Carry out the remedy before you use one.")
}

test "the retries on the last page allow for the fiber that the key cut" {
  tab = after_the_bubble(70)
  pay(tab)
  tab.click("Flecks cling to it")
  expect ending(tab) == ["Page 11", "Clinging coating", "1 retry left"]
  expect tab.has_text(css(".outlook"), "This is the last one.")
}

test "the last retry is kept for the remedy, and each remaining suspect gets one" {
  tab = after_the_bubble(69)
  expect ending(tab) == ["Page 15", "Several causes still fit", "1 retry left"]
  expect tab.is_visible(css(".held-back"))
  expect tab.texts(css(".leads button")) == ["Page 3", "Page 11", "Page 12"]
  expect tab.texts(css(".leads p")) == [
    "Clean with a new wipe and fresh alcohol, before you cleave.",
    "Warm the tail, and strip it right down to the glass.",
    "Find where the damage ends, and cut back past it once.",
  ]
  tab.click("Page 12")
  expect tab.texts(css("dialog h2")) == ["Cracked glass"]
}

test "skipping every useful test ends the key, without blaming the tail" {
  tab = after_the_bubble(240)
  choose(tab, ["Skip this test", "Skip this test"])
  expect ending(tab) == ["Page 15", "Several causes still fit", "6 retries left"]
  expect not tab.is_visible(css(".held-back")) and not tab.is_visible("The likely cause")

  // A skipped test would cost fiber, so it isn't suggested as a free second look.
  expect tab.count(css(".second-looks")) == 0
}

test "answers that contradict each other end on a page that says which to check" {
  tab = start_key(240)
  choose(tab, ["A bulge", "Sparks off the fiber"])
  expect ending(tab) == ["Page 16", "No single cause fits", "6 retries left"]
  expect tab.texts(css(".leads p")) == [
    "It could be: Dirty fiber ends, Clinging coating.",
    "It could be: Worn electrodes, Arc too cold, Too much overlap.",
  ]
  choose(tab, ["Recheck answer 2", "It wandered or sputtered"])
  expect ending(tab) == ["Page 7", "Worn electrodes", "6 retries left"]
}

// --- With no retry left ---

test "with no retries, the free questions are still asked, and she's told not to cut" {
  tab = after_the_bubble(10)
  expect ending(tab) == ["Page 15", "Several causes still fit", "0 retries left"]
  expect tab.has_text(css(".outlook"), "Don’t cut.")
}

test "with no retry left, a phone's first screen says not to cut" {
  set_time_limit(120s)
  tab = start_key(30)
  tab.resize(390, 800)
  choose(tab, the_bubble[..6])
  tab.click("It glows")
  expect ending(tab) == ["Page 12", "Cracked glass", "0 retries left"] and alerts(tab) == [no_retry]
  expect tab.texts(css(".remedy")) == ["Find where the damage ends, and cut back past it once."]
  expect_in_view(tab, css(".alert", text: no_retry), 800)

  choose(tab, ["Change answer 7", "No glow"])
  expect ending(tab) == ["Page 15", "Several causes still fit", "0 retries left"]
  expect_in_view(tab, css(".alert", text: no_retry), 800)

  set_length(tab, "Tail left (mm)", 35)
  expect ending(tab) == ["Page 15", "Several causes still fit", "1 retry left"]
  expect alerts(tab).is_empty()
}

test "the warning of no retry goes above a repeat's, and is in view with Back under a long recap" {
  set_time_limit(120s)
  tab = start_key(35)
  choose(tab, ["A bulge", "It wandered or sputtered"])
  count_a_failure(tab)
  tell_nothing(tab)
  for (width, height) in [(390, 800), (360, 640), (320, 560), (844, 390)] {
    tab.resize(width, height)
    tab.click("Change answer 7")
    wait(1s)
    tab.click("Blunt or crusted")
    expect alerts(tab) == [no_retry, already_failed]
    for part in [css(".over-step button"), css(".alert", text: no_retry)] {
      expect_in_view(tab, part, height)
    }

    expect tab.is_focused(css(".alert", text: no_retry))
  }
}

test "the warning of no retry takes the focus on an ending, and isn't on a page that she opens" {
  tab = after_the_bubble(30)
  expect ending(tab)[0] == "Page 15" and tab.texts(css(".step .leaf > :first-child")) == [no_retry]
  expect tab.is_focused(css(".alert", text: no_retry))

  tab.click("Page 12")
  expect tab.texts(css("dialog h2")) == ["Cracked glass"] and tab.is_focused(css("dialog h2"))
  expect tab.count(css("dialog .alert")) == 0
  tab.click("Close")
  expect ending(tab)[0] == "Page 15" and alerts(tab) == [no_retry]
}

test "an adjustment moves the focus between the warning of no retry and the page's heading" {
  tab = after_the_bubble(35)
  expect tab.is_focused(css(".step h2"))
  set_length(tab, "Tail left (mm)", 34)
  expect tab.is_focused(css(".alert", text: no_retry))
  set_length(tab, "Tail left (mm)", 35)
  expect tab.is_focused(css(".step h2"))
}

// --- A splice to keep ---

test "when the careful retry comes out good, she's told to keep it" {
  tab = after_the_bubble(240)
  choose(tab, ["Change answer 1", "A dark line", "The same width", "Different types"])
  tab.click("Over the limit")
  pay(tab)
  tab.click("It strips clean")
  pay(tab)
  tab.click("A good splice")
  expect ending(tab) == ["Page 3", "Dirty fiber ends", "4 retries left"]
  expect tab.has_text(css(".alert"), "so keep it")
  expect not tab.is_visible("I retried, and it failed")
  expect not tab.is_visible("I retried, and it worked")
}

test "page 16 says to keep a careful retry that came out good" {
  tab = after_the_bubble(240)
  tab.click("Skip this test")
  pay(tab)
  choose(tab, ["A good splice", "Change answer 1", "A bulge"])
  expect ending(tab) == ["Page 16", "No single cause fits", "5 retries left"]
  expect alerts(tab) == [came_out_good]
  expect retry_buttons(tab).is_empty() and gauge(tab)[1] == "205 mm of tail, 35 mm a retry"
}

test "a careful retry that came out good gets no warning, even if she then measures no retry" {
  tab = after_the_bubble(70)
  tab.click("Skip this test")
  pay(tab)
  tab.click("A good splice")
  set_length(tab, "Tail left (mm)", 0)
  expect alerts(tab) == [came_out_good]
}

test "an ending that says to keep the splice has no warning about retries" {
  tab = start_key(30)
  choose(tab, ["No flaw, but high loss", "Square and clean", "One is wider", "Within the limit"])
  expect ending(tab)[0] == "Page 14" and alerts(tab) == [keep_it]
  choose(tab, ["Back", "Can’t tell"])
  expect ending(tab)[0] == "Page 14" and alerts(tab) == [no_retry]
}

test "pages 6 and 15 say to keep a splice that's within the limit, and advise no retry" {
  tab = start_key(240)
  choose(tab, the_high_loss[..6])
  choose(tab, ["Within the limit", "Change answer 5", "The scrap fails too"])
  expect page(tab) == "Page 6" and tab.is_visible(keep_it)
  expect tab.texts(css(".outlook")) == ["6 retries left"]

  tab.click("Change answer 5")
  tell_nothing(tab)
  expect page(tab) == "Page 15" and tab.is_visible(keep_it)
  expect tab.texts(css(".outlook")) == ["6 retries left"]
}

test "a reading that her other answers contradict isn't a pass, but still costs her no fiber" {
  tab = start_key(240)
  choose(tab, the_high_loss[..6])
  choose(tab, ["Within the limit", "Change answer 1", "A bubble"])
  expect page(tab) == "Page 16"
    and gauge(tab) == ["6 retries left", "240 mm of tail, 35 mm a retry"]
  expect not tab.is_visible(keep_it) and not tab.is_visible("I retried, and it failed")
}

test "page 16 doesn't say to keep a splice for its reading, and counts no retry against it" {
  tab = start_key(30)
  choose(tab, the_high_loss[..6])
  tab.click("Within the limit")
  expect ending(tab)[0] == "Page 14" and alerts(tab) == [keep_it]
  choose(tab, ["Change answer 1", "A bubble"])
  expect ending(tab)[0] == "Page 16" and alerts(tab) == [no_retry]
  expect tab.texts(css(".step .leaf > :first-child")) == [no_retry]

  set_length(tab, "Tail left (mm)", 240)
  expect ending(tab) == ["Page 16", "No single cause fits", "6 retries left"]
  expect alerts(tab).is_empty() and retry_buttons(tab).is_empty()
}
