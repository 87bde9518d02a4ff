// A test on good fiber: its offer, paying for it, skipping it, and what she's told about cutting.
import test_tabs { BrowserTab, css, wait }
import ../steps {
  after_the_bubble, choose, cut_once, dont_cut, expect_drawing, gauge, heading, instructions_on,
  is_offered, keep_it, page, pay, record_on, retry_buttons, saved_text, second_looks, set_length,
  stage, standing, start_key, the_bubble, the_careful_retry, the_fresh_strip, the_high_loss,
  the_locator,
}

with test_tabs

test "the offer says what the cut costs and could show, and spends nothing yet" {
  tab = after_the_bubble(240)
  expect stage(tab) == "Break the splice"
  expect tab.is_visible("This takes 35 mm for good, and leaves 205 mm, or 5 retries.")
  expect_drawing(tab, ".outcomes li:nth-child(3)", signs.drawing(:snaps))
  expect tab.texts(css(".outcomes small")) == [
    "Would leave: Dirty fiber ends.",
    "Would leave: Clinging coating.",
    "Would leave: Cracked glass.",
  ]
  expect gauge(tab) == ["6 retries left", "240 mm of tail, 35 mm a retry"]
}

test "the fiber is spent once, even by a double click, and even if she then can't tell" {
  tab = after_the_bubble(240)
  for label in ["Spend 35 mm", "Spend it"] {
    tab.double_click(label)
    wait(1s)
  }

  tab.click("Can’t tell")
  expect gauge(tab) == ["5 retries left", "205 mm of tail, 35 mm a retry", "35 mm spent"]
  expect standing(tab) == ["Dirty fiber ends", "Clinging coating", "Cracked glass"]
}

test "a late second tap that lands on the next offer's Spend takes no fiber" {
  tab = start_key(140)
  tab.resize(390, 800)
  choose(tab, the_high_loss)
  pay(tab)
  wait(1s)
  tab.tap("Can’t tell")
  wait(550ms)
  tab.tap("Spend 35 mm")
  expect gauge(tab) == ["3 retries left", "105 mm of tail, 35 mm a retry", "35 mm spent"]
  expect instructions_on(tab).starts_with("Don’t cut yet.")
}

test "Spend asks for a yes, and Cancel leaves the offer and Back as they were" {
  tab = start_key(140)
  choose(tab, the_high_loss)
  pay(tab)
  tab.click("Can’t tell")
  before = (tab.screen(), saved_text(tab))
  tab.click("Spend 35 mm")
  expect tab.texts(css("dialog h2, dialog button"))
    == ["Spend 35 mm on a half turn?", "Cancel", "Spend it"]
  tab.click("Cancel")
  expect (tab.screen(), saved_text(tab)) == before
  expect instructions_on(tab).starts_with("Don’t cut yet.")
  expect gauge(tab) == ["3 retries left", "105 mm of tail, 35 mm a retry", "35 mm spent"]
  expect record_on(tab) == ["A fresh strip | 35 mm"]

  tab.click("Back")
  expect heading(tab) == the_fresh_strip
  tab.click("Can’t tell")
  pay(tab)
  expect gauge(tab) == ["2 retries left", "70 mm of tail, 35 mm a retry", "70 mm spent"]
  expect record_on(tab) == ["A fresh strip | 35 mm", "A half turn | 35 mm"]
  expect tab.is_disabled("Back") and tab.is_focused(css(".step h2"))
}

test "Escape isn't a yes, and leaves Back its moves" {
  tab = after_the_bubble(240)
  tab.click("Spend 35 mm")
  expect tab.count(css("dialog")) == 1
  tab.press("escape")
  expect tab.count(css("dialog")) == 0 and instructions_on(tab).starts_with("Don’t cut yet.")
  expect gauge(tab) == ["6 retries left", "240 mm of tail, 35 mm a retry"]
  expect record_on(tab).is_empty()
  tab.click("Back")
  expect heading(tab) == the_locator
}

test "a reload with no yes spends nothing, and leaves the splice whole" {
  tab = start_key(240)
  choose(tab, the_high_loss[..6])
  choose(tab, ["Can’t tell", "Spend 35 mm"])
  tab.reload()
  expect is_offered(tab, the_fresh_strip)
  expect gauge(tab) == ["6 retries left", "240 mm of tail, 35 mm a retry"]

  tab.click(css(".second-looks button", text: "The OTDR"))
  tab.click("Within the limit")
  expect page(tab) == "Page 14" and tab.is_visible(keep_it) and retry_buttons(tab).is_empty()
}

test "a second press on Spend, by thumb or by Enter, isn't a yes" {
  set_time_limit(120s)
  tab = start_key(9999, loss: 999)
  choose(tab, the_bubble)
  tab.resize(each(320, 360, 390), 800)
  spend = tab.bounding_box("Spend 999 mm")
  tab.press_in("Spend 999 mm", "enter")
  wait(1s)

  // They're side by side, so however far she has scrolled, one is never under the other.
  expect spend.x + spend.width <= tab.bounding_box("Spend it").x
  tab.press("enter")
  expect gauge(tab) == ["10 retries left", "9999 mm of tail, 999 mm a retry"]
}

test "changing an answer after a cut restores its causes, and the fiber stays spent" {
  tab = after_the_bubble(240)
  pay(tab)
  tab.click("It snaps")
  expect standing(tab) == ["Cracked glass"]

  choose(tab, ["Change answer 8", "It strips clean", "Change answer 1", "A dark line"])
  expect standing(tab) == ["Dirty fiber ends", "Mismatched fibers"]
  expect gauge(tab) == ["5 retries left", "205 mm of tail, 35 mm a retry", "35 mm spent"]

  // A free question helps again, so it comes before the next cut.
  expect heading(tab) == "Do the two cores match?"
  choose(tab, ["The same width", "Different types"])
  expect is_offered(tab, the_careful_retry)
}

test "a cut that she leaves unanswered isn't charged again when she comes back to it" {
  tab = after_the_bubble(240)
  pay(tab)
  choose(tab, ["Change answer 1", "A dark line", "The same width"])
  choose(tab, ["Different types", "It snaps"])
  expect standing(tab) == ["Cracked glass"] and tab.is_visible("35 mm spent")
}

test "a skipped test costs nothing, and comes back only after the free questions" {
  tab = after_the_bubble(240)
  tab.click("Skip this test")
  expect tab.is_visible("Skipped") and standing(tab).size == 3

  choose(tab, ["Change answer 1", "A dark line", "Put back test 8"])
  expect stage(tab) == "Look now" and not tab.is_visible("Spend 35 mm")
  choose(tab, ["The same width", "Different types", "Over the limit"])
  expect is_offered(tab, the_fresh_strip)
  expect gauge(tab) == ["6 retries left", "240 mm of tail, 35 mm a retry"]
}

test "before a cut, she's pointed back to just those unanswered questions that would help" {
  tab = after_the_bubble(240)
  expect tab.count(css(".second-looks")) == 0
  choose(tab, ["Change answer 3", "Can’t tell", "Change answer 4", "Can’t tell"])

  // The good scrap splice has already cleared the electrodes, which were question 4.
  expect second_looks(tab) == ["The arc"]
  choose(tab, ["The arc", "Sparks off the fiber"])
  expect standing(tab) == ["Dirty fiber ends", "Clinging coating"]
}

test "someone who can't tell anything gets every look, then every free test, and then a cut" {
  tab = start_key(240)
  free_tests = List.filled(5, "Test on scrap") + List.filled(2, "Test with light")
  for expected in List.filled(7, "Look now") + free_tests {
    expect stage(tab) == expected
    tab.click("Can’t tell")
  }

  expect stage(tab) == "Break the splice" and standing(tab).size == 14
}

test "reopening a test on good fiber doesn't tell her to cut again" {
  tab = after_the_bubble(240)
  pay(tab)
  expect tab.has_text(css("hgroup"), "break the splice")
  choose(tab, ["It snaps", "Change answer 8"])
  expect not instructions_on(tab).lower_ascii().contains("break the splice")
  expect tab.has_text(css("hgroup"), "no need to cut again") and tab.is_disabled("Change answer 8")
}

test "a test that's paid for doesn't tell her to cut once she has measured no retry" {
  tab = after_the_bubble(240)
  pay(tab)
  set_length(tab, "Tail left (mm)", 10)
  expect gauge(tab) == ["0 retries left", "10 mm of tail, 35 mm a retry", "35 mm spent"]
  expect instructions_on(tab) == dont_cut
}

test "a paid test says not to cut for as long as there's no retry, and refunds nothing" {
  tab = start_key(240)
  choose(tab, the_high_loss[..3])
  choose(tab, ["The same type", "The scrap splices well", "No glow"])
  pay(tab)
  set_length(tab, "Tail left (mm)", 10)
  expect heading(tab) == the_fresh_strip and instructions_on(tab) == dont_cut
  tab.reload()
  expect heading(tab) == the_fresh_strip and instructions_on(tab) == dont_cut
  expect gauge(tab) == ["0 retries left", "10 mm of tail, 35 mm a retry", "35 mm spent"]

  set_length(tab, "Tail left (mm)", 35)
  expect instructions_on(tab).starts_with("{cut_once} Strip each side")
  tab.click("Can’t tell")
  expect page(tab) == "Page 15" and standing(tab) == ["Cracked glass", "Off-center core"]
  expect gauge(tab) == ["1 retry left", "35 mm of tail, 35 mm a retry", "35 mm spent"]
}

// She can't tell anything, and skips each test on good fiber until this one is offered.
fn reach_the_offer(question: Question) -> BrowserTab {
  tab = start_key(240)
  while heading(tab) != prompt(question).asks {
    tab.click(if tab.is_visible("Skip this test") { "Skip this test" } else { "Can’t tell" })
  }

  tab
}

const costly_tests: List<Question> = Question.all.filter(it => it.cost == :good_fiber)

test "each paid test has its instructions just while a retry is left, whichever length changes" {
  set_time_limit(120s)
  question = costly_tests[each(0..costly_tests.size)]
  tab = reach_the_offer(question)
  pay(tab)
  make_the_cut = "{cut_once} {prompt(question).method}"
  adjustments = [
    ("Lost per retry (mm)", 206, false),
    ("Lost per retry (mm)", 205, true),
    ("Tail left (mm)", 204, false),
    ("Tail left (mm)", 9999, true),
    ("Tail left (mm)", 0, false),
  ]
  for (field, length, has_retry) in adjustments {
    set_length(tab, field, length)
    expect instructions_on(tab) == if has_retry { make_the_cut } else { dont_cut }
    expect tab.is_visible("35 mm spent")
  }
}

test "the offer says what the test would involve, and not to cut yet" {
  tab = after_the_bubble(240)
  expect instructions_on(tab)
    == "Don’t cut yet. This test would mean breaking the splice, if it’s still whole, and then "
      + "stripping each side afresh, flexing the bare glass and looking it over with a loupe."
}

test "the yes names the test that's on offer, and its length" {
  set_time_limit(120s)
  (question, name) = each(
    (Question.restrip, "a fresh strip"),
    (Question.roll, "a half turn"),
    (Question.resplice, "a careful retry"),
  )
  tab = reach_the_offer(question)
  set_length(tab, "Lost per retry (mm)", 50)
  tab.click("Spend 50 mm")
  expect tab.texts(css("dialog h2")) == ["Spend 50 mm on {name}?"]
}

test "each test on good fiber gives its orders after she has paid, and none before" {
  set_time_limit(120s)
  tab = reach_the_offer(costly_tests[each(0..costly_tests.size)])
  offer = tab.screen()
  expect instructions_on(tab).starts_with("Don’t cut yet. This test would mean breaking the splice")

  pay(tab)
  orders = instructions_on(tab)
  expect orders.starts_with(cut_once)
  for order in orders.split_text(". ") { expect not offer.contains(order) }
}
