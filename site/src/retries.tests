// Counting a retry, and what the key remembers after one that failed.
import test_tabs { BrowserTab, css }
import ./steps {
  after_the_bubble, already_failed, at_page_12_on_a_phone, both_retries, choose, count_a_failure,
  count_a_success, enter_tail, gauge, heading, instructions_on, is_offered, keep_it, page, pay,
  record_on, retry_buttons, saved_text, second_looks, set_length, stage, standing, start_key,
  start_over, tell_nothing, the_bubble, the_bulge, the_fresh_strip, the_half_turn, the_high_loss,
  the_otdr, tried,
}

with test_tabs

// --- Counting a retry ---

test "a retry that fails is taken off the tail, and the key starts again" {
  tab = start_key(40)
  choose(tab, ["A bulge", "It wandered or sputtered", "I retried, and it failed", "Cancel"])
  expect heading(tab) == "Worn electrodes"

  count_a_failure(tab)
  expect gauge(tab) == ["0 retries left", "5 mm of tail, 35 mm a retry", "35 mm spent"]
  expect standing(tab).size == 14

  choose(tab, ["A bulge", "It wandered or sputtered"])
  expect not tab.is_visible("I retried, and it failed")
}

test "a test that was paid for on the last splice has to be paid for on the next" {
  tab = after_the_bubble(240)
  pay(tab)
  tab.click("It snaps")
  count_a_failure(tab)
  tell_nothing(tab)
  expect heading(tab) == the_fresh_strip
  expect tab.is_visible("This takes 35 mm for good, and leaves 135 mm, or 3 retries.")
}

test "a retry that worked finishes the fiber, but only once she has agreed" {
  tab = start_key(140, loss: 50)
  choose(tab, the_bulge)
  expect retry_buttons(tab) == both_retries
  before = (tab.screen(), saved_text(tab))
  choose(tab, ["I retried, and it worked", "Cancel"])
  expect (tab.screen(), saved_text(tab)) == before

  count_a_success(tab)
  expect heading(tab) == "Spliced" and tab.is_focused(css(".step h2"))
  expect tab.texts(css(".outlook")) == ["90 mm of tail left"]
  expect gauge(tab) == ["1 retry left", "90 mm of tail, 50 mm a retry", "50 mm spent"]
  expect record_on(tab) == ["Page 10, Too much overlap | worked | 50 mm"] and tried(tab).is_empty()
}

test "her last retry can be the one that works" {
  tab = after_the_bubble(35)
  count_a_success(tab)
  expect heading(tab) == "Spliced" and tab.texts(css(".outlook")) == ["0 mm of tail left"]
  expect record_on(tab) == [
    "Page 15, Several causes still fit | Dirty fiber ends, Clinging coating, Cracked glass | worked | 35 mm",
  ]
}

test "the yes for a retry that worked says that the tail can still be adjusted" {
  tab = at_page_12_on_a_phone()
  tab.click("I retried, and it worked")
  expect tab.texts(css("dialog p")) == [
    "This takes 35 mm off the tail and finishes the fiber. If you cut more, adjust the tail afterward.",
  ]
}

// --- The suspects that have been tried ---

fn after_a_failed_bulge() -> BrowserTab {
  tab = start_key(140)
  choose(tab, the_bulge)
  expect page(tab) == "Page 10" and tried(tab).is_empty()
  count_a_failure(tab)
  tab
}

fn after_a_failed_bubble() -> BrowserTab {
  tab = after_the_bubble(240)
  choose(tab, ["Skip this test", "Skip this test"])
  expect page(tab) == "Page 15"
  count_a_failure(tab)
  tab
}

test "a failed retry marks its cause as tried, and rules nothing out" {
  tab = after_a_failed_bulge()
  tab.reload()
  expect record_on(tab) == ["Page 10, Too much overlap | failed | 35 mm"]
  expect standing(tab).size == 14 and tried(tab) == ["Too much overlap"]
}

test "a failed retry from page 15 marks each of its suspects, and a later one adds to the marks" {
  tab = after_a_failed_bubble()
  expect tried(tab) == ["Dirty fiber ends", "Clinging coating", "Cracked glass"]
  choose(tab, the_bulge)
  count_a_failure(tab)
  expect tried(tab) == ["Dirty fiber ends", "Too much overlap", "Clinging coating", "Cracked glass"]
}

test "a failed retry from page 16 marks nothing as tried" {
  tab = start_key(140)
  choose(tab, ["A narrowed waist", "Square and clean", "An even glow", "Tight or snagged"])
  choose(tab, ["Change answer 1", "A bulge"])
  count_a_failure(tab)
  expect record_on(tab) == ["Page 16, No single cause fits | failed | 35 mm"]
  expect tried(tab).is_empty()

  choose(tab, the_bulge)
  expect page(tab) == "Page 10" and gauge(tab)[0] == "3 retries left" and not says_it_failed(tab)
}

test "a suspect that's struck through stays marked as tried" {
  tab = start_key(35)
  choose(tab, ["No flaw, but high loss", "Square and clean", "One is wider"])
  expect heading(tab) == the_otdr and not is_double_check(tab)
  tab.click("Within the limit")
  expect page(tab) == "Page 14" and tab.is_visible(keep_it) and retry_buttons(tab).is_empty()
  choose(tab, ["Change answer 4", "Over the limit"])
  expect page(tab) == "Page 14" and retry_buttons(tab) == both_retries

  count_a_failure(tab)
  choose(tab, the_bulge)
  expect page(tab) == "Page 10"
    and gauge(tab)[0] == "0 retries left"
    and retry_buttons(tab).is_empty()
  expect standing(tab) == ["Too much overlap"] and tried(tab) == ["Mismatched fibers"]
}

test "with every suspect marked as tried, the list fits at any width" {
  set_time_limit(120s)
  tab = start_key(35)
  tell_nothing(tab)
  count_a_failure(tab)
  expect tab.texts(css(".suspects .tried")) == List.filled(14, "Tried")
  for width in [320, 360, 390, 1280] {
    tab.resize(width, 800)
    expect not tab.overflows_horizontally(css("html"))
    for name in ["Dull cleaver blade", "Too much overlap", "Mismatched fibers"] {
      expect not tab.overflows_horizontally(css(".suspects button", showing: name))
    }
  }
}

// --- Repeats and their double-checks ---

fn says_it_failed(tab: BrowserTab) -> Bool { tab.is_visible(already_failed) }

fn is_double_check(tab: BrowserTab) -> Bool { tab.is_visible("Double-check") }

// Answers each double-check that's asked, which have to be just these.
fn double_check(tab: BrowserTab, labels: [Str]) {
  for label in labels {
    expect is_double_check(tab) and tab.has_text(css(".reason"), "already been tried on this fiber")
    tab.click(label)
  }

  expect not is_double_check(tab) and tab.count(css(".reason")) == 0
}

const the_bulges_checks = [
  "Square and clean", "The same width", "In an easy curve", "The scrap fails too",
  "All three are square", "They sit level", "There are no marks", "No glow",
]

test "a repeat gets its double-checks before it ends: looks, then scrap, then the locator" {
  tab = after_a_failed_bulge()
  choose(tab, the_bulge)
  double_check(tab, the_bulges_checks)
  expect page(tab) == "Page 10" and gauge(tab)[0] == "3 retries left"
  expect says_it_failed(tab) and retry_buttons(tab) == both_retries
  expect tab.texts(css(".step .alert, .remedy")).last()
    == "Put the program’s overlap back to its default."
  expect tab.texts(css(".leads strong, .leads p")) == [
    "If answer 1 is wrong",
    "It could be: Dirty fiber ends.",
    "If answer 4 is wrong",
    "It could be: Arc too cold.",
  ]

  choose(tab, ["Recheck answer 4", "Barely melted"])
  expect page(tab) == "Page 9" and not says_it_failed(tab) and tab.count(css(".leads")) == 0
}

test "a repeat's page 15 has its suspects and then the leads, and can fail again" {
  tab = after_a_failed_bubble()
  choose(tab, the_bubble)
  double_check(tab, ["Can’t tell"; 5])
  choose(tab, ["Skip this test", "Skip this test"])
  expect page(tab) == "Page 15" and says_it_failed(tab)
  expect tab.texts(css(".leads strong")) == [
    "Dirty fiber ends",
    "Clinging coating",
    "Cracked glass",
    "If answer 1 is wrong",
    "If answer 2 is wrong",
    "If answer 5 is wrong",
  ]

  count_a_failure(tab)
  expect record_on(tab).size == 2 and tried(tab).size == 3
}

test "a double-check that strikes every suspect ends them, and leads to the retry that works" {
  tab = after_a_failed_bulge()
  choose(tab, the_bulge)
  double_check(tab, ["Square and clean", "The same width", "Tight or snagged"])
  expect page(tab) == "Page 16" and not says_it_failed(tab)
  choose(tab, ["Change answer 1", "A narrowed waist"])
  expect page(tab) == "Page 4" and not says_it_failed(tab)

  before = tab.screen()
  choose(tab, ["I retried, and it worked", "Cancel"])
  expect tab.screen() == before
  count_a_success(tab)
  for _ in 0..2 {
    expect heading(tab) == "Spliced" and tab.count(css(".step button, .answers button")) == 0
    expect gauge(tab) == ["2 retries left", "70 mm of tail, 35 mm a retry", "70 mm spent"]
    expect record_on(tab)
      == ["Page 10, Too much overlap | failed | 35 mm", "Page 4, Tail pulled taut | worked | 35 mm"]
    tab.reload()
  }

  start_over(tab)
  enter_tail(tab, 140)
  choose(tab, the_bulge)
  expect page(tab) == "Page 10" and record_on(tab).is_empty() and tried(tab).is_empty()
}

test "double-checks follow the questions that could narrow, and come before any offer" {
  tab = after_a_failed_bubble()
  for label in the_bubble {
    expect not is_double_check(tab)
    tab.click(label)
  }

  double_check(tab, ["Can’t tell"; 5])
  expect tab.texts(css(".answers .eyebrow"))[7..]
    == ["8. The cores", "9. The slack", "10. Scrap cleaves", "11. The grooves", "12. The arc test"]
  expect heading(tab) == the_fresh_strip

  set_length(tab, "Lost per retry (mm)", 20)
  pay(tab, loss: 20)
  expect tab.texts(css(".record .length")) == ["35 mm", "20 mm"]
  expect gauge(tab) == ["9 retries left", "185 mm of tail, 20 mm a retry", "55 mm spent"]
}

test "the double-checks stop when a changed answer brings back a suspect that's untried" {
  tab = after_a_failed_bulge()
  choose(tab, the_bulge)
  expect is_double_check(tab)
  choose(tab, ["Change answer 4", "Can’t tell"])
  expect page(tab) == "Page 15" and standing(tab) == ["Arc too cold", "Too much overlap"]
  expect not says_it_failed(tab)
}

// --- A half turn that's carried over ---

fn after_a_half_turn() -> BrowserTab {
  tab = start_key(240)
  choose(tab, the_high_loss)
  pay(tab)
  tab.click("It strips clean")
  pay(tab)
  tab.click("It changes sides")
  tab
}

fn asks_to_reuse(tab: BrowserTab, result: Str) -> Bool {
  heading(tab) == the_half_turn
    and not tab.is_visible("Spend 35 mm")
    and instructions_on(tab).starts_with("Don’t cut. ")
    and instructions_on(tab).ends_with("Your last result was “{result}”.")
}

test "the half turn stays paid for, comes before any cut, and leaves the new splice whole" {
  tab = after_a_half_turn()
  expect page(tab) == "Page 13"
  count_a_failure(tab)
  lengths: List<Text> = ["3 retries left", "135 mm of tail, 35 mm a retry", "105 mm spent"]
  lines: List<Text> = [
    "A fresh strip | 35 mm",
    "A half turn | 35 mm",
    "Page 13, Off-center core | failed | 35 mm",
  ]
  expect gauge(tab) == lengths and record_on(tab) == lines

  tab.reload()
  choose(tab, the_high_loss)
  expect asks_to_reuse(tab, "It changes sides") and standing(tab).size == 3
  tab.click("Can’t tell")
  expect is_offered(tab, the_fresh_strip)

  choose(tab, ["Change answer 7", "Within the limit"])
  expect page(tab) == "Page 14" and tab.is_visible(keep_it)
  expect gauge(tab) == lengths and record_on(tab) == lines
}

test "a half turn that's carried over highlights no stage, and is worth a second look" {
  tab = after_a_half_turn()
  count_a_failure(tab)
  choose(tab, the_high_loss)
  expect heading(tab) == the_half_turn and stage(tab) == "" and tab.count(css(".stages li")) == 4
  tab.click("Can’t tell")
  expect is_offered(tab, the_fresh_strip)
  expect stage(tab) == "Break the splice" and second_looks(tab) == ["A half turn"]

  tab.click(css(".second-looks button"))
  expect asks_to_reuse(tab, "It changes sides") and stage(tab) == ""
  tab.click("It stays in the middle")
  expect is_offered(tab, the_fresh_strip)
  expect second_looks(tab).is_empty() and standing(tab) == ["Cracked glass", "Mismatched fibers"]
  expect gauge(tab)[1] == "135 mm of tail, 35 mm a retry"
}

test "page 15 lists a half turn that's carried over, but only while it would split the suspects" {
  tab = after_a_half_turn()
  count_a_failure(tab)
  choose(tab, the_high_loss)
  choose(tab, ["Can’t tell", "Skip this test"])
  expect page(tab) == "Page 15" and second_looks(tab) == ["A half turn"]
  choose(tab, ["Change answer 1", "A dark line"])
  tell_nothing(tab)
  expect not standing(tab).has("Off-center core") and standing(tab).size > 1
  expect not second_looks(tab).has("A half turn")
}

test "a half turn that's paid for on this splice keeps its stage, and gets no second look" {
  tab = start_key(240)
  choose(tab, the_high_loss)
  tab.click("Skip this test")
  pay(tab)
  expect heading(tab) == the_half_turn and stage(tab) == "Break the splice"
  tab.click("Can’t tell")
  expect page(tab) == "Page 15" and second_looks(tab).is_empty()
}

test "over later retries, a half turn's last result is the latest drawing that she chose" {
  (second, last) =
    each(("Can’t tell", "It changes sides"), ("It stays in the middle", "It stays in the middle"))
  tab = after_a_half_turn()
  count_a_failure(tab)
  choose(tab, the_high_loss)
  choose(tab, [second, "Skip this test"])
  count_a_failure(tab)

  // It takes no fiber, so it's asked even with none left.
  set_length(tab, "Tail left (mm)", 0)
  choose(tab, the_high_loss)
  double_check(tab, ["Can’t tell"; 7])
  expect asks_to_reuse(tab, last)
}

test "a half turn whose answer is no longer a drawing at the retry is charged afresh" {
  tab = after_a_half_turn()
  choose(tab, ["Change answer 9", "Can’t tell"])
  count_a_failure(tab)
  choose(tab, the_high_loss)
  tab.click("Skip this test")
  expect is_offered(tab, the_half_turn)
}

test "a new fiber pays for its own half turn" {
  first = after_a_half_turn()
  count_a_failure(first)
  start_over(first)
  expect record_on(after_a_half_turn()) == ["A fresh strip | 35 mm", "A half turn | 35 mm"]
}
