// What the page tests share: what a splicer does on the page, and what she reads there.
import test_tabs { BrowserTab, css, open_tab }
import ./drawings/ink { Drawing }

// --- Her ways through the key ---

pub const the_bulge = ["A bulge", "An even glow", "Sharp and bright", "Evenly rounded"]

// Seven free answers that leave dirty ends, clinging coating and cracked glass, which only a fresh
// strip of the tail can tell apart.
pub const the_bubble = [
  "A bubble", "Square and clean", "An even glow", "Sharp and bright", "The scrap splices well",
  "There are no marks", "No glow",
]

pub const the_high_loss = [
  "No flaw, but high loss", "Square and clean", "The same width", "Different types",
  "The scrap splices well", "No glow", "Over the limit",
]

// --- What she does ---

pub fn start_key(tail: Int, loss: Int = 35) -> BrowserTab {
  tab = open_tab("/")
  tab.type("Lost per retry (mm)", "{loss}")
  enter_tail(tab, tail)
  tab
}

pub fn enter_tail(tab: BrowserTab, tail: Int) {
  tab.type("Tail left (mm)", "{tail}")
  tab.click("Start the key")
}

// This ends at the offer of a fresh strip, or at page 15 if the tail has no retry to spare.
pub fn after_the_bubble(tail: Int) -> BrowserTab {
  tab = start_key(tail)
  choose(tab, the_bubble)
  tab
}

pub fn at_page_12_on_a_phone() -> BrowserTab {
  tab = start_key(240)
  tab.resize(390, 800)
  choose(tab, the_bubble[..6])
  tab.click("It glows")
  tab
}

pub fn choose(tab: BrowserTab, labels: [Str]) {
  for label in labels { tab.click(label) }
}

// She can't tell any question, up to the next offer or ending.
pub fn tell_nothing(tab: BrowserTab) {
  while tab.is_visible(css(".choices")) { tab.click("Can’t tell") }
}

pub fn pay(tab: BrowserTab, loss: Int = 35) { choose(tab, ["Spend {loss} mm", "Spend it"]) }

pub fn count_a_failure(tab: BrowserTab) { choose(tab, ["I retried, and it failed", "Count it"]) }

pub fn count_a_success(tab: BrowserTab) { choose(tab, ["I retried, and it worked", "Count it"]) }

pub fn start_over(tab: BrowserTab) { choose(tab, ["New fiber", "Start over"]) }

pub fn set_length(tab: BrowserTab, field: Str, length: Int) {
  tab.click("Adjust")
  tab.type(field, "{length}")
  tab.click("Save")
}

// Takes some steps on a copy of the fiber, and saves the result as another tab would. This tab
// hears of it all at once, as on waking, or not at all.
pub fn meanwhile(tab: BrowserTab, is_heard: Bool, take_steps: fn(BrowserTab)) {
  other = open_tab("/", browser: "other")
  other.store(:unsent, "splice", saved_text(tab))
  take_steps(other)
  expect saved_text(other) != saved_text(tab)
  tab.store(:unsent, "splice", saved_text(other), is_heard: is_heard)
  other.close()
}

// --- What the page shows ---

pub fn heading(tab: BrowserTab) -> Text { tab.texts(css(".step h2")).join(" | ") }

pub fn page(tab: BrowserTab) -> Text { tab.texts(css(".step .folio")).join(" | ") }

pub fn instructions_on(tab: BrowserTab) -> Text { tab.texts(css("hgroup .muted")).join(" | ") }

pub fn stage(tab: BrowserTab) -> Text { tab.texts(css(".stages [aria-current]")).join(" | ") }

pub fn is_offered(tab: BrowserTab, question: Str) -> Bool {
  heading(tab) == question
    and tab.is_visible("Spend 35 mm")
    and tab.is_visible("Skip this test")
    and instructions_on(tab).starts_with("Don’t cut yet.")
}

pub fn second_looks(tab: BrowserTab) -> List<Text> { tab.texts(css(".second-looks button")) }

pub fn answers_on(tab: BrowserTab) -> List<Text> { tab.texts(css(".answers strong")) }

// The suspects that aren't struck through.
pub fn standing(tab: BrowserTab) -> List<Text> { tab.texts(css(".suspects li:not(.struck) .name")) }

pub fn tried(tab: BrowserTab) -> List<Text> { tab.texts(css(".suspects li:has(.tried) .name")) }

pub fn alerts(tab: BrowserTab) -> List<Text> { tab.texts(css(".step .alert")) }

pub fn retry_buttons(tab: BrowserTab) -> List<Text> { tab.texts(css(".outlook button")) }

pub fn gauge(tab: BrowserTab) -> List<Text> { tab.texts(css(".tail .gauge p > *")) }

pub fn record_on(tab: BrowserTab) -> List<Text> {
  List.filled_by(
    tab.count(css(".record li")),
    i => tab.texts(css(".record li:nth-child({i + 1}) > *")).join(" | "),
  )
}

pub fn saved_text(tab: BrowserTab) -> Text? { tab.stored(:unsent, "splice") }

pub fn expect_in_view(tab: BrowserTab, target: Str, height: Int) {
  box = tab.bounding_box(target)
  expect 0.0 <= box.y and box.y + box.height <= F64(height)
}

pub fn expect_drawing(tab: BrowserTab, place: Str, drawing: Drawing) {
  for i, stroke in drawing {
    expect tab.attribute(css("{place} path:nth-child({i + 1})"), "d") == stroke.path
  }
}

// --- The page's words ---

pub const the_joint = "What does the splice look like?"
pub const the_jackets = "Do the jackets name the same fiber?"
pub const the_electrodes = "How do the electrode tips look?"
pub const the_arc_test = "How does scrap melt in an arc test?"
pub const the_locator = "Does a fault locator glow along the tail?"
pub const the_otdr = "What loss does an OTDR show?"
pub const the_fresh_strip = "How does the tail itself strip?"
pub const the_half_turn = "Does the core move when you roll the fiber?"
pub const the_careful_retry = "What does one careful retry give?"

pub const cut_once = "You’ve paid for one cut. If you’ve already made it, don’t cut again: "
  + "answer from what you saw. If not, break the splice, if it’s still whole."

pub const dont_cut =
  "If you’ve already made this cut, answer from what you saw. If not, don’t cut: choose Can’t tell."

pub const no_retry = "Don’t cut: no retry is left. Free more slack before any step below that needs a cut, or call it in."

pub const keep_it = "This splice is within the limit, so keep it. This page is for the next fiber."

pub const came_out_good =
  "Your careful retry came out good, so keep it. This page is for the next fiber."

pub const already_failed =
  "This has already failed on this fiber. Recheck your answers, or call it in."

pub const caveat = "No working splicer has checked this key. Your machine’s manual comes first."

pub const both_retries: List<Text> = ["I retried, and it worked", "I retried, and it failed"]
