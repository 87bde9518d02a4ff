// What a splicer does on the page, for the page tests to share.
import test_tabs { BrowserTab, css, open_tab }
import ./drawings/ink { Drawing }

pub fn start_key(tail: Int, loss: Int = 35) -> BrowserTab {
  tab = open_tab("/")
  tab.type("Tail left (mm)", "{tail}")
  tab.type("Lost per retry (mm)", "{loss}")
  tab.click("Start the key")
  tab
}

pub fn choose(tab: BrowserTab, labels: [Str]) {
  for label in labels { tab.click(label) }
}

pub const the_bulge = ["A bulge", "An even glow", "Sharp and bright", "Evenly rounded"]

pub fn pay(tab: BrowserTab, loss: Int = 35) { choose(tab, ["Spend {loss} mm", "Spend it"]) }

pub fn count_a_failure(tab: BrowserTab) { choose(tab, ["I retried, and it failed", "Count it"]) }

pub fn set_length(tab: BrowserTab, field: Str, length: Int) {
  tab.click("Adjust")
  tab.type(field, "{length}")
  tab.click("Save")
}

pub fn heading(tab: BrowserTab) -> Text { tab.texts(css(".step h2")).join(" | ") }

pub fn page(tab: BrowserTab) -> Text { tab.texts(css(".step .folio")).join(" | ") }

pub fn instructions_on(tab: BrowserTab) -> Text { tab.texts(css("hgroup .muted")).join(" | ") }

pub const cut_once = "You’ve paid for one cut. If you’ve already made it, don’t cut again: "
  + "answer from what you saw. If not, break the splice, if it’s still whole."

pub const dont_cut =
  "If you’ve already made this cut, answer from what you saw. If not, don’t cut: choose Can’t tell."

pub const no_retry = "Don’t cut: no retry is left. Free more slack before any step below that needs a cut, or call it in."

pub const keep_it = "This splice is within the limit, so keep it. This page is for the next fiber."

pub const already_failed =
  "This has already failed on this fiber. Recheck your answers, or call it in."

pub const caveat = "No working splicer has checked this key. Your machine’s manual comes first."

pub fn stage(tab: BrowserTab) -> Text { tab.texts(css(".stages [aria-current]")).join(" | ") }

// The suspects that aren't struck through.
pub fn standing(tab: BrowserTab) -> List<Text> { tab.texts(css(".suspects li:not(.struck) .name")) }

pub fn tried(tab: BrowserTab) -> List<Text> { tab.texts(css(".suspects li:has(.tried) .name")) }

pub fn alerts(tab: BrowserTab) -> List<Text> { tab.texts(css(".step .alert")) }

pub fn retry_buttons(tab: BrowserTab) -> List<Text> { tab.texts(css(".outlook button")) }

pub const both_retries: List<Text> = ["I retried, and it worked", "I retried, and it failed"]

pub fn gauge(tab: BrowserTab) -> List<Text> { tab.texts(css(".tail .gauge p > *")) }

pub fn record_on(tab: BrowserTab) -> List<Text> {
  List.filled_by(
    tab.count(css(".record li")),
    i => tab.texts(css(".record li:nth-child({i + 1}) > *")).join(" | "),
  )
}

// Seven free answers that leave dirty ends, clinging coating and cracked glass, which only a fresh
// strip of the tail can tell apart.
pub const the_bubble = [
  "A bubble", "Square and clean", "An even glow", "Sharp and bright", "The scrap splices well",
  "There are no marks", "No glow",
]

pub const the_high_loss = [
  "No flaw, but high loss", "Square and clean", "The same width", "Different types",
  "The scrap splices well", "No glow", "Over the limit",
]

pub fn reach_the_cut(tail: Int) -> BrowserTab {
  tab = start_key(tail)
  choose(tab, the_bubble)
  tab
}

pub fn expect_drawing(tab: BrowserTab, place: Str, drawing: Drawing) {
  for i, stroke in drawing {
    expect tab.attribute(css("{place} path:nth-child({i + 1})"), "d") == stroke.path
  }
}
