// What a splicer does on the page, for the page tests to share.
import test_tabs { BrowserTab, css, open_tab }

pub fn start_key(tail: Int, loss: Int = 35) -> BrowserTab {
  tab = open_tab("/")
  tab.type("Tail left (mm)", "{tail}")
  tab.type("Lost per retry (mm)", "{loss}")
  tab.click("Start the key")
  tab
}

pub fn choose(tab: BrowserTab, labels: [Str]) {
  for label in labels { tab.click(label) }
}

pub fn heading(tab: BrowserTab) -> Text { tab.texts(css(".step h2")).join(" | ") }

pub fn stage(tab: BrowserTab) -> Text { tab.texts(css(".stages [aria-current]")).join(" | ") }

// The suspects that aren't struck through.
pub fn standing(tab: BrowserTab) -> List<Text> { tab.texts(css(".suspects li:not(.struck) .name")) }
