// What a splicer does on the page, for the page tests to share.
import test_tabs { BrowserTab, open_tab }

pub fn start_key(tail: Int, loss: Int = 35) -> BrowserTab {
  tab = open_tab("/")
  tab.type("Tail left (mm)", "{tail}")
  tab.type("Lost per retry (mm)", "{loss}")
  tab.click("Start the key")
  tab
}
