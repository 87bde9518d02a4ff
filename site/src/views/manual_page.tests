import test_tabs { css, open_tab }
import ../steps { caveat, choose, heading, page, start_key, start_over, the_bulge }

with test_tabs

test "each suspect opens the page whose number is beside it" {
  tab = start_key(240)
  expect tab.texts(css(".suspects .page-number")) == List.filled_by(14, i => "p. {i + 1}")
  for i, name in tab.texts(css(".suspects .name")) {
    tab.click(css(".suspects .name", text: name))
    expect tab.texts(css("dialog .folio, dialog h2")) == ["Page {i + 1}", name]
    tab.click("Close")
  }
}

test "the manual can be read from cover to cover before the key is started" {
  tab = open_tab("/")
  tab.click("Read the manual")
  expect tab.is_disabled("Previous page")
  for _ in 0..15 { tab.click("Next page") }
  expect tab.is_disabled("Next page")
  tab.click("Previous page")
  expect tab.texts(css("dialog .folio, dialog h2")) == ["Page 15", "Several causes still fit"]
}

test "reading a page doesn't lose her place in the key" {
  tab = start_key(240)
  tab.click("A bulge")
  tab.click(css(".suspects .name", text: "Dirty V-grooves"))
  expect tab.is_visible("Clean both V-grooves, and the clamps above them.")
  tab.press("escape")
  expect tab.count(css("dialog")) == 0 and heading(tab) == "How did the arc burn?"
}

test "every page says that no splicer has checked the key" {
  tab = open_tab("/")
  tab.click("Read the manual")
  for number in 1..=16 {
    expect tab.texts(css("dialog .folio, dialog .caveat")) == ["Page {number}", caveat]
    if number < 16 { tab.click("Next page") }
  }
}

test "page 12's step with the locator says never to look into the fiber" {
  tab = start_key(240)
  tab.click(css(".suspects .name", text: "Cracked glass"))
  expect tab.texts(css("dialog .cure li")).first()
    == "Never look into the fiber. Send a visual fault locator down it, and look along its side for a red glow."
}

const re_arc = "If the splice is still whole, try one re-arc before you break it. "
  + "A re-arc cuts nothing, so don’t count it as a retry. "
  + "If it works, keep the splice and press New fiber."

test "page 9 says not to count a re-arc as a retry, as an ending and in the manual" {
  tab = start_key(35)
  choose(tab, the_bulge[..3])
  tab.click("Barely melted")
  expect page(tab) == "Page 9" and tab.texts(css(".outlook strong")) == ["1 retry left"]
  expect tab.texts(css(".step .cure li")).last() == re_arc

  start_over(tab)
  tab.click("Read the manual")
  for _ in 0..8 { tab.click("Next page") }
  expect tab.texts(css("dialog .folio")) == ["Page 9"]
  expect tab.texts(css("dialog .cure li")).last() == re_arc
}
