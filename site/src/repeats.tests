// What the key remembers after a failed retry, with the owner's cases from start to finish.
import test_tabs { BrowserTab, css }
import ./steps {
  both_retries, choose, count_a_failure, gauge, heading, keep_it, page, reach_the_cut, record_on,
  retry_buttons, standing, start_key, the_bulge, tried,
}

with test_tabs

fn after_a_failed_bulge() -> BrowserTab {
  tab = start_key(140)
  choose(tab, the_bulge)
  expect page(tab) == "Page 10" and tried(tab).is_empty()
  count_a_failure(tab)
  tab
}

fn after_a_failed_bubble() -> BrowserTab {
  tab = reach_the_cut(240)
  choose(tab, ["Skip this test", "Skip this test"])
  expect page(tab) == "Page 15"
  count_a_failure(tab)
  tab
}

test "a failed retry marks its cause as tried, and rules nothing out" {
  tab = after_a_failed_bulge()
  tab.reload()
  expect record_on(tab) == ["Page 10, Too much overlap | failed | 35 mm"]
  expect standing(tab).size == 14 and tried(tab) == ["Too much overlap"]
}

test "page 15 marks each of its suspects, and a later retry adds to the marks" {
  tab = after_a_failed_bubble()
  expect tried(tab) == ["Dirty fiber ends", "Clinging coating", "Cracked glass"]
  choose(tab, the_bulge)
  count_a_failure(tab)
  expect tried(tab) == ["Dirty fiber ends", "Too much overlap", "Clinging coating", "Cracked glass"]
}

test "page 16 marks nothing" {
  tab = start_key(140)
  choose(tab, ["A narrowed waist", "Square and clean", "An even glow", "Tight or snagged"])
  choose(tab, ["Change answer 1", "A bulge"])
  count_a_failure(tab)
  expect record_on(tab) == ["Page 16, No single cause fits | failed | 35 mm"]
  expect tried(tab).is_empty()

  choose(tab, the_bulge)
  expect page(tab) == "Page 10" and gauge(tab)[0] == "3 retries left"
}

test "a suspect that's struck through stays marked" {
  tab = start_key(35)
  choose(tab, ["No flaw, but high loss", "Square and clean", "One is wider"])
  expect heading(tab) == "What loss does an OTDR show?"
  tab.click("Within the limit")
  expect page(tab) == "Page 14" and tab.is_visible(keep_it) and retry_buttons(tab).is_empty()
  choose(tab, ["Change answer 4", "Over the limit"])
  expect page(tab) == "Page 14" and retry_buttons(tab) == both_retries

  count_a_failure(tab)
  choose(tab, the_bulge)
  expect page(tab) == "Page 10"
    and gauge(tab)[0] == "0 retries left"
    and retry_buttons(tab).is_empty()
  expect standing(tab) == ["Too much overlap"] and tried(tab) == ["Mismatched fibers"]
}

test "with every suspect marked, the list fits at any width" {
  set_time_limit(120s)
  tab = start_key(35)
  while tab.is_visible(css(".choices")) { tab.click("Can’t tell") }
  count_a_failure(tab)
  expect tab.texts(css(".suspects .tried")) == List.filled(14, "Tried")
  for width in [320, 360, 390, 1280] {
    tab.resize(width, 800)
    expect not tab.overflows_horizontally(css("html"))
    for name in ["Dull cleaver blade", "Too much overlap", "Mismatched fibers"] {
      expect not tab.overflows_horizontally(css(".suspects button", showing: name))
    }
  }
}
