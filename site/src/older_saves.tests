// Fibers that older builds of the page saved, which all still have to open.
import json
import test_tabs { BrowserTab, open_blank_tab, open_tab }
import ./rules/inquiry { Inquiry }
import ./steps {
  answers_on, choose, count_a_failure, gauge, heading, page, record_on, set_length, the_bulge,
  the_electrodes, the_fresh_strip, the_jackets, tried,
}

with test_tabs

fn open_saved(text: Str) -> BrowserTab {
  tab = open_tab("/")
  tab.store(:unsent, "splice", text)
  tab.reload()
  tab
}

// Each line has a question and then its signs, by the names under which the first build saved them.
const first_names = """
  joint bubble waist bulge dark_line offset_cores flawless
  ends square_ends slanted_end chipped_end specked_ends
  cores like_cores unlike_cores
  arc steady_arc wandering_arc flaring_arc
  slack slack_loop pulled_straight
  electrodes sharp_tips crusted_tips
  scrap_splice scrap_good scrap_bad
  scrap_cleaves cleaves_square cleaves_slanted cleaves_chipped
  seating sits_level rides_high
  marks no_marks marks_move marks_stay
  arc_test melts_evenly melts_far melts_barely melts_lopsided
  restrip strips_clean strips_flecked snaps
  roll core_stays core_swaps
  resplice retry_good retry_bad
  """

// Stet can't prove this when a question is added, and has to be told so with `Inquiry:same`.
test "every answer that the first build could save is read as it was" {
  tail = `{"tail":{"left":205,"loss_per_retry":35,"spent":35}`
  for line in first_names.lines() {
    names = line.words().list()
    question = json.encode(names[0])
    paid = if names[0] is "restrip" | "roll" | "resplice" { question } else { "" }
    for sign in names[1..] {
      answers = "[[{question},\{\"saw\":\"{sign}\"}]]"
      fields = "{tail},\"evidence\":\{\"answers\":{answers}},\"cut_for\":[{paid}]"
      expect json.encode(json.decode<Inquiry>(fields + "}")) == fields + `,"cuts":[],"history":[]}`
    }
  }
}

// The first builds saved in another area of the browser's storage.
fn open_with_an_older_builds_cut() -> BrowserTab {
  tail = `"tail":{"left":205,"loss_per_retry":35,"spent":35}`
  evidence = `"evidence":{"answers":[["joint",{"saw":"bubble"}],["restrip",{"saw":"snaps"}]]}`
  tab = open_blank_tab()
  tab.store(:local, "splice", `{"inquiry":{` + "{tail},{evidence}" + `,"cut_for":["restrip"]}}`)
  tab.visit("/")
  tab
}

test "a fiber that an older build saved is kept, even by a save that changes nothing or fails" {
  tab = open_with_an_older_builds_cut()
  tab.set_storage_full(each(false, true))
  choose(tab, ["Adjust", "Save"])
  tab.reload()
  expect heading(tab) == "Cracked glass"
  expect gauge(tab) == ["5 retries left", "205 mm of tail, 35 mm a retry", "35 mm spent"]
}

test "an older build's lengths don't come back once she has cut again" {
  tab = open_with_an_older_builds_cut()
  count_a_failure(tab)
  tab.reload()
  expect gauge(tab) == ["4 retries left", "170 mm of tail, 35 mm a retry", "70 mm spent"]

  tab.store(:unsent, "splice", "damaged")
  tab.reload()
  expect tab.is_visible("Start the key")
}

// This is the text that the build before the jackets, the locator and the OTDR saved.
const saved_before_the_otdr = `{"inquiry":{"tail":{"left":205,"loss_per_retry":35,"spent":35},`
  + `"evidence":{"answers":[["joint",{"saw":"flawless"}],["ends",{"saw":"square_ends"}],`
  + `["cores",{"saw":"like_cores"}],["scrap_splice",{"saw":"scrap_good"}]]},`
  + `"cut_for":["restrip"]},"last_loss":35}`

test "an older build's fiber gets the newer questions in turn, and keeps its paid test" {
  one_cut: List<Text> = ["5 retries left", "205 mm of tail, 35 mm a retry", "35 mm spent"]
  tab = open_saved(saved_before_the_otdr)
  expect answers_on(tab)
    == ["No flaw, but high loss", "Square and clean", "The same width", "The scrap splices well"]
  expect gauge(tab) == one_cut and heading(tab) == the_jackets

  choose(tab, ["Different types", "No glow"])
  expect heading(tab) == the_fresh_strip and not tab.is_visible("Spend 35 mm")
  tab.click("It snaps")
  expect page(tab) == "Page 12" and gauge(tab) == one_cut
}

// These are the texts that the build before the record saved.
const saved_after_a_retry = `{"inquiry":{"tail":{"left":105,"loss_per_retry":35,"spent":35},`
  + `"evidence":{"answers":[["joint",{"saw":"bulge"}]]},"cut_for":[]},"last_loss":35}`

const saved_uncut = `{"inquiry":{"tail":{"left":140,"loss_per_retry":35,"spent":0},`
  + `"evidence":{"answers":[]},"cut_for":[]},"last_loss":35}`

test "what an older build spent opens as one line, which stays first" {
  tab = open_saved(saved_after_a_retry)
  expect answers_on(tab) == ["A bulge"]
  expect gauge(tab) == ["3 retries left", "105 mm of tail, 35 mm a retry", "35 mm spent"]
  expect record_on(tab) == ["Earlier cuts | 35 mm"] and tried(tab).is_empty()

  choose(tab, the_bulge[1..])
  expect page(tab) == "Page 10"
  set_length(tab, "Lost per retry (mm)", 20)
  count_a_failure(tab)
  tab.reload()
  expect record_on(tab) == ["Earlier cuts | 35 mm", "Page 10, Too much overlap | failed | 20 mm"]
}

test "an older build's fiber with nothing spent opens with no line" {
  tab = open_saved(saved_uncut)
  expect gauge(tab) == ["4 retries left", "140 mm of tail, 35 mm a retry"]
  expect record_on(tab).is_empty()
}

// This is the text that the build before Back saved.
const saved_at_the_electrodes = `{"inquiry":{"tail":{"left":140,"loss_per_retry":35,"spent":0},`
  + `"evidence":{"answers":[["joint",{"saw":"bulge"}],["arc",{"saw":"steady_arc"}]]},`
  + `"cut_for":[],"cuts":[]},"last_loss":35}`

test "a fiber that an older build saved opens with nothing to take back" {
  tab = open_saved(saved_at_the_electrodes)
  expect heading(tab) == the_electrodes and tab.is_disabled("Back")
  choose(tab, ["Sharp and bright", "Back"])
  expect heading(tab) == the_electrodes and tab.is_disabled("Back")
  expect answers_on(tab) == ["A bulge", "An even glow"]
}
