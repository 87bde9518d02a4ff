// The owner's cases for the jackets, the fault locator and the OTDR, from start to finish.
import test_tabs { BrowserTab, css, open_tab }
import ./steps {
  choose, dont_cut, gauge, heading, instructions_on, set_length, stage, standing, start_key,
}

with test_tabs

const jackets = "Do the jackets name the same fiber?"
const locator = "Does a fault locator glow along the tail?"
const fresh_strip = "How does the tail itself strip?"

const three_suspects: List<Text> = ["Cracked glass", "Off-center core", "Mismatched fibers"]
const nothing_spent: List<Text> = ["6 retries left", "240 mm of tail, 35 mm a retry"]
const one_cut: List<Text> = ["5 retries left", "205 mm of tail, 35 mm a retry", "35 mm spent"]

fn give_the_opening(tab: BrowserTab, types: Str = "Different types") {
  choose(tab, ["No flaw, but high loss", "Square and clean", "The same width", types])
  tab.click("The scrap splices well")
}

fn after_the_opening(types: Str = "Different types") -> BrowserTab {
  tab = start_key(240)
  give_the_opening(tab, types: types)
  tab
}

fn page(tab: BrowserTab) -> Text { tab.texts(css(".step .folio")).join(" | ") }

test "the locator follows scrap, and says how to use it safely" {
  tab = after_the_opening()
  expect standing(tab) == three_suspects
  expect heading(tab) == locator and stage(tab) == "Test with light"
  cautions = [
    "Never look into the fiber",
    "Lay the tail slack",
    "Ignore a glow at the joint",
    "Can’t tell",
  ]
  for words in cautions { expect instructions_on(tab).contains(words) }
}

test "a glow finds cracked glass, with no fiber spent" {
  tab = after_the_opening()
  tab.click("It glows")
  expect page(tab) == "Page 12" and gauge(tab) == nothing_spent
}

test "a paid test says not to cut for as long as there's no retry, and refunds nothing" {
  tab = after_the_opening(types: "The same type")
  choose(tab, ["No glow", "Spend 35 mm"])
  set_length(tab, "Tail left (mm)", 10)
  expect heading(tab) == fresh_strip and instructions_on(tab) == dont_cut
  tab.reload()
  expect heading(tab) == fresh_strip and instructions_on(tab) == dont_cut
  expect gauge(tab) == ["0 retries left", "10 mm of tail, 35 mm a retry", "35 mm spent"]

  set_length(tab, "Tail left (mm)", 35)
  expect instructions_on(tab).starts_with("Break the splice, if it’s still whole. Strip each side")
  tab.click("Can’t tell")
  expect page(tab) == "Page 15" and standing(tab) == ["Cracked glass", "Off-center core"]
  expect gauge(tab) == ["1 retry left", "35 mm of tail, 35 mm a retry", "35 mm spent"]
}

// This is the text that the build before these questions saved.
const saved_earlier = `{"inquiry":{"tail":{"left":205,"loss_per_retry":35,"spent":35},`
  + `"evidence":{"answers":[["joint",{"saw":"flawless"}],["ends",{"saw":"square_ends"}],`
  + `["cores",{"saw":"like_cores"}],["scrap_splice",{"saw":"scrap_good"}]]},`
  + `"cut_for":["restrip"]},"last_loss":35}`

test "a fiber that was saved before these questions gets them in turn, and keeps its paid test" {
  tab = open_tab("/")
  tab.store(:unsent, "splice", saved_earlier)
  tab.reload()
  expect tab.texts(css(".answers strong"))
    == ["No flaw, but high loss", "Square and clean", "The same width", "The scrap splices well"]
  expect gauge(tab) == one_cut and heading(tab) == jackets

  choose(tab, ["Different types", "No glow"])
  expect heading(tab) == fresh_strip and not tab.is_visible("Spend 35 mm")
  tab.click("It snaps")
  expect page(tab) == "Page 12" and gauge(tab) == one_cut
}
