// When the jackets, the fault locator and the OTDR are asked, and what their answers do.
import test_tabs { BrowserTab, css }
import ./steps {
  caveat, choose, count_a_failure, gauge, heading, instructions_on, is_offered, keep_it, page, pay,
  second_looks, stage, standing, start_key, tell_nothing, the_fresh_strip, the_half_turn,
  the_high_loss, the_jackets, the_locator, the_otdr,
}

with test_tabs

const failed_retry = "I retried, and it failed"

const three_suspects: List<Text> = ["Cracked glass", "Off-center core", "Mismatched fibers"]
const nothing_spent: List<Text> = ["6 retries left", "240 mm of tail, 35 mm a retry"]
const one_cut: List<Text> = ["5 retries left", "205 mm of tail, 35 mm a retry", "35 mm spent"]

// The high loss as far as the locator, with either answer about the jackets.
fn at_the_locator(jackets: Str = "Different types") -> BrowserTab {
  tab = start_key(240)
  choose(tab, the_high_loss[..3])
  choose(tab, [jackets, "The scrap splices well"])
  tab
}

test "the jackets are a look, straight after the cores" {
  tab = start_key(240)
  choose(tab, ["A dark line", "Square and clean", "The same width"])
  expect heading(tab) == the_jackets and stage(tab) == "Look now"
  tab.click("The same type")
  expect tab.texts(css(".answers small")).last() == "Struck out: Mismatched fibers."
  expect heading(tab) == "How did the arc burn?"
}

test "the locator follows scrap, and says how to use it safely" {
  tab = at_the_locator()
  expect standing(tab) == three_suspects
  expect heading(tab) == the_locator and stage(tab) == "Test with light"
  cautions = [
    "Never look into the fiber",
    "Lay the tail slack",
    "Ignore a glow at the joint",
    "Can’t tell",
  ]
  for words in cautions { expect instructions_on(tab).contains(words) }
}

test "a glow finds cracked glass, with no fiber spent" {
  tab = at_the_locator()
  tab.click("It glows")
  expect page(tab) == "Page 12" and gauge(tab) == nothing_spent and tab.is_visible(caveat)
}

test "the OTDR follows the locator, and can end the key with no fiber spent" {
  tab = at_the_locator()
  tab.click("No glow")
  expect heading(tab) == the_otdr and stage(tab) == "Test with light"
  for words in ["both directions", "average", "the job’s limit", "Can’t tell"] {
    expect instructions_on(tab).contains(words)
  }

  tab.click("Within the limit")
  expect page(tab) == "Page 14" and gauge(tab) == nothing_spent
  expect tab.is_visible(keep_it) and not tab.is_visible(failed_retry)

  choose(tab, ["Change answer 7", "Over the limit"])
  expect standing(tab) == three_suspects and is_offered(tab, the_fresh_strip)
}

test "the OTDR is the last free question when only a dirty lens or a mismatch stands" {
  (signs, ending) =
    each((["Square and clean", "One is wider"], "Page 14"), (["Specks on the glass"], "Page 6"))
  tab = start_key(240)
  tab.click("No flaw, but high loss")
  choose(tab, signs)
  expect standing(tab).size == 1 and heading(tab) == the_otdr

  reading = each("Within the limit", "Over the limit", "Can’t tell")
  tab.click(reading)
  expect page(tab) == ending and gauge(tab) == nothing_spent
  expect tab.is_visible(keep_it) == (reading == "Within the limit")
  expect tab.is_visible(failed_retry) == (reading != "Within the limit")
}

test "the OTDR isn't asked once the splice is broken, and holds back no cut" {
  tab = at_the_locator(jackets: "The same type")
  tab.click("No glow")
  expect is_offered(tab, the_fresh_strip)
  pay(tab)
  tab.click("It strips clean")
  expect page(tab) == "Page 13" and gauge(tab) == one_cut

  choose(tab, ["Change answer 4", "Different types"])
  expect standing(tab) == ["Off-center core", "Mismatched fibers"]
    and is_offered(tab, the_half_turn)
}

test "a broken splice's OTDR answer can only be changed, and the next splice is measured afresh" {
  tab = at_the_locator()
  choose(tab, ["Can’t tell", "Can’t tell"])
  expect is_offered(tab, the_fresh_strip)
  expect second_looks(tab) == ["The fault locator", "The OTDR"]
  pay(tab)
  tab.click("It strips clean")
  expect is_offered(tab, the_half_turn) and tab.count(css(".second-looks")) == 0

  tab.click("Change answer 7")
  expect instructions_on(tab).starts_with("Answer from what you saw at the time.")
  tab.click("Within the limit")
  expect page(tab) == "Page 14" and gauge(tab) == one_cut and not tab.is_visible(keep_it)

  count_a_failure(tab)
  expect gauge(tab) == ["4 retries left", "170 mm of tail, 35 mm a retry", "70 mm spent"]
  choose(tab, the_high_loss[..6])
  expect heading(tab) == the_otdr
}

test "page 15 neither lists a broken splice's OTDR nor takes it for a test that was held back" {
  tab = at_the_locator(jackets: each("The same type", "Different types"))
  tell_nothing(tab)
  pay(tab)
  choose(tab, ["It strips clean", "Change answer 4", "Different types"])
  tab.click("Skip this test")
  expect page(tab) == "Page 15" and tab.count(css(".second-looks, .held-back")) == 0
}
