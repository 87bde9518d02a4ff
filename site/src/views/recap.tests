import test_tabs { css }
import ../steps {
  after_the_bubble, at_page_12_on_a_phone, choose, count_a_success, heading, meanwhile, set_length,
  start_key, the_bulge,
}

with test_tabs

test "on a phone, what the last answer struck out shows above the question" {
  tab = start_key(240)
  tab.resize(390, 800)
  choose(tab, ["A bulge", "An even glow", "Sharp and bright"])
  expect tab.texts(css(".recap > *")) == ["2 suspects left", "Worn electrodes"]
}

test "on a phone, a changed answer shows what it struck out, and not what a later one did" {
  tab = after_the_bubble(240)
  tab.resize(390, 800)
  choose(tab, ["Change answer 3", "Sparks off the fiber"])
  expect tab.texts(css(".recap > *"))
    == ["2 suspects left", "Dull cleaver blade", "Worn electrodes", "Cracked glass"]
}

test "a reload turns the recap to the last answer in the list, and Back to her last move" {
  tab = after_the_bubble(240)
  tab.resize(390, 800)
  choose(tab, ["Change answer 3", "Sparks off the fiber"])
  changed = tab.texts(css(".recap > *"))
  expect changed == ["2 suspects left", "Dull cleaver blade", "Worn electrodes", "Cracked glass"]
  tab.reload()
  expect tab.texts(css(".recap > *")) == ["2 suspects left"]
  choose(tab, ["Skip this test", "Back"])
  expect tab.texts(css(".recap > *")) == changed
}

test "on a phone, Back brings back all that showed, with what a changed answer had struck out" {
  tab = after_the_bubble(240)
  tab.resize(390, 800)
  choose(tab, ["Change answer 3", "Sparks off the fiber"])
  before = tab.screen()
  choose(tab, ["Skip this test", "Back"])
  expect tab.screen() == before and tab.count(css(".recap del")) == 3
}

test "a phone counts no suspects above Spliced" {
  tab = at_page_12_on_a_phone()
  expect tab.texts(css(".recap > *")) == ["1 suspect left", "Dirty fiber ends", "Clinging coating"]
  count_a_success(tab)
  expect heading(tab) == "Spliced" and tab.count(css(".recap")) == 0
}

test "an answer that she chooses again is recapped, until a press that's no answer" {
  tab = start_key(240)
  tab.resize(390, 800)
  choose(tab, the_bulge)
  choose(tab, ["Change answer 3", "Sharp and bright", "Change answer 1", "Keep my answer"])
  expect tab.texts(css(".recap del")) == ["Worn electrodes"]
  set_length(tab, "Tail left (mm)", 200)
  expect tab.texts(css(".recap del")) == ["Arc too cold"]
}

test "an answer that's refused isn't recapped" {
  tab = start_key(240)
  tab.resize(390, 800)
  choose(tab, the_bulge)
  tab.click("Change answer 3")
  meanwhile(tab, false, other => set_length(other, "Tail left (mm)", 200))
  tab.click("Sharp and bright")
  expect tab.texts(css(".recap del")) == ["Arc too cold"]
}
