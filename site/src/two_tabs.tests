// Two tabs on one fiber. Each follows the other, and neither undoes what the other has done.
import test_tabs { css, open_tab }
import ./steps {
  after_the_bubble, choose, count_a_failure, count_a_success, enter_tail, gauge, heading, meanwhile,
  pay, record_on, saved_text, set_length, start_key, start_over, the_arc_test, the_bubble,
  the_bulge, the_fresh_strip, the_joint,
}

with test_tabs

const warning =
  "Another tab changed this fiber first, so that wasn’t done. Check it, and try again."

// --- A tab that hears of the change ---

test "a reopened question closes when another tab moves on" {
  first = after_the_bubble(240)
  first.click("Change answer 1")
  expect heading(first) == the_joint
  pay(open_tab("/"))
  expect heading(first) == the_fresh_strip
}

test "an open form or question closes when another tab finishes the fiber" {
  first = start_key(140)
  choose(first, the_bulge)
  first.click(each("Adjust", "Change answer 1"))
  count_a_success(open_tab("/"))
  expect heading(first) == "Spliced" and first.count(css("dialog, .choices")) == 0
}

test "a form that's open in one tab doesn't give back fiber that another tab cuts" {
  first = after_the_bubble(240)
  second = open_tab("/")
  second.click("Adjust")
  pay(first)
  choose(second, ["Save", "It snaps"])
  expect heading(first) == "Cracked glass"
  expect gauge(first) == ["5 retries left", "205 mm of tail, 35 mm a retry", "35 mm spent"]
}

test "a form that's open in one tab doesn't undo another's loss per retry" {
  first = start_key(240)
  first.click("Adjust")
  set_length(open_tab("/"), "Lost per retry (mm)", 100)
  first.click("Save")
  expect gauge(first) == ["2 retries left", "240 mm of tail, 100 mm a retry"]
}

test "a finished fiber's open form takes another tab's length, in place of what she had typed" {
  first = start_key(140)
  choose(first, the_bulge)
  count_a_success(first)
  first.click("Adjust")
  first.type("Tail left (mm)", "90")
  second = open_tab("/")
  set_length(second, "Tail left (mm)", 60)
  expect first.value("Tail left (mm)") == "60"

  first.click("Save")
  for tab in [first, second] {
    expect heading(tab) == "Spliced" and not tab.is_visible(warning)
    expect gauge(tab) == ["1 retry left", "60 mm of tail, 35 mm a retry", "35 mm spent"]
  }
}

test "a cover that was left open offers the loss per retry from her latest fiber" {
  tab = open_tab("/")
  meanwhile(tab, true, other => {
    other.type("Lost per retry (mm)", "100")
    enter_tail(other, 240)
    start_over(other)
  })

  expect tab.value("Lost per retry (mm)") == "100"
}

// --- A dialog that's open while another tab changes the fiber ---

test "a yes to putting one fiber away doesn't forget the next one" {
  first = start_key(100)
  first.click("New fiber")
  start_over(open_tab("/"))
  second = after_the_bubble(240)
  pay(second)
  first.click("Start over")
  expect gauge(second) == ["5 retries left", "205 mm of tail, 35 mm a retry", "35 mm spent"]
}

test "a failed retry that another tab has counted isn't counted again" {
  first = start_key(240)
  choose(first, ["A bulge", "It wandered or sputtered", "I retried, and it failed"])
  second = open_tab("/")
  count_a_failure(second)
  choose(second, ["A bulge", "It wandered or sputtered"])
  first.click("Count it")
  expect gauge(second) == ["5 retries left", "205 mm of tail, 35 mm a retry", "35 mm spent"]
}

test "a yes to a retry that worked is refused once another tab has counted it as failed" {
  first = start_key(140)
  choose(first, the_bulge)
  second = open_tab("/")
  first.click("I retried, and it worked")
  count_a_failure(second)
  first.click("Count it")
  expect first.is_visible(warning)
  for tab in [first, second] {
    expect gauge(tab) == ["3 retries left", "105 mm of tail, 35 mm a retry", "35 mm spent"]
    expect record_on(tab) == ["Page 10, Too much overlap | failed | 35 mm"]
    expect heading(tab) == the_joint
  }
}

test "a yes to a test is refused once another tab has changed its price" {
  first = after_the_bubble(140)
  second = open_tab("/")
  first.click("Spend 35 mm")
  set_length(second, "Lost per retry (mm)", 50)
  first.click("Spend it")
  expect first.is_visible(warning)
  for tab in [first, second] {
    expect gauge(tab) == ["2 retries left", "140 mm of tail, 50 mm a retry"]
    expect tab.is_visible("Spend 50 mm")
  }
}

test "a yes to a test is refused with a warning, whatever another tab has done meanwhile" {
  set_time_limit(120s)
  changes: List<List<Text>> = [
    ["Change answer 3", "Can’t tell"],
    ["Skip this test"],
    ["Back"],
    ["Spend 35 mm", "Spend it"],
    ["Skip this test", "Skip this test", "I retried, and it worked", "Count it"],
    ["New fiber", "Start over"],
  ]
  labels = changes[each(0..changes.size)]
  tab = after_the_bubble(240)
  tab.click("Spend 35 mm")
  meanwhile(tab, each(true, false), other => for label in labels { other.click(label) })
  newest = saved_text(tab)
  tab.click("Spend it")
  expect saved_text(tab) == newest and tab.is_visible(warning)
}

type Change = tail | loss | answer | retry

test "no dialog changes a fiber that's no longer as it was when the dialog opened" {
  set_time_limit(120s)
  (opening, closing) = each(
    ("New fiber", "Start over"),
    ("I retried, and it failed", "Count it"),
    ("I retried, and it worked", "Count it"),
    ("Adjust", "Save"),
  )
  change = each(Change.tail, Change.loss, Change.answer, Change.retry)
  is_heard = each(true, false)

  tab = start_key(240)
  choose(tab, ["A bulge", "It wandered or sputtered", opening])
  meanwhile(tab, is_heard, other => match change {
    :tail => set_length(other, "Tail left (mm)", 100)
    :loss => set_length(other, "Lost per retry (mm)", 100)
    :answer => choose(other, ["Change answer 1", "A bubble"])
    :retry => {
      count_a_failure(other)
      choose(other, ["A bulge", "It wandered or sputtered"])
    }
  })

  newest = saved_text(tab)
  tab.click(closing)
  expect saved_text(tab) == newest
}

// --- A tab that has missed the change ---

test "a tab that hasn't heard of a cut doesn't make it again" {
  tab = after_the_bubble(240)
  meanwhile(tab, false, other => pay(other))
  pay(tab)
  expect tab.is_visible("35 mm spent")
}

test "a tab that hasn't heard of a cut doesn't save its old length over it" {
  tab = after_the_bubble(240)
  meanwhile(tab, false, other => pay(other))
  tab.click("Adjust")
  expect tab.value("Tail left (mm)") == "240"
  tab.click("Save")
  expect gauge(tab) == ["5 retries left", "205 mm of tail, 35 mm a retry", "35 mm spent"]

  // It has caught up, so the next press counts.
  tab.click("It snaps")
  expect heading(tab) == "Cracked glass"
}

test "a tab that was left on the cover doesn't start over a fiber that has been cut" {
  tab = open_tab("/")
  meanwhile(tab, false, other => {
    enter_tail(other, 240)
    choose(other, the_bubble)
    pay(other)
  })

  enter_tail(tab, 240)
  expect gauge(tab) == ["5 retries left", "205 mm of tail, 35 mm a retry", "35 mm spent"]
}

test "a tab that still shows the last fiber doesn't put away the one that she's on" {
  tab = start_key(100)
  meanwhile(tab, false, other => {
    start_over(other)
    enter_tail(other, 240)
    choose(other, the_bubble)
    pay(other)
  })

  expect gauge(tab) == ["2 retries left", "100 mm of tail, 35 mm a retry"]
  start_over(tab)
  expect gauge(tab) == ["5 retries left", "205 mm of tail, 35 mm a retry", "35 mm spent"]
}

test "she's told if the length that she typed wasn't saved" {
  tab = start_key(240)
  meanwhile(tab, false, other => other.click("A bulge"))
  set_length(tab, "Tail left (mm)", 100)
  expect gauge(tab) == ["6 retries left", "240 mm of tail, 35 mm a retry"]
  expect tab.is_visible(warning)
}

test "a tab that hasn't heard that the fiber is finished doesn't change it" {
  labels = each(
    ["Adjust", "Save"],
    ["Change answer 1", "A bubble"],
    ["I retried, and it failed", "Count it"],
  )
  tab = start_key(140)
  choose(tab, the_bulge)
  meanwhile(tab, false, other => count_a_success(other))
  finished = saved_text(tab)
  choose(tab, labels)
  expect saved_text(tab) == finished and tab.is_visible(warning) and heading(tab) == "Spliced"
}

test "a tab that has missed one Back doesn't make another, and a new fiber has nothing to take back" {
  first = start_key(140)
  choose(first, the_bulge)
  second = open_tab("/", browser: "asleep")
  second.store(:unsent, "splice", saved_text(first))
  first.click("Back")
  second.store(:unsent, "splice", saved_text(first), is_heard: false)
  expect heading(second) == "Too much overlap"

  second.click("Back")
  expect second.is_visible(warning) and saved_text(second) == saved_text(first)
  for tab in [first, second] {
    expect heading(tab) == the_arc_test
    expect tab.count(css(".answers li")) == 3
  }

  start_over(second)
  enter_tail(second, 140)
  expect second.is_disabled("Back")
}

test "Back is refused even if the moves that it missed have left the same answers" {
  tab = start_key(140)
  choose(tab, the_bulge)
  meanwhile(tab, false, other => {
    choose(other, ["Change answer 4", "Barely melted", "Change answer 4", "Evenly rounded"])
  })

  newest = saved_text(tab)
  tab.click("Back")
  expect saved_text(tab) == newest and tab.is_visible(warning)
}

test "each change is either saved, or refused with a warning" {
  set_time_limit(120s)
  changes: List<List<Text>> = [
    ["Skip this test"],
    ["Put back test 8"],
    ["Skip this test"],
    ["Back"],
    ["Spend 35 mm", "Spend it"],
    ["It snaps"],
    ["I retried, and it failed", "Count it"],
    ["New fiber", "Start over"],
  ]
  tab = after_the_bubble(240)
  for i, labels in changes {
    meanwhile(tab, false, other => set_length(other, "Tail left (mm)", 300 + i))
    newest = saved_text(tab)
    for label in labels { tab.click(label) }
    expect saved_text(tab) == newest and tab.is_visible(warning)

    for label in labels { tab.click(label) }
    expect saved_text(tab) != newest and not tab.is_visible(warning)
  }
}
