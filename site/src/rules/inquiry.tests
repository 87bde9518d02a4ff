fn see(edit inquiry: Inquiry, sign: Sign) { inquiry.answer(sign.question, :saw(sign)) }

// Sees a bubble, and can't tell anything else that's free.
fn out_of_free_questions(tail: Tail) -> Inquiry {
  var inquiry = Inquiry(tail)
  see(edit inquiry, :bubble)
  while inquiry.next_step() is :ask(question) { inquiry.answer(question, :cant_tell) }
  inquiry
}

expect Inquiry(Tail(200, 35)).next_step() == :ask(:joint)
expect out_of_free_questions(Tail(70, 35)).next_step() == :offer_cut(:restrip)
expect out_of_free_questions(Tail(69, 35)).next_step() == :conclude

// Follows every truthful way through the key, and returns the most fiber that any of them cuts.
fn expect_to_find(fault: Fault, inquiry: Inquiry) -> Int {
  match inquiry.next_step() {
    :conclude => {
      expect inquiry.evidence.suspects() == [fault]
      inquiry.tail.spent
    }
    :offer_cut(question) => {
      var next = copy inquiry
      next.cut(question)
      expect_to_find(fault, next)
    }
    :ask(question) => {
      var most = 0
      for sign in question.signs().filter(it => it.fits(fault)) {
        var next = copy inquiry
        see(edit next, sign)
        most = max(most, expect_to_find(fault, next))
      }

      most
    }
    :spliced => panic("only a retry finishes a fiber")
  }
}

test "truthful answers find any fault, and one in the machine costs no good fiber" {
  for fault in Fault.all {
    spent = expect_to_find(fault, Inquiry(Tail(200, 35)))
    if fault.chapter == :machine { expect spent == 0 }
  }
}

test "a test on good fiber can't be cut for early, or answered without its cut" {
  var early = Inquiry(Tail(200, 35))
  early.cut(:restrip)
  expect early.tail.left == 200

  var ready = out_of_free_questions(Tail(200, 35))
  see(edit ready, :snaps)
  expect ready.next_step() == :offer_cut(:restrip)
}

test "a cut is paid for once, however often it's pressed or its answer is changed" {
  var inquiry = out_of_free_questions(Tail(200, 35))
  inquiry.cut(:restrip)
  inquiry.cut(:restrip)
  see(edit inquiry, :snaps)
  see(edit inquiry, :strips_flecked)
  expect inquiry.evidence.suspects() == [Fault.clinging_coating]
  expect (inquiry.tail.left, inquiry.tail.spent) == (165, 35)
}

test "a second cut leaves the first test paid for" {
  var inquiry = out_of_free_questions(Tail(200, 35))
  inquiry.cut(:restrip)
  see(edit inquiry, :strips_clean)
  inquiry.cut(:resplice)
  see(edit inquiry, :snaps)
  expect inquiry.evidence.suspects() == [Fault.cracked_glass]
  expect (inquiry.tail.left, inquiry.tail.spent) == (130, 70)
}

test "a test that's paid for is still asked if she then measures no tail at all" {
  var inquiry = out_of_free_questions(Tail(200, 35))
  inquiry.cut(:restrip)
  inquiry.remeasure(0, 50)
  expect inquiry.next_step() == :ask(:restrip)
}

test "a skipped test is offered again once it's put back" {
  var inquiry = out_of_free_questions(Tail(200, 35))
  inquiry.skip(:restrip)
  expect inquiry.next_step() == :offer_cut(:resplice)
  inquiry.unskip(:restrip)
  expect inquiry.next_step() == :offer_cut(:restrip)
}

test "only a skipped test can be put back, and not a free answer or one that she paid for" {
  var inquiry = out_of_free_questions(Tail(200, 35))
  inquiry.cut(:restrip)
  inquiry.answer(:restrip, each(Answer.saw(:snaps), Answer.cant_tell))
  before = copy inquiry
  for question in Question.all { inquiry.unskip(question) }
  expect inquiry == before
}

test "reopening a test that was skipped, or never reached, doesn't get around its cut" {
  var inquiry = out_of_free_questions(Tail(200, 35))
  inquiry.skip(:restrip)
  expect inquiry.step_to_show(:joint) == :ask(:joint)
  expect inquiry.step_to_show(:restrip) == :offer_cut(:resplice)
  expect inquiry.step_to_show(:roll) == :offer_cut(:resplice)
}

test "no failed retry is counted against a splice that came out good" {
  var inquiry = out_of_free_questions(Tail(200, 35))
  inquiry.skip(:restrip)
  inquiry.cut(:resplice)
  see(edit inquiry, :retry_good)
  inquiry.fail_again()
  expect (inquiry.tail.left, inquiry.tail.spent) == (165, 35)
}

test "no fiber is counted against a whole splice that's within the limit" {
  var inquiry = Inquiry(Tail(200, 35))
  while inquiry.next_step() is :ask(question) { inquiry.answer(question, :cant_tell) }
  see(edit inquiry, :within_limit)
  for question in Question.all { inquiry.cut(question) }
  inquiry.fail_again()
  expect inquiry.has_passed() and inquiry.tail == Tail(200, 35)
}

test "nothing changes a fiber that's finished, but for an adjustment of its two lengths" {
  var inquiry = out_of_free_questions(Tail(200, 35))
  while inquiry.next_step() is :offer_cut(question) { inquiry.skip(question) }
  inquiry.finish()
  finished = copy inquiry
  see(edit inquiry, :bulge)
  inquiry.unskip(:restrip)
  inquiry.go_back()
  inquiry.fail_again()
  inquiry.finish()
  expect inquiry == finished and inquiry.step_to_show(:joint) == :spliced
  expect (inquiry.tail.left, inquiry.tail.spent) == (165, 35)

  inquiry.remeasure(500, 20)
  expect inquiry == Inquiry { ..finished, tail: inquiry.tail }
  expect (inquiry.tail.left, inquiry.tail.loss_per_retry, inquiry.tail.spent) == (500, 20, 35)
}

test "Back undoes an answer, a change, a skip and a put-back, in turn and to the letter" {
  var inquiry = out_of_free_questions(Tail(200, 35))
  var saves = List<Text>()
  for move in 0..5 {
    saves.push(json.encode(inquiry))
    match move {
      0 => inquiry.skip(:restrip)
      1 => inquiry.skip(:resplice)
      2 => inquiry.unskip(:restrip)
      3 => see(edit inquiry, :bulge)
      else => see(edit inquiry, :melts_barely)
    }

    expect json.encode(inquiry) != saves[move]
  }

  for save in reverse saves {
    inquiry.go_back()
    expect json.encode(inquiry) == save
  }

  while inquiry.can_go_back() { inquiry.go_back() }
  inquiry.go_back()
  expect inquiry == Inquiry(Tail(200, 35))
}

test "a press that changes no answer leaves nothing to take back" {
  var inquiry = Inquiry(Tail(200, 35))
  see(edit inquiry, :bubble)
  see(edit inquiry, :bubble)
  see(edit inquiry, :snaps)
  inquiry.skip(:restrip)
  inquiry.unskip(:restrip)
  inquiry.cut(:restrip)
  inquiry.fail_again()
  inquiry.go_back()
  expect inquiry == Inquiry(Tail(200, 35))
}

test "Back withdraws a paid test's answer, and stops at its cut" {
  var inquiry = out_of_free_questions(Tail(200, 35))
  inquiry.cut(:restrip)
  paid = copy inquiry
  see(edit inquiry, :snaps)
  for _ in 0..2 {
    inquiry.go_back()
    expect inquiry == paid and not inquiry.can_go_back()
  }
}

test "Back doesn't return to a splice that's gone" {
  var inquiry = out_of_free_questions(Tail(35, 35))
  inquiry.fail_again()
  inquiry.go_back()
  expect inquiry.evidence.answers.is_empty() and inquiry.tail.spent == 35
}

test "a skip that's taken back doesn't offer her last retry" {
  var inquiry = out_of_free_questions(Tail(200, 35))
  inquiry.skip(:restrip)
  inquiry.remeasure(69, 35)
  inquiry.go_back()
  expect not inquiry.evidence.answers.has(:restrip) and inquiry.next_step() == :conclude
  expect inquiry.tail == Tail(69, 35)
}

fn see_all(edit inquiry: Inquiry, signs: [Sign]) {
  for sign in signs {
    expect inquiry.next_step() == :ask(sign.question)
    see(edit inquiry, sign)
  }
}

// Can't tell anything that's asked, and returns those questions.
fn tell_nothing(edit inquiry: Inquiry) -> List<Question> {
  var asked = List<Question>()
  while inquiry.next_step() is :ask(question) {
    asked.push(question)
    inquiry.answer(question, :cant_tell)
  }

  asked
}

fn with_every_cause_tried() -> Inquiry {
  var inquiry = Inquiry(Tail(35, 35))
  _ = tell_nothing(edit inquiry)
  inquiry.fail_again()
  inquiry.remeasure(200, 35)
  inquiry
}

test "an OTDR that can't narrow a repeat follows its double-checks, and a pass ends the repeat" {
  var inquiry = with_every_cause_tried()
  see_all(edit inquiry, [:flawless, :square_ends, :unlike_cores])
  expect Question.all.filter(it => it.cost == :light and inquiry.is_double_check(it))
    == [Question.locator]
  expect tell_nothing(edit inquiry).ends_with([Question.arc_test, :locator, :otdr])
  expect inquiry.is_repeat()
  see(edit inquiry, :within_limit)
  expect not inquiry.is_repeat()
}

test "an OTDR that could narrow a repeat goes first, and a pass saves her the double-checks" {
  var inquiry = with_every_cause_tried()
  see_all(edit inquiry, [:flawless, :square_ends, :like_cores, :unlike_jackets, :scrap_good])
  see_all(edit inquiry, [:no_glow, :within_limit])
  expect inquiry.next_step() == :conclude
  see(edit inquiry, :over_limit)
  expect inquiry.next_step() == :ask(:arc) and inquiry.is_double_check(:arc)
}

test "a careful retry that comes out good ends a repeat" {
  var inquiry = with_every_cause_tried()
  see(edit inquiry, :bubble)
  _ = tell_nothing(edit inquiry)
  inquiry.skip(:restrip)
  inquiry.cut(:resplice)
  expect inquiry.is_repeat()
  see(edit inquiry, :retry_good)
  expect not inquiry.is_repeat()
}

const the_high_loss = [
  Sign.flawless,
  :square_ends,
  :like_cores,
  :unlike_jackets,
  :scrap_good,
  :no_glow,
  :over_limit,
]

// Cracked glass and Mismatched fibers have been tried, after a half turn.
fn with_a_half_turn_carried_over() -> Inquiry {
  var inquiry = Inquiry(Tail(400, 35))
  see_all(edit inquiry, the_high_loss)
  inquiry.skip(:restrip)
  inquiry.cut(:roll)
  see_all(edit inquiry, [:core_stays])
  inquiry.fail_again()
  inquiry
}

test "a half turn that's carried over goes ahead of a cut that's paid for and not yet answered" {
  var inquiry = with_a_half_turn_carried_over()
  see(edit inquiry, :bubble)
  _ = tell_nothing(edit inquiry)
  inquiry.cut(:restrip)
  see(edit inquiry, :offset_cores)
  expect tell_nothing(edit inquiry).ends_with([Question.roll, :restrip])
}

test "a half turn that's carried over follows the double-checks, and is never one itself" {
  var inquiry = with_a_half_turn_carried_over()
  var mismatched = copy inquiry
  see_all(edit mismatched, [:flawless, :square_ends, :unlike_cores])
  expect mismatched.is_repeat() and not tell_nothing(edit mismatched).has(:roll)

  see_all(edit inquiry, the_high_loss)
  see_all(edit inquiry, [:core_swaps])
  inquiry.fail_again()
  see_all(edit inquiry, the_high_loss)
  expect tell_nothing(edit inquiry).ends_with([Question.arc_test, :roll])
}

test "truthful answers still find any fault after a failed retry" {
  set_time_limit(120s)
  inquiry = if each(true, false) {
    with_every_cause_tried()
  } else {
    with_a_half_turn_carried_over()
  }

  _ = expect_to_find(Fault.all[each(0..Fault.all.size)], inquiry)
}

// Each line has a question and then its signs, by the names under which the first build saved them.
const first_names = """
  joint bubble waist bulge dark_line offset_cores flawless
  ends square_ends slanted_end chipped_end specked_ends
  cores like_cores unlike_cores
  arc steady_arc wandering_arc flaring_arc
  slack slack_loop pulled_straight
  electrodes sharp_tips crusted_tips
  scrap_splice scrap_good scrap_bad
  scrap_cleaves cleaves_square cleaves_slanted cleaves_chipped
  seating sits_level rides_high
  marks no_marks marks_move marks_stay
  arc_test melts_evenly melts_far melts_barely melts_lopsided
  restrip strips_clean strips_flecked snaps
  roll core_stays core_swaps
  resplice retry_good retry_bad
  """

// Stet can't prove this when a question is added, and has to be told so with `Inquiry:same`.
test "every answer that the first build could save is read as it was" {
  tail = `{"tail":{"left":205,"loss_per_retry":35,"spent":35}`
  for line in first_names.lines() {
    names = line.words().list()
    question = json.encode(names[0])
    paid = if names[0] is "restrip" | "roll" | "resplice" { question } else { "" }
    for sign in names[1..] {
      answers = "[[{question},\{\"saw\":\"{sign}\"}]]"
      fields = "{tail},\"evidence\":\{\"answers\":{answers}},\"cut_for\":[{paid}]"
      expect json.encode(json.decode<Inquiry>(fields + "}")) == fields + `,"cuts":[],"history":[]}`
    }
  }
}
