expect Inquiry(Tail(200, 35)).next_step() == :ask(:joint)
expect out_of_free_questions(Tail(70, 35)).next_step() == :offer_cut(:restrip)
expect out_of_free_questions(Tail(69, 35)).next_step() == :conclude

// Follows every truthful way through the key, and returns the most fiber that any of them cuts.
fn expect_to_find(fault: Fault, inquiry: Inquiry) -> Int {
  match inquiry.next_step() {
    :conclude => {
      expect inquiry.evidence.suspects() == [fault]
      inquiry.tail.spent
    }
    :offer_cut(question) => {
      var next = copy inquiry
      next.pay_for(question)
      expect_to_find(fault, next)
    }
    :ask(question) => {
      var most = 0
      for sign in question.signs().filter(it => it.fits(fault)) {
        var next = copy inquiry
        see(edit next, sign)
        most = max(most, expect_to_find(fault, next))
      }

      most
    }
    :spliced => panic("only a retry finishes a fiber")
  }
}

test "truthful answers find any fault, and one in the machine costs no good fiber" {
  for fault in Fault.all {
    spent = expect_to_find(fault, Inquiry(Tail(200, 35)))
    if fault.chapter == :machine { expect spent == 0 }
  }
}

test "truthful answers still find any fault after a failed retry" {
  set_time_limit(120s)
  inquiry = if each(true, false) {
    with_every_cause_tried()
  } else {
    with_a_half_turn_carried_over()
  }

  _ = expect_to_find(Fault.all[each(0..Fault.all.size)], inquiry)
}

test "a test that's paid for is still asked if she then measures no tail at all" {
  var inquiry = out_of_free_questions(Tail(200, 35))
  inquiry.pay_for(:restrip)
  inquiry.remeasure(0, 50)
  expect inquiry.next_step() == :ask(:restrip)
}

test "reopening a test that was skipped, or never reached, doesn't get around its price" {
  var inquiry = out_of_free_questions(Tail(200, 35))
  inquiry.skip(:restrip)
  expect inquiry.step_to_show(:joint) == :ask(:joint)
  expect inquiry.step_to_show(:restrip) == :offer_cut(:resplice)
  expect inquiry.step_to_show(:roll) == :offer_cut(:resplice)
}

test "a half turn that's carried over goes ahead of a cut that's paid for and not yet answered" {
  var inquiry = with_a_half_turn_carried_over()
  see(edit inquiry, :bubble)
  _ = tell_nothing(edit inquiry)
  inquiry.pay_for(:restrip)
  see(edit inquiry, :offset_cores)
  expect tell_nothing(edit inquiry).ends_with([Question.roll, :restrip])
}
