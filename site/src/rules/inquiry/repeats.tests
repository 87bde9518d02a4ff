test "an OTDR that can't narrow a repeat follows its double-checks, and a pass ends the repeat" {
  var inquiry = with_every_cause_tried()
  see_all(edit inquiry, [:flawless, :square_ends, :unlike_cores])
  expect Question.all.filter(it => it.cost == :light and inquiry.is_double_check(it))
    == [Question.locator]
  expect tell_nothing(edit inquiry).ends_with([Question.arc_test, :locator, :otdr])
  expect inquiry.is_repeat()
  see(edit inquiry, :within_limit)
  expect not inquiry.is_repeat()
}

test "an OTDR that could narrow a repeat goes first, and a pass saves her the double-checks" {
  var inquiry = with_every_cause_tried()
  see_all(edit inquiry, [:flawless, :square_ends, :like_cores, :unlike_jackets, :scrap_good])
  see_all(edit inquiry, [:no_glow, :within_limit])
  expect inquiry.next_step() == :conclude
  see(edit inquiry, :over_limit)
  expect inquiry.next_step() == :ask(:arc) and inquiry.is_double_check(:arc)
}

test "a careful retry that comes out good ends a repeat" {
  var inquiry = with_every_cause_tried()
  see(edit inquiry, :bubble)
  _ = tell_nothing(edit inquiry)
  inquiry.skip(:restrip)
  inquiry.pay_for(:resplice)
  expect inquiry.is_repeat()
  see(edit inquiry, :retry_good)
  expect not inquiry.is_repeat()
}

test "a half turn that's carried over follows the double-checks, and is never one itself" {
  var inquiry = with_a_half_turn_carried_over()
  var mismatched = copy inquiry
  see_all(edit mismatched, [:flawless, :square_ends, :unlike_cores])
  expect mismatched.is_repeat() and not tell_nothing(edit mismatched).has(:roll)

  see_all(edit inquiry, the_high_loss)
  see_all(edit inquiry, [:core_swaps])
  inquiry.fail_again()
  see_all(edit inquiry, the_high_loss)
  expect tell_nothing(edit inquiry).ends_with([Question.arc_test, :roll])
}
