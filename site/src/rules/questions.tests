import ./faults { Fault }

expect Question.seating.signs() == [Sign.sits_level, Sign.rides_high]

// The proofs about the order of cost take each question's cost on trust.
test "the questions that need scrap, light or a fresh end of the tail are priced that way" {
  expect Question.all.filter(it => it.cost == :scrap)
    == [Question.scrap_splice, :scrap_cleaves, :seating, :marks, :arc_test]
  expect Question.all.filter(it => it.cost == :light) == [Question.locator, :otdr]
  expect Question.all.filter(it => it.cost == :good_fiber) == [Question.restrip, :roll, :resplice]
}

test "every question offers a choice" {
  for question in Question.all { expect question.signs().size >= 2 }
}

test "every sign points to some fault" {
  for sign in Sign.all { expect Fault.all.any(fault => sign.fits(fault)) }
}

test "whatever is wrong, every question has a drawing that she can truthfully choose" {
  for fault in Fault.all {
    for question in Question.all { expect question.signs().any(sign => sign.fits(fault)) }
  }
}

fn tells_apart(question: Question, one: Fault, other: Fault) -> Bool {
  not question.signs().any(sign => sign.fits(one) and sign.fits(other))
}

test "any two faults are told apart by some question, whichever of their signs they show" {
  for one in Fault.all {
    for other in Fault.all {
      expect one == other or Question.all.any(question => tells_apart(question, one, other))
    }
  }
}

fn left_by(sign: Sign) -> List<Fault> { Fault.all.filter(fault => sign.fits(fault)) }

fn struck_by(sign: Sign) -> List<Fault> { Fault.all.filter(fault => not sign.fits(fault)) }

// What the jackets, the locator and the OTDR rule out.
expect struck_by(:like_jackets) == [Fault.mismatch]
expect struck_by(:unlike_jackets).is_empty()
expect left_by(:glows) == [Fault.cracked_glass]
expect struck_by(:no_glow).is_empty()
expect left_by(:within_limit) == [Fault.dirty_lens, :mismatch]
expect struck_by(:over_limit).is_empty()
