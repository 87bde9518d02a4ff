fn having_seen(signs: [Sign]) -> Evidence {
  var evidence = Evidence()
  for sign in signs { evidence.give(sign.question, :saw(sign)) }
  evidence
}

expect Evidence().suspects().size == 14
expect having_seen([:bulge]).suspects() == [Fault.worn_electrodes, :cold_arc, :overfeed]
expect having_seen([:bulge, :sharp_tips]).suspects() == [Fault.cold_arc, :overfeed]
expect having_seen([:bulge, :rides_high]).suspects().is_empty()

test "can't tell rules nothing out, and closes its question" {
  var evidence = having_seen([:bulge])
  expect evidence.could_narrow(:electrodes)
  evidence.give(:electrodes, :cant_tell)
  expect evidence.suspects() == [Fault.worn_electrodes, :cold_arc, :overfeed]
  expect not evidence.could_narrow(:electrodes)
}

test "a changed answer restores its causes, except for one that another answer rules out" {
  var evidence = having_seen([:bulge, :sharp_tips])
  evidence.give(:joint, :saw(:waist))
  expect evidence.suspects() == [Fault.poor_cleave, :taut_tail, :hot_arc]
}

test "a question can't narrow suspects that would all give it the same answer" {
  evidence = having_seen([:bulge, :sharp_tips])
  expect Question.all.filter(question => evidence.could_narrow(question)) == [Question.arc_test]
}

// A dark line has seven causes, which is more than any other shape has.
expect Evidence().worst_case(:joint) == 7
