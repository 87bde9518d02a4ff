test "a skipped test is offered again once it's put back" {
  var inquiry = out_of_free_questions(Tail(200, 35))
  inquiry.skip(:restrip)
  expect inquiry.next_step() == :offer_cut(:resplice)
  inquiry.unskip(:restrip)
  expect inquiry.next_step() == :offer_cut(:restrip)
}

test "only a skipped test can be put back, and not a free answer or one that she paid for" {
  var inquiry = out_of_free_questions(Tail(200, 35))
  inquiry.pay_for(:restrip)
  inquiry.answer(:restrip, each(Answer.saw(:snaps), Answer.cant_tell))
  before = copy inquiry
  for question in Question.all { inquiry.unskip(question) }
  expect inquiry == before
}

test "Back undoes an answer, a change, a skip and a put-back, in turn and to the letter" {
  var inquiry = out_of_free_questions(Tail(200, 35))
  var saves = List<Text>()
  for move in 0..5 {
    saves.push(json.encode(inquiry))
    match move {
      0 => inquiry.skip(:restrip)
      1 => inquiry.skip(:resplice)
      2 => inquiry.unskip(:restrip)
      3 => see(edit inquiry, :bulge)
      else => see(edit inquiry, :melts_barely)
    }

    expect json.encode(inquiry) != saves[move]
  }

  for save in reverse saves {
    inquiry.go_back()
    expect json.encode(inquiry) == save
  }

  while inquiry.can_go_back() { inquiry.go_back() }
  inquiry.go_back()
  expect inquiry == Inquiry(Tail(200, 35))
}

test "a press that changes no answer leaves nothing to take back" {
  var inquiry = Inquiry(Tail(200, 35))
  see(edit inquiry, :bubble)
  see(edit inquiry, :bubble)
  see(edit inquiry, :snaps)
  inquiry.skip(:restrip)
  inquiry.unskip(:restrip)
  inquiry.pay_for(:restrip)
  inquiry.fail_again()
  inquiry.go_back()
  expect inquiry == Inquiry(Tail(200, 35))
}

test "Back withdraws a paid test's answer, and stops at its cut" {
  var inquiry = out_of_free_questions(Tail(200, 35))
  inquiry.pay_for(:restrip)
  paid = copy inquiry
  see(edit inquiry, :snaps)
  for _ in 0..2 {
    inquiry.go_back()
    expect inquiry == paid and not inquiry.can_go_back()
  }
}

test "Back doesn't return to a splice that's gone" {
  var inquiry = out_of_free_questions(Tail(35, 35))
  inquiry.fail_again()
  inquiry.go_back()
  expect inquiry.evidence.answers.is_empty() and inquiry.tail.spent == 35
}

test "a skip that's taken back doesn't offer her last retry" {
  var inquiry = out_of_free_questions(Tail(200, 35))
  inquiry.skip(:restrip)
  inquiry.remeasure(69, 35)
  inquiry.go_back()
  expect not inquiry.evidence.answers.has(:restrip) and inquiry.next_step() == :conclude
  expect inquiry.tail == Tail(69, 35)
}
