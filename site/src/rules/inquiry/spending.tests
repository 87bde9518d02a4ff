test "a test on good fiber can't be paid for early, or answered before it's paid for" {
  var early = Inquiry(Tail(200, 35))
  early.pay_for(:restrip)
  expect early.tail.left == 200

  var ready = out_of_free_questions(Tail(200, 35))
  see(edit ready, :snaps)
  expect ready.next_step() == :offer_cut(:restrip)
}

test "a cut is paid for once, however often it's pressed or its answer is changed" {
  var inquiry = out_of_free_questions(Tail(200, 35))
  inquiry.pay_for(:restrip)
  inquiry.pay_for(:restrip)
  see(edit inquiry, :snaps)
  see(edit inquiry, :strips_flecked)
  expect inquiry.evidence.suspects() == [Fault.clinging_coating]
  expect (inquiry.tail.left, inquiry.tail.spent) == (165, 35)
}

test "a second payment leaves the first test paid for" {
  var inquiry = out_of_free_questions(Tail(200, 35))
  inquiry.pay_for(:restrip)
  see(edit inquiry, :strips_clean)
  inquiry.pay_for(:resplice)
  see(edit inquiry, :snaps)
  expect inquiry.evidence.suspects() == [Fault.cracked_glass]
  expect (inquiry.tail.left, inquiry.tail.spent) == (130, 70)
}

test "nothing changes a fiber that's finished, but for an adjustment of its two lengths" {
  var inquiry = out_of_free_questions(Tail(200, 35))
  while inquiry.next_step() is :offer_cut(question) { inquiry.skip(question) }
  inquiry.finish()
  finished = copy inquiry
  see(edit inquiry, :bulge)
  inquiry.unskip(:restrip)
  inquiry.go_back()
  inquiry.fail_again()
  inquiry.finish()
  expect inquiry == finished and inquiry.step_to_show(:joint) == :spliced
  expect (inquiry.tail.left, inquiry.tail.spent) == (165, 35)

  inquiry.remeasure(500, 20)
  expect inquiry == Inquiry { ..finished, tail: inquiry.tail }
  expect (inquiry.tail.left, inquiry.tail.loss_per_retry, inquiry.tail.spent) == (500, 20, 35)
}
