test "no failed retry is counted against a splice that came out good" {
  var inquiry = out_of_free_questions(Tail(200, 35))
  inquiry.skip(:restrip)
  inquiry.pay_for(:resplice)
  see(edit inquiry, :retry_good)
  inquiry.fail_again()
  expect (inquiry.tail.left, inquiry.tail.spent) == (165, 35)
}

test "no fiber is counted against a whole splice that's within the limit" {
  var inquiry = Inquiry(Tail(200, 35))
  _ = tell_nothing(edit inquiry)
  see(edit inquiry, :within_limit)
  for question in Question.all { inquiry.pay_for(question) }
  inquiry.fail_again()
  expect inquiry.should_keep_for_reading() and inquiry.tail == Tail(200, 35)
}
