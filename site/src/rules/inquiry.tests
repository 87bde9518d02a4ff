// What the tests of this module's parts share.
fn see(edit inquiry: Inquiry, sign: Sign) { inquiry.answer(sign.question, :saw(sign)) }

// Sees a bubble, and can't tell anything else that's free.
fn out_of_free_questions(tail: Tail) -> Inquiry {
  var inquiry = Inquiry(tail)
  see(edit inquiry, :bubble)
  _ = tell_nothing(edit inquiry)
  inquiry
}

fn see_all(edit inquiry: Inquiry, signs: [Sign]) {
  for sign in signs {
    expect inquiry.next_step() == :ask(sign.question)
    see(edit inquiry, sign)
  }
}

// Can't tell anything that's asked, and returns those questions.
fn tell_nothing(edit inquiry: Inquiry) -> List<Question> {
  var asked = List<Question>()
  while inquiry.next_step() is :ask(question) {
    asked.push(question)
    inquiry.answer(question, :cant_tell)
  }

  asked
}

fn with_every_cause_tried() -> Inquiry {
  var inquiry = Inquiry(Tail(35, 35))
  _ = tell_nothing(edit inquiry)
  inquiry.fail_again()
  inquiry.remeasure(200, 35)
  inquiry
}

const the_high_loss = [
  Sign.flawless,
  :square_ends,
  :like_cores,
  :unlike_jackets,
  :scrap_good,
  :no_glow,
  :over_limit,
]

// Cracked glass and Mismatched fibers have been tried, after a half turn.
fn with_a_half_turn_carried_over() -> Inquiry {
  var inquiry = Inquiry(Tail(400, 35))
  see_all(edit inquiry, the_high_loss)
  inquiry.skip(:restrip)
  inquiry.pay_for(:roll)
  see_all(edit inquiry, [:core_stays])
  inquiry.fail_again()
  inquiry
}
