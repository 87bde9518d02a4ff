// What the tests of this module's parts share.
fn see(edit inquiry: Inquiry, sign: Sign) { inquiry.answer(sign.question, :saw(sign)) }

// Sees a bubble, and can't tell anything else that's free.
fn out_of_free_questions(tail: Tail) -> Inquiry {
  var inquiry = Inquiry(tail)
  see(edit inquiry, :bubble)
  _ = tell_nothing(edit inquiry)
  inquiry
}

fn see_all(edit inquiry: Inquiry, signs: [Sign]) {
  for sign in signs {
    expect inquiry.next_step() == :ask(sign.question)
    see(edit inquiry, sign)
  }
}

// Can't tell anything that's asked, and returns those questions.
fn tell_nothing(edit inquiry: Inquiry) -> List<Question> {
  var asked = List<Question>()
  while inquiry.next_step() is :ask(question) {
    asked.push(question)
    inquiry.answer(question, :cant_tell)
  }

  asked
}

fn with_every_cause_tried() -> Inquiry {
  var inquiry = Inquiry(Tail(35, 35))
  _ = tell_nothing(edit inquiry)
  inquiry.fail_again()
  inquiry.remeasure(200, 35)
  inquiry
}

const the_high_loss = [
  Sign.flawless,
  :square_ends,
  :like_cores,
  :unlike_jackets,
  :scrap_good,
  :no_glow,
  :over_limit,
]

// Cracked glass and Mismatched fibers have been tried, after a half turn.
fn with_a_half_turn_carried_over() -> Inquiry {
  var inquiry = Inquiry(Tail(400, 35))
  see_all(edit inquiry, the_high_loss)
  inquiry.skip(:restrip)
  inquiry.pay_for(:roll)
  see_all(edit inquiry, [:core_stays])
  inquiry.fail_again()
  inquiry
}

// Each line has a question and then its signs, by the names under which the first build saved them.
const first_names = """
  joint bubble waist bulge dark_line offset_cores flawless
  ends square_ends slanted_end chipped_end specked_ends
  cores like_cores unlike_cores
  arc steady_arc wandering_arc flaring_arc
  slack slack_loop pulled_straight
  electrodes sharp_tips crusted_tips
  scrap_splice scrap_good scrap_bad
  scrap_cleaves cleaves_square cleaves_slanted cleaves_chipped
  seating sits_level rides_high
  marks no_marks marks_move marks_stay
  arc_test melts_evenly melts_far melts_barely melts_lopsided
  restrip strips_clean strips_flecked snaps
  roll core_stays core_swaps
  resplice retry_good retry_bad
  """

// Stet can't prove this when a question is added, and has to be told so with `Inquiry:same`.
test "every answer that the first build could save is read as it was" {
  tail = `{"tail":{"left":205,"loss_per_retry":35,"spent":35}`
  for line in first_names.lines() {
    names = line.words().list()
    question = json.encode(names[0])
    paid = if names[0] is "restrip" | "roll" | "resplice" { question } else { "" }
    for sign in names[1..] {
      answers = "[[{question},\{\"saw\":\"{sign}\"}]]"
      fields = "{tail},\"evidence\":\{\"answers\":{answers}},\"cut_for\":[{paid}]"
      expect json.encode(json.decode<Inquiry>(fields + "}")) == fields + `,"cuts":[],"history":[]}`
    }
  }
}
