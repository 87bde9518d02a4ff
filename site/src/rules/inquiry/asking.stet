// Which questions are worth asking, and which of them is the cheapest.
part of inquiry

// The cheapest question that's worth asking.
pub fn Inquiry.best_question(self) -> Question? {
  claim match result {
    some(best) => @is_worth_asking(best) and @is_cheapest(best)
    none => every question: Question { not @is_worth_asking(question) }
  }

  claim if result is some(best) and @is_unpaid(best) {
    every question: Question { @is_unpaid(question) or not @is_worth_asking(question) }
  }

  Question.all
    .filter(question => @is_worth_asking(question))
    .min_by(
      question => (
        Int(question.cost),
        not @is_carried_over(question),
        @is_unpaid(question),
        @tiebreak(question),
      )
    )
}

// Tests take time or fiber, so of two that cost the same, the one that's sure to leave fewer
// suspects goes first. The looks and the tests with light keep the order of their table.
fn Inquiry.tiebreak(self, question: Question) -> Int {
  if question.cost is :look | :light { 0 } else { @evidence.worst_case(question) }
}

pub spec fn Inquiry.is_cheapest(self, question: Question) -> Bool {
  every other: Question {
    if @is_worth_asking(other) { Int(question.cost) <= Int(other.cost) }
  }
}

// Two kinds of question are worth asking though they can't narrow the suspects: a double-check, and
// an OTDR that might show the splice to be within the limit.
fn Inquiry.is_worth_asking(self, question: Question) -> Bool {
  spec could_show_it_good = @is_whole()
    and @evidence.answers.get(:otdr) is none
    and any fault: Fault {
      @evidence.is_suspect(fault) and Sign.within_limit.fits(fault)
    }

  claim if question == :otdr {
    result == could_show_it_good
  } else {
    result == (@could_narrow(question) or @is_double_check(question))
  }

  @could_narrow(question)
    or @is_double_check(question)
    or (question == :otdr and @is_otdr_worth_trying())
}

fn Inquiry.could_narrow(self, question: Question) -> Bool {
  claim result == (@evidence.could_narrow(question) and (question != :otdr or @is_whole()))

  @can_still_check(question) and @evidence.could_narrow(question)
}

pub spec fn Inquiry.has_free_question(self) -> Bool {
  any question: Question { question.cost != :good_fiber and @could_narrow(question) }
}

// An OTDR has nothing to measure once the splice is broken.
fn Inquiry.can_still_check(self, question: Question) -> Bool { question != :otdr or @is_whole() }

fn Inquiry.is_otdr_worth_trying(self) -> Bool {
  @is_whole()
    and not @evidence.answers.has(:otdr)
    and (@evidence.is_suspect(:dirty_lens) or @evidence.is_suspect(:mismatch))
}

// The questions that she couldn't tell but can still check for free, and whose drawings would still
// split the suspects. A half turn that's carried over is as free as a look.
pub fn Inquiry.worth_a_second_look(self) -> List<Question> {
  claim every question: Question {
    result.has(question)
      == (@evidence.answers.get(question) == some(:cant_tell)
        and (question.cost != :good_fiber or (question == :roll and @last_half_turn is not none))
        and (question != :otdr or @is_whole())
        and @evidence.is_split_by(question))
  }

  untold = @evidence.answers.filter((_, answer) => answer == :cant_tell).keys()
  untold.filter(
    it => (it.cost != :good_fiber or @is_carried_over(it))
      and @can_still_check(it)
      and @evidence.is_split_by(it)
  )
}
