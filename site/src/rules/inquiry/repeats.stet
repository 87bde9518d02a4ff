// What has already failed on this fiber, and the double-checks that she gets if it comes up again.
part of inquiry

// Whether the fault was a suspect when some retry failed.
pub fn Inquiry.is_tried(self, fault: Fault) -> Bool {
  @cuts.any(cut => cut.purpose is :retry(suspects, :failed) and suspects.has(fault))
}

// Whether all that's left to suspect has already failed on this fiber.
pub fn Inquiry.is_repeat(self) -> Bool {
  claim result
    == ((any fault: Fault { @evidence.is_suspect(fault) })
      and (every fault: Fault { @is_tried(fault) or not @evidence.is_suspect(fault) })
      and not @evidence.has_good_splice()
      and not @should_keep_for_reading())

  suspects = @evidence.suspects()
  not suspects.is_empty() and suspects.all(fault => @is_tried(fault)) and not @should_keep()
}

// Whether this question could show that a repeat's suspects are all wrong, and is now due.
pub fn Inquiry.is_double_check(self, question: Question) -> Bool {
  claim result == (@is_repeat() and not @has_free_question() and @could_refute(question))

  question.cost != :good_fiber
    and question != :otdr
    and @is_repeat()
    and @evidence.could_strike_all(question)
    and not Question.all.any(other => other.cost != :good_fiber and @could_narrow(other))
}

// Whether it's an unanswered look, test on scrap or locator, with a drawing that fits no suspect.
pub spec fn Inquiry.could_refute(self, question: Question) -> Bool {
  (question.cost is :look | :scrap or question == :locator)
    and @evidence.answers.get(question) is none
    and any sign: Sign {
      sign.question == question
        and every fault: Fault { not (@evidence.is_suspect(fault) and sign.fits(fault)) }
    }
}
