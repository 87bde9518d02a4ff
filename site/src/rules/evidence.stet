// The answers so far, and the suspects that they leave. The suspects are never stored, but worked
// out from the answers, so an answer that has been changed leaves no trace.
import json { Json }
import ./faults { Fault }
import ./questions { Question, Sign }

pub type Answer = saw(Sign) | cant_tell

pub fn Answer.rules_out(self, fault: Fault) -> Bool { self is :saw(sign) and not sign.fits(fault) }

pub fn Answer.belongs_to(self, question: Question) -> Bool {
  match self {
    :saw(sign) => sign.question == question
    :cant_tell => true
  }
}

// The answers are in the order in which they were first given.
pub type Evidence { pub readonly answers: Map<Question, Answer> }
  claim every question, answer in @answers { answer.belongs_to(question) }

pub Answer is Json
pub Evidence is Json

pub fn Evidence.new() -> Evidence { Evidence { answers: Map() } }

pub fn Evidence.is_suspect(self, fault: Fault) -> Bool {
  claim result == every _, answer in @answers {
    if answer is :saw(sign) { sign.fits(fault) }
  }

  not @answers.any((_, answer) => answer.rules_out(fault))
}

pub fn Evidence.suspects(self) -> List<Fault> {
  claim every fault: Fault { result.has(fault) == @is_suspect(fault) }

  Fault.all.filter(fault => @is_suspect(fault))
}

// Whether the fault would be a suspect if this question had never been answered.
pub spec fn Evidence.is_suspect_without(self, question: Question, fault: Fault) -> Bool {
  every other, answer in @answers { other == question or not answer.rules_out(fault) }
}

// Whether the two have the same answer, or none, to every question but this one.
pub spec fn Evidence.agrees_except(self, question: Question, earlier: Evidence) -> Bool {
  every other: Question {
    other == question or @answers.get(other) == earlier.answers.get(other)
  }
}

// Gives a question its first answer, or a different one.
pub fn Evidence.give(edit self, question: Question, answer: Answer) {
  require answer.belongs_to(question)

  // The answer that's replaced counts for nothing, and all the others count as they did.
  claim every fault: Fault {
    @is_suspect(fault)
      == ((old self).is_suspect_without(question, fault) and not answer.rules_out(fault))
  }

  @answers[question] = answer
}

pub fn Evidence.withdraw(edit self, question: Question) {
  @answers.retain((other, _) => other != question)
}

// A question could narrow the suspects if it's still open, and one of its drawings would rule out
// some of them but not all.
pub fn Evidence.could_narrow(self, question: Question) -> Bool {
  claim result == (@answers.get(question) is none and @is_split_by(question))

  not @answers.has(question) and @is_split_by(question)
}

pub fn Evidence.is_split_by(self, question: Question) -> Bool {
  claim result == any sign: Sign {
    sign.question == question
      and (any kept: Fault { @is_suspect(kept) and sign.fits(kept) })
      and (any struck: Fault { @is_suspect(struck) and not sign.fits(struck) })
  }

  suspects = @suspects()
  question.signs().any(
    sign => suspects.any(fault => sign.fits(fault)) and suspects.any(fault => not sign.fits(fault))
  )
}

// Whether a question is still open, and one of its drawings would rule out every suspect.
pub fn Evidence.could_strike_all(self, question: Question) -> Bool {
  claim result
    == (@answers.get(question) is none and any sign: Sign {
      sign.question == question
        and every fault: Fault { not (@is_suspect(fault) and sign.fits(fault)) }
    })

  suspects = @suspects()
  not @answers.has(question)
    and question.signs().any(sign => not suspects.any(fault => sign.fits(fault)))
}

// The suspects that would be left if she saw this sign, at a question that's still open.
pub fn Evidence.left_by(self, sign: Sign) -> List<Fault> {
  claim every fault: Fault {
    result.has(fault) == (@is_suspect(fault) and sign.fits(fault))
  }

  @suspects().filter(fault => sign.fits(fault))
}

// How many suspects would be left by the question's least helpful drawing.
pub fn Evidence.worst_case(self, question: Question) -> Int {
  suspects = @suspects()
  question.signs().map(sign => suspects.count(fault => sign.fits(fault))).max() else 0
}

// Questions are numbered from 1 as they're answered, and an open one has the next number.
pub fn Evidence.number_of(self, question: Question) -> Int {
  (@answers.keys().find(question) else @answers.size) + 1
}

// The questions whose answers rule a fault out, from the earliest.
pub fn Evidence.against(self, fault: Fault) -> List<Question> {
  claim every question: Question {
    result.has(question) == (@answers.get(question) is some(answer) and answer.rules_out(fault))
  }

  @answers.filter((_, answer) => answer.rules_out(fault)).keys()
}

// The faults that this question's answer was the first to rule out.
pub fn Evidence.struck_by(self, question: Question) -> List<Fault> {
  Fault.all.filter(fault => @against(fault).first() == question)
}

// The faults that would be suspects, but for this question's answer.
pub fn Evidence.struck_only_by(self, question: Question) -> List<Fault> {
  claim every fault: Fault {
    result.has(fault) == (not @is_suspect(fault) and @is_suspect_without(question, fault))
  }

  Fault.all.filter(
    fault => not @is_suspect(fault)
      and @answers.all((other, answer) => other == question or not answer.rules_out(fault))
  )
}

pub fn Evidence.has_good_splice(self) -> Bool { @answers.get(:resplice) == some(:saw(:retry_good)) }
