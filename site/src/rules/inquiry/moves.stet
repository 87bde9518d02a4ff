// The changes that cost no fiber: an answer, a skip and a put-back, and Back, which undoes them.
// Those three moves name their question, and do nothing if that's out of turn, so a press that's
// repeated can't land on some other question.
part of inquiry

// Answers the question that's being asked, or changes an earlier answer.
pub fn Inquiry.answer(edit self, question: Question, answer: Answer) {
  // "Can't tell" rules nothing out.
  claim if answer == :cant_tell {
    every fault: Fault {
      if old @evidence.is_suspect(fault) { @evidence.is_suspect(fault) }
    }
  }

  // Whatever the old answer had eliminated comes back, unless a standing answer rules it out too.
  claim if old @accepts(question, answer) {
    every fault: Fault {
      @evidence.is_suspect(fault)
        == (old @evidence.is_suspect_without(question, fault) and not answer.rules_out(fault))
    }
  }

  // It sets this answer and no other.
  claim if old @accepts(question, answer) {
    @evidence.answers.get(question) == answer and @evidence.agrees_except(question, old @evidence)
  } else {
    identical(self, old self)
  }

  // Choosing the same answer again isn't a move.
  if not @accepts(question, answer) or @evidence.answers.get(question) == answer { return }
  @history.push(@evidence)
  @evidence.give(question, answer)
}

pub fn Inquiry.accepts(self, question: Question, answer: Answer) -> Bool {
  // Any answer can be changed. A test that was skipped has none, and has to be paid for first.
  claim if @evidence.answers.has(question) or @next_step() == :ask(question) {
    result == (answer.belongs_to(question) and not @is_unpaid(question) and not @is_finished())
  } else {
    not result
  }

  answer.belongs_to(question) and (@can_change(question) or @next_step() == :ask(question))
}

fn Inquiry.can_change(self, question: Question) -> Bool {
  @evidence.answers.has(question) and not @is_unpaid(question) and not @is_finished()
}

// Turns down the test that's on offer, which counts as not being able to tell.
pub fn Inquiry.skip(edit self, question: Question) {
  claim every fault: Fault {
    @evidence.is_suspect(fault) == old @evidence.is_suspect(fault)
  }

  claim if old @next_step() == :offer_cut(question) {
    @evidence.answers.get(question) == some(:cant_tell)
      and @evidence.agrees_except(question, old @evidence)
  } else {
    identical(self, old self)
  }

  if @next_step() != :offer_cut(question) { return }
  @history.push(@evidence)
  @evidence.give(question, :cant_tell)
}

pub fn Inquiry.is_skipped(self, question: Question) -> Bool {
  claim result == (@evidence.answers.get(question) == some(:cant_tell) and @is_unpaid(question))

  @evidence.answers.has(question) and @is_unpaid(question)
}

// Puts a skipped test back, to be offered in its turn.
pub fn Inquiry.unskip(edit self, question: Question) {
  claim every fault: Fault {
    @evidence.is_suspect(fault) == old @evidence.is_suspect(fault)
  }

  claim if old @is_unpaid(question) and not old @is_finished() {
    not @evidence.answers.has(question) and @evidence.agrees_except(question, old @evidence)
  } else {
    identical(self, old self)
  }

  if not @is_skipped(question) or @is_finished() { return }
  @history.push(@evidence)
  @evidence.withdraw(question)
}

// Takes back her last answer, change, skip or put-back.
pub fn Inquiry.go_back(edit self) {
  claim if old @can_go_back() {
    identical(@history + [@evidence], old @history)
  } else {
    identical(self, old self)
  }

  claim identical(self, Inquiry { ..old self, evidence: @evidence, history: @history })

  if @can_go_back() and @history.pop() is some(earlier) { @evidence = earlier }
}

pub fn Inquiry.can_go_back(self) -> Bool { not @history.is_empty() and not @is_finished() }

// Whether Back would leave the whole fiber just as it was before: the answers in their order, and
// so the suspects and the step, and also what the next press would take back.
pub spec fn Inquiry.goes_back_to(self, before: Inquiry) -> Bool {
  var after_back = self
  after_back.go_back()
  @can_go_back() and identical(after_back, before)
}
