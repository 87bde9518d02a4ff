// One fiber's way through the key. This file has what's known about the fiber, and the rules that
// every change to it has to keep. Each of its parts has one job, which its first line gives.
import json { Json }
import ./evidence { Answer, Evidence }
import ./faults { Fault }
import ./questions { Question, Sign }
import ./record { Cut, Purpose }
import ./tail { Length, Loss, Tail }

part inquiry/asking
part inquiry/repeats
part inquiry/step
part inquiry/keeping
part inquiry/moves
part inquiry/spending
part inquiry/recap

pub type Inquiry {
  pub readonly tail: Tail,
  pub readonly evidence: Evidence,
  // The tests on good fiber that she has paid for on this splice. The page can't know whether she
  // has then cut.
  paid_for: Set<Question>,
  cuts: List<Cut> = [],
  // What the half turn last showed on an earlier splice. A retry doesn't move the core.
  last_half_turn: Sign? = none,
  // The answers as they were before each move since the last cut, from the oldest.
  history: List<Evidence> = [],
}
  // --- What's true of every fiber, and is tested of saved text as it's read ---
  // A half turn that has outlasted a retry is carried over, and isn't paid for again.
  claim if @last_half_turn is some(sign) { sign.question == :roll and not @paid_for.has(:roll) }

  // The rest of what's spent was cut under an older build, which kept no record.
  claim @cuts.sum(cut => cut.length) <= @tail.spent

  // A test on good fiber has no result unless it's paid for.
  claim every question, answer in @evidence.answers {
    answer == :cant_tell
      or question.cost != :good_fiber
      or @paid_for.has(question)
      or (question == :roll and @last_half_turn is not none)
  }

  // Nor does Back have one to restore.
  claim every earlier in @history {
    every question, answer in earlier.answers {
      answer == :cant_tell
        or question.cost != :good_fiber
        or @paid_for.has(question)
        or (question == :roll and @last_half_turn is not none)
    }
  }

  // --- Her answers and Back ---

  // Only an answer strikes a suspect, whether she gives it or Back restores it.
  claim every method except [answer, go_back] {
    every fault: Fault {
      if old @evidence.is_suspect(fault) { @evidence.is_suspect(fault) }
    }
  }

  // An answer stands until she changes it, takes it back, or the splice is gone. Otherwise only a
  // skip can be withdrawn.
  claim every method except [answer, go_back, fail_again] {
    every question, given in old @evidence.answers {
      @evidence.answers.get(question) == given or (given == :cant_tell and old @is_unpaid(question))
    }
  }

  // Whatever changes the answers is one move, and nothing else is. Only Back and a cut forget any.
  claim every method except [go_back] {
    if @tail.spent > old @tail.spent {
      @history.is_empty()
    } else if identical(@evidence, old @evidence) {
      identical(@history, old @history)
    } else {
      identical(@history, old @history + [old @evidence])
    }
  }

  // Back undoes any change but a cut or an adjustment.
  claim every method except [go_back, pay_for, fail_again, finish, remeasure] {
    identical(self, old self) or @goes_back_to(old self)
  }

  // --- Paying for tests ---

  // She never pays twice for a test on the same splice, and nothing else pays for one.
  claim every method except [fail_again] {
    every test: Question {
      if @is_unpaid(test) { old @is_unpaid(test) }
    }
  }
  claim every method except [pay_for] {
    every test: Question {
      if old @is_unpaid(test) { @is_unpaid(test) }
    }
  }

  // Only a payment counts the splice as broken, and only a failed retry starts a whole one.
  claim every method except [pay_for, fail_again] { @is_whole() == old @is_whole() }

  // --- The tail and the record ---

  // What's spent stays spent.
  claim every method { @tail.spent >= old @tail.spent }
  claim every method except [pay_for, remeasure, fail_again, finish] { @tail == old @tail }

  // Unless she measures again, what comes off the tail is just what's counted as spent.
  claim every method except [remeasure] {
    @tail.left + @tail.spent == old @tail.left + old @tail.spent
      and @tail.loss_per_retry == old @tail.loss_per_retry
  }

  // No line of the record changes or goes.
  claim every method { @record().starts_with(old @record()) }
  claim every method except [pay_for, fail_again, finish] { @record() == old @record() }

  // --- A splice to keep ---

  // Once a splice has come out good, it costs her no more fiber.
  claim every method {
    if old @evidence.answers.get(:resplice) == some(:saw(:retry_good)) {
      @tail.spent == old @tail.spent
    }
  }

  // Nor does a whole one that an OTDR has shown to be within the limit.
  claim every method {
    if old @paid_for.is_empty() and old @evidence.answers.get(:otdr) == some(:saw(:within_limit)) {
      @tail.spent == old @tail.spent
    }
  }

  // --- Retries ---

  // Only a failed retry marks a cause as tried, or carries a half turn over.
  claim every method except [fail_again] {
    every fault: Fault { @is_tried(fault) == old @is_tried(fault) }
  }
  claim every method except [fail_again] { @last_half_turn == old @last_half_turn }

  // Only a retry that worked finishes a fiber, and then only an adjustment changes it.
  claim every method except [finish] { @is_finished() == old @is_finished() }
  claim every method except [remeasure] {
    if old @is_finished() { identical(self, old self) }
  }

  // Nothing changes a finished fiber's answers, its record or what it has spent.
  claim every method {
    if old @is_finished() {
      identical(@evidence, old @evidence)
        and @record() == old @record()
        and @tail.spent == old @tail.spent
    }
  }

// Fibers that are already saved have this name for the field.
pub Inquiry is Json { paid_for as "cut_for" }

pub fn Inquiry.new(tail: Tail) -> Inquiry {
  claim result.tail == tail and result.is_fresh() and result.is_unpaid(:roll)
  claim if tail.spent == 0 { result.record().is_empty() }
  claim every fault: Fault { not result.is_tried(fault) }
  claim not result.can_go_back()

  Inquiry { tail, evidence: Evidence(), paid_for: Set() }
}

// The splice is whole, nothing has been answered, and no test on good fiber has been paid for,
// unless it's carried over.
pub spec fn Inquiry.is_fresh(self) -> Bool {
  @is_whole() and @evidence.answers.is_empty() and every question: Question {
    @is_unpaid(question) == (question.cost == :good_fiber and not @is_carried_over(question))
  }
}
