// The changes to the tail: a test on good fiber, a retry and an adjustment, and the record of cuts.
part of inquiry

// Pays for the test that's on offer. The splice then counts as broken, whether or not she cuts.
pub fn Inquiry.pay_for(edit self, question: Question) {
  claim if old @next_step() == :offer_cut(question) {
    @tail.spent == old @tail.spent + @tail.loss_per_retry
      and @tail.left == old @tail.left - @tail.loss_per_retry
      and not @is_unpaid(question)
      and not @is_whole()
      and @has_recorded(:test(question), old self)
  } else {
    identical(self, old self)
  }

  // It pays for this test alone, and answers nothing.
  claim every other: Question {
    other == question or @is_unpaid(other) == old @is_unpaid(other)
  }

  claim identical(@evidence, old @evidence)

  // No fiber is spent too soon, twice for one test, or from the last retry.
  claim if @tail != old @tail {
    not old @has_free_question() and old @is_unpaid(question) and @tail.left >= @tail.loss_per_retry
  }

  if @next_step() != :offer_cut(question) { return }
  spend(edit self, :test(question))
  @paid_for.add(question)
}

// Whether it's a test on good fiber that she would have to pay for before it's asked.
pub fn Inquiry.is_unpaid(self, question: Question) -> Bool {
  question.cost == :good_fiber and not @paid_for.has(question) and not @is_carried_over(question)
}

// Whether she paid for this test on an earlier splice, and has its result.
pub fn Inquiry.is_carried_over(self, question: Question) -> Bool {
  question == :roll and @last_half_turn is not none
}

pub fn Inquiry.can_retry(self) -> Bool {
  claim result
    == (@next_step() == :conclude
      and @tail.left >= @tail.loss_per_retry
      and not @evidence.has_good_splice()
      and not @reading_forbids_retry())

  if @evidence.has_good_splice() or @reading_forbids_retry() { return false }
  @next_step() == :conclude and @tail.retries() > 0
}

// She tried the remedy, and the new splice is bad too. That took a retry, and the answers were
// about a splice that's gone, so the key starts again on the shorter tail.
pub fn Inquiry.fail_again(edit self) {
  claim if old @can_retry() {
    @tail.spent == old @tail.spent + @tail.loss_per_retry
      and @tail.left == old @tail.left - @tail.loss_per_retry
      and @is_fresh()
      and @has_recorded(:retry(old @evidence.suspects(), :failed), old self)
  } else {
    identical(self, old self)
  }

  // It marks just the suspects that were standing, and no mark strikes one.
  claim if old @can_retry() {
    every fault: Fault {
      @is_tried(fault) == (old @is_tried(fault) or old @evidence.is_suspect(fault))
        and @evidence.is_suspect(fault)
    }
  }

  // A half turn's drawing is carried over. Without one, any earlier result stands.
  claim if old @can_retry() {
    match old @evidence.answers.get(:roll) {
      some(:saw(sign)) => @last_half_turn == sign
      else => @last_half_turn == old @last_half_turn
    }
  }

  if not @can_retry() { return }
  spend(edit self, :retry(@evidence.suspects(), :failed))
  if @evidence.answers.get(:roll) is some(:saw(sign)) { @last_half_turn = sign }
  @evidence = Evidence()
  @paid_for = Set()
}

// She tried the remedy, and the new splice is good. That took a retry too.
pub fn Inquiry.finish(edit self) {
  claim if old @can_retry() {
    @tail.spent == old @tail.spent + @tail.loss_per_retry
      and @tail.left == old @tail.left - @tail.loss_per_retry
      and @is_finished()
      and @has_recorded(:retry(old @evidence.suspects(), :worked), old self)
  } else {
    identical(self, old self)
  }

  if @can_retry() { spend(edit self, :retry(@evidence.suspects(), :worked)) }
}

pub fn Inquiry.is_finished(self) -> Bool {
  @cuts.last() is some(cut) and cut.purpose is :retry(_, :worked)
}

// Counts one retry's length as cut. A cut can't be taken back, and the steps before it can't be
// shown as they were, so Back stops here.
//
// This isn't a method, since it's only half of a change. As one, it would have to be excused from
// the claims on every method, which bind its callers.
fn spend(edit inquiry: Inquiry, take purpose: Purpose) {
  inquiry.tail.cut()
  inquiry.cuts.push(Cut { purpose, length: inquiry.tail.loss_per_retry })
  inquiry.history.clear()
}

pub fn Inquiry.remeasure(edit self, left: Length, loss_per_retry: Loss) {
  // Only she knows what's in the tray, so her measurement always counts, even on a finished fiber.
  claim @tail.left == left and @tail.loss_per_retry == loss_per_retry
  claim @tail.spent == old @tail.spent
  claim identical(self, Inquiry { ..old self, tail: @tail })

  @tail.remeasure(left, loss_per_retry)
}

// Every cut that this fiber has had, from the oldest.
pub fn Inquiry.record(self) -> List<Cut> {
  claim result.sum(cut => cut.length) == @tail.spent

  unrecorded = @tail.spent - @cuts.sum(cut => cut.length)
  if unrecorded == 0 { @cuts } else { [Cut { purpose: :earlier, length: unrecorded }] + @cuts }
}

// Whether the record has gained just one line, of one retry's length.
pub spec fn Inquiry.has_recorded(self, purpose: Purpose, before: Inquiry) -> Bool {
  @record() == before.record() + [Cut { purpose, length: before.tail.loss_per_retry }]
}
