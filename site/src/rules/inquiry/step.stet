// The step that she sees, and what its instructions tell her to do.
part of inquiry

// A question that uses good fiber is first offered, and only asked once she has paid for it.
pub type Step = ask(Question) | offer_cut(Question) | conclude | spliced

pub fn Inquiry.next_step(self) -> Step {
  claim (result == :spliced) == @is_finished()
  claim if result is :ask(question) | :offer_cut(question) {
    @is_worth_asking(question) and @is_cheapest(question)
  }

  // A question that uses up good fiber never appears while a free one could narrow the suspects.
  claim if @has_free_question() and not @is_finished() {
    result is :ask(question) and question.cost != :good_fiber
  }

  // On a repeat, nothing but a free question comes while a double-check is unasked.
  claim if @is_repeat() and not @is_finished() and any check: Question { @could_refute(check) } {
    result is :ask(question) and question.cost != :good_fiber
  }

  // No test is asked before it's paid for, and one that's paid for comes before another offer.
  claim if result is :ask(question) { not @is_unpaid(question) }
  claim if result is :offer_cut(_) {
    every question: Question {
      if @is_worth_asking(question) { @is_unpaid(question) }
    }
  }

  // A half turn that's carried over comes ahead of any cut, even one that's paid for.
  claim if @is_carried_over(:roll) and @could_narrow(:roll) and not @is_finished() {
    result is :ask(question) and (question == :roll or question.cost != :good_fiber)
  }

  // The key only stops early to keep the last retry for the remedy.
  claim if result is :conclude {
    every question: Question {
      if @is_worth_asking(question) { @is_unpaid(question) and @tail.retries() <= 1 }
    }
  }

  // She's never told to break a splice that came out good, or that's within the limit.
  claim if result is :offer_cut(_) { not @evidence.has_good_splice() }
  claim if result is :offer_cut(_) { not @reading_forbids_retry() }

  // If an OTDR might show it to be good, the key asks for one before it offers a cut or ends.
  claim if result is :offer_cut(_) | :conclude
      and @is_whole()
      and not @evidence.answers.has(:otdr) {
    not @evidence.is_suspect(:dirty_lens) and not @evidence.is_suspect(:mismatch)
  }

  if @is_finished() { return :spliced }
  question = @best_question() else return :conclude
  if not @is_unpaid(question) { return :ask(question) }

  // No cut tells apart the faults that a good reading leaves, so some other fault is a suspect too.
  prove any fault: Fault {
    @evidence.is_suspect(fault) and not Sign.within_limit.fits(fault)
  }

  prove Sign.within_limit.question == :otdr

  if @tail.retries() > 1 { :offer_cut(question) } else { :conclude }
}

// The step that's on her screen: a question that she has reopened, or else the next one.
pub fn Inquiry.step_to_show(self, reopened: Question?) -> Step {
  claim match reopened {
    _ if @is_finished() => result == :spliced
    some(question) if @evidence.answers.has(question) and not @is_unpaid(question) =>
      result == :ask(question)
    else => result == @next_step()
  }

  // Whatever she reopens, she's never asked for good fiber while a free question could help, or for
  // her last retry, or to break a good splice.
  claim if result is :offer_cut(_) {
    not @has_free_question()
      and @tail.left >= 2 * @tail.loss_per_retry
      and every _, answer in @evidence.answers { answer != :saw(:retry_good) }
  }

  // A question that she's asked is free or paid for, and each of its answers will be taken.
  claim if result is :ask(question) {
    (question.cost != :good_fiber or @paid_for.has(question) or @is_carried_over(question))
      and @accepts(question, :cant_tell)
      and every sign: Sign { sign.question != question or @accepts(question, :saw(sign)) }
  }

  match reopened {
    some(question) if @can_change(question) => :ask(question)
    else => @next_step()
  }
}

// What a question's instructions tell her to do: make a free check, wait until a cut is paid for,
// make it, leave it unmade if she hasn't made it yet, recall what she saw, or go by her last result
// from an earlier splice.
pub type Direction = check | wait | cut | dont_cut | recall | reuse(Sign)

pub fn Inquiry.direction(self, question: Question) -> Direction {
  // With no retry left, no question tells her to cut.
  claim if result == :cut { @tail.left >= @tail.loss_per_retry }

  // Nor does one before its fiber is counted.
  claim if result == :cut { question.cost == :good_fiber and @paid_for.has(question) }

  // Otherwise, a test that's unanswered does.
  claim if question.cost == :good_fiber and @paid_for.has(question) {
    (result == :cut) == (not @evidence.answers.has(question) and @tail.retries() > 0)
  }

  // A half turn that's carried over always shows her last result.
  claim every sign: Sign {
    (result == :reuse(sign)) == (question == :roll and @last_half_turn == sign)
  }

  if question == :roll and @last_half_turn is some(sign) { return :reuse(sign) }
  if not @can_still_check(question) { return :recall }
  if question.cost != :good_fiber { return :check }
  if @is_unpaid(question) { return :wait }
  if @evidence.answers.has(question) { return :recall }
  if @tail.retries() > 0 { :cut } else { :dont_cut }
}
