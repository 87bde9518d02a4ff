// One fiber's way through the key: what to ask next, and when good fiber may be cut.
import json { Json }
import ./evidence { Answer, Evidence }
import ./faults { Fault }
import ./questions { Question, Sign }
import ./record { Cut, Purpose }
import ./tail { Length, Loss, Tail }

// A question that uses good fiber is first offered, and only asked once she has made the cut.
pub type Step = ask(Question) | offer_cut(Question) | conclude | spliced

// What a question's instructions tell her to do: make a free check, wait until a cut is paid for,
// make it, leave it unmade if she hasn't made it yet, recall what she saw, or go by her last result
// from an earlier splice.
pub type Direction = check | wait | cut | dont_cut | recall | reuse(Sign)

pub type Inquiry {
  pub readonly tail: Tail,
  pub readonly evidence: Evidence,
  cut_for: Set<Question>,
  cuts: List<Cut> = [],
  // What the half turn last showed on an earlier splice. A retry doesn't move the core.
  last_half_turn: Sign? = none,
  // The answers as they were before each move since the last cut, from the oldest.
  history: List<Evidence> = [],
}
  // A half turn that has outlasted a retry stays paid for, and is never cut for again.
  claim if @last_half_turn is some(sign) { sign.question == :roll and not @cut_for.has(:roll) }
  claim every method except [fail_again] { @last_half_turn == old @last_half_turn }

  // The rest of what's spent was cut under an older build, which kept no record.
  claim @cuts.sum(cut => cut.length) <= @tail.spent

  // No line of the record changes or goes.
  claim every method { @record().starts_with(old @record()) }
  claim every method except [cut, fail_again, finish] { @record() == old @record() }

  // Only a retry that worked finishes a fiber, and then only an adjustment changes it.
  claim every method except [finish] { @is_finished() == old @is_finished() }
  claim every method except [remeasure] {
    if old @is_finished() { identical(self, old self) }
  }

  // Nothing changes a finished fiber's answers, its record or what it has spent.
  claim every method {
    if old @is_finished() {
      identical(@evidence, old @evidence)
        and @record() == old @record()
        and @tail.spent == old @tail.spent
    }
  }

  // Only a failed retry marks a cause as tried.
  claim every method except [fail_again] {
    every fault: Fault { @is_tried(fault) == old @is_tried(fault) }
  }

  // Only an answer strikes a suspect, whether she gives it or Back restores it.
  claim every method except [answer, go_back] {
    every fault: Fault {
      if old @evidence.is_suspect(fault) { @evidence.is_suspect(fault) }
    }
  }

  // No result of a test on good fiber is recorded without its cut.
  claim every question, answer in @evidence.answers {
    answer == :cant_tell
      or question.cost != :good_fiber
      or @cut_for.has(question)
      or (question == :roll and @last_half_turn is not none)
  }

  // Nor does Back have one to restore.
  claim every earlier in @history {
    every question, answer in earlier.answers {
      answer == :cant_tell
        or question.cost != :good_fiber
        or @cut_for.has(question)
        or (question == :roll and @last_half_turn is not none)
    }
  }

  // An answer stands until she changes it, takes it back, or the splice is gone. Otherwise only a
  // skip can be withdrawn.
  claim every method except [answer, go_back, fail_again] {
    every question, given in old @evidence.answers {
      @evidence.answers.get(question) == given or (given == :cant_tell and old @needs_cut(question))
    }
  }

  // Whatever changes the answers is one move, and nothing else is. Only Back and a cut forget any.
  claim every method except [go_back] {
    if @tail.spent > old @tail.spent {
      @history.is_empty()
    } else if identical(@evidence, old @evidence) {
      identical(@history, old @history)
    } else {
      identical(@history, old @history + [old @evidence])
    }
  }

  // Back undoes any change but a cut or an adjustment.
  claim every method except [go_back, cut, fail_again, finish, remeasure] {
    identical(self, old self) or @goes_back_to(old self)
  }

  // Fiber that has been cut stays spent.
  claim every method { @tail.spent >= old @tail.spent }
  claim every method except [cut, remeasure, fail_again, finish] { @tail == old @tail }

  // Unless she measures again, what comes off the tail is just what's counted as spent.
  claim every method except [remeasure] {
    @tail.left + @tail.spent == old @tail.left + old @tail.spent
      and @tail.loss_per_retry == old @tail.loss_per_retry
  }

  // Once a splice has come out good, it costs her no more fiber.
  claim every method {
    if old @evidence.answers.get(:resplice) == some(:saw(:retry_good)) {
      @tail.spent == old @tail.spent
    }
  }

  // Nor does a whole one that an OTDR has shown to be within the limit.
  claim every method {
    if old @cut_for.is_empty() and old @evidence.answers.get(:otdr) == some(:saw(:within_limit)) {
      @tail.spent == old @tail.spent
    }
  }

  // She never pays twice for a test on the same splice, and only a cut pays for one.
  claim every method except [fail_again] {
    every test: Question {
      if @needs_cut(test) { old @needs_cut(test) }
    }
  }
  claim every method except [cut] {
    every test: Question {
      if old @needs_cut(test) { @needs_cut(test) }
    }
  }

  // Only a test's cut breaks the splice, and only a failed retry starts a whole one.
  claim every method except [cut, fail_again] { @is_whole() == old @is_whole() }

pub Inquiry is Json

pub fn Inquiry.new(tail: Tail) -> Inquiry {
  claim result.tail == tail and result.is_fresh() and result.needs_cut(:roll)
  claim if tail.spent == 0 { result.record().is_empty() }
  claim every fault: Fault { not result.is_tried(fault) }
  claim not result.can_go_back()

  Inquiry { tail, evidence: Evidence(), cut_for: Set() }
}

// The splice is whole, nothing has been answered, and no test on good fiber has been paid for,
// unless it's carried over.
pub spec fn Inquiry.is_fresh(self) -> Bool {
  @is_whole() and @evidence.answers.is_empty() and every question: Question {
    @needs_cut(question) == (question.cost == :good_fiber and not @is_carried_over(question))
  }
}

// Every cut that this fiber has had, from the oldest.
pub fn Inquiry.record(self) -> List<Cut> {
  claim result.sum(cut => cut.length) == @tail.spent

  unrecorded = @tail.spent - @cuts.sum(cut => cut.length)
  if unrecorded == 0 { @cuts } else { [Cut { purpose: :earlier, length: unrecorded }] + @cuts }
}

// Whether the record has gained just one line, of one retry's length.
pub spec fn Inquiry.has_recorded(self, purpose: Purpose, before: Inquiry) -> Bool {
  @record() == before.record() + [Cut { purpose, length: before.tail.loss_per_retry }]
}

// Whether the fault was a suspect when some retry failed.
pub fn Inquiry.is_tried(self, fault: Fault) -> Bool {
  @cuts.any(cut => cut.purpose is :retry(suspects, :failed) and suspects.has(fault))
}

pub fn Inquiry.is_finished(self) -> Bool {
  @cuts.last() is some(cut) and cut.purpose is :retry(_, :worked)
}

pub fn Inquiry.needs_cut(self, question: Question) -> Bool {
  question.cost == :good_fiber and not @cut_for.has(question) and not @is_carried_over(question)
}

// Whether she paid for this test on an earlier splice, and has its result.
pub fn Inquiry.is_carried_over(self, question: Question) -> Bool {
  question == :roll and @last_half_turn is not none
}

// A splice counts as whole until she spends fiber on a test.
fn Inquiry.is_whole(self) -> Bool { @cut_for.is_empty() }

// An OTDR has nothing to measure once the splice is broken.
fn Inquiry.can_still_check(self, question: Question) -> Bool { question != :otdr or @is_whole() }

fn Inquiry.could_narrow(self, question: Question) -> Bool {
  claim result == (@evidence.could_narrow(question) and (question != :otdr or @is_whole()))

  @can_still_check(question) and @evidence.could_narrow(question)
}

// Two kinds of question are worth asking though they can't narrow the suspects: a double-check, and
// an OTDR that might pass the splice.
fn Inquiry.is_worth_asking(self, question: Question) -> Bool {
  spec might_pass = @is_whole() and @evidence.answers.get(:otdr) is none and any fault: Fault {
    @evidence.is_suspect(fault) and Sign.within_limit.fits(fault)
  }

  claim if question == :otdr {
    result == might_pass
  } else {
    result == (@could_narrow(question) or @is_double_check(question))
  }

  @could_narrow(question) or @is_double_check(question) or (question == :otdr and @might_pass())
}

fn Inquiry.might_pass(self) -> Bool {
  @is_whole()
    and not @evidence.answers.has(:otdr)
    and (@evidence.is_suspect(:dirty_lens) or @evidence.is_suspect(:mismatch))
}

// Whether all that's left to suspect has already failed on this fiber.
pub fn Inquiry.is_repeat(self) -> Bool {
  claim result
    == ((any fault: Fault { @evidence.is_suspect(fault) })
      and (every fault: Fault { @is_tried(fault) or not @evidence.is_suspect(fault) })
      and not @evidence.has_good_splice()
      and not @has_passed())

  suspects = @evidence.suspects()
  not suspects.is_empty() and suspects.all(fault => @is_tried(fault)) and not @is_kept()
}

// Whether this question could show that a repeat's suspects are all wrong, and is now due.
pub fn Inquiry.is_double_check(self, question: Question) -> Bool {
  claim result == (@is_repeat() and not @has_free_question() and @could_refute(question))

  question.cost != :good_fiber
    and question != :otdr
    and @is_repeat()
    and @evidence.could_strike_all(question)
    and not Question.all.any(other => other.cost != :good_fiber and @could_narrow(other))
}

// Whether it's an unanswered look, test on scrap or locator, with a drawing that fits no suspect.
pub spec fn Inquiry.could_refute(self, question: Question) -> Bool {
  (question.cost is :look | :scrap or question == :locator)
    and @evidence.answers.get(question) is none
    and any sign: Sign {
      sign.question == question
        and every fault: Fault { not (@evidence.is_suspect(fault) and sign.fits(fault)) }
    }
}

// The questions that she couldn't tell but can still check for free, and whose drawings would still
// split the suspects. A half turn that's carried over is as free as a look.
pub fn Inquiry.worth_a_second_look(self) -> List<Question> {
  claim every question: Question {
    result.has(question)
      == (@evidence.answers.get(question) == some(:cant_tell)
        and (question.cost != :good_fiber or (question == :roll and @last_half_turn is not none))
        and (question != :otdr or @is_whole())
        and @evidence.is_split_by(question))
  }

  untold = @evidence.answers.filter((_, answer) => answer == :cant_tell).keys()
  untold.filter(
    it => (it.cost != :good_fiber or @is_carried_over(it))
      and @can_still_check(it)
      and @evidence.is_split_by(it)
  )
}

// The cheapest question that's worth asking.
pub fn Inquiry.best_question(self) -> Question? {
  claim match result {
    some(best) => @is_worth_asking(best) and @is_cheapest(best)
    none => every question: Question { not @is_worth_asking(question) }
  }

  claim if result is some(best) and @needs_cut(best) {
    every question: Question { @needs_cut(question) or not @is_worth_asking(question) }
  }

  Question.all
    .filter(question => @is_worth_asking(question))
    .min_by(
      question => (
        Int(question.cost),
        not @is_carried_over(question),
        @needs_cut(question),
        @tiebreak(question),
      )
    )
}

// Tests take time or fiber, so of two that cost the same, the one that's sure to leave fewer
// suspects goes first. The looks and the tests with light keep the order of their table.
fn Inquiry.tiebreak(self, question: Question) -> Int {
  if question.cost is :look | :light { 0 } else { @evidence.worst_case(question) }
}

pub spec fn Inquiry.is_cheapest(self, question: Question) -> Bool {
  every other: Question {
    if @is_worth_asking(other) { Int(question.cost) <= Int(other.cost) }
  }
}

pub spec fn Inquiry.has_free_question(self) -> Bool {
  any question: Question { question.cost != :good_fiber and @could_narrow(question) }
}

pub fn Inquiry.next_step(self) -> Step {
  claim (result == :spliced) == @is_finished()
  claim if result is :ask(question) | :offer_cut(question) {
    @is_worth_asking(question) and @is_cheapest(question)
  }

  // A question that uses up good fiber never appears while a free one could narrow the suspects.
  claim if @has_free_question() and not @is_finished() {
    result is :ask(question) and question.cost != :good_fiber
  }

  // On a repeat, nothing but a free question comes while a double-check is unasked.
  claim if @is_repeat() and not @is_finished() and any check: Question { @could_refute(check) } {
    result is :ask(question) and question.cost != :good_fiber
  }

  // No test is asked ahead of its cut, and one that's been cut for comes before another cut.
  claim if result is :ask(question) { not @needs_cut(question) }
  claim if result is :offer_cut(_) {
    every question: Question {
      if @is_worth_asking(question) { @needs_cut(question) }
    }
  }

  // A half turn that's carried over comes ahead of any cut, even one that's paid for.
  claim if @is_carried_over(:roll) and @could_narrow(:roll) and not @is_finished() {
    result is :ask(question) and (question == :roll or question.cost != :good_fiber)
  }

  // The key only stops early to keep the last retry for the remedy.
  claim if result is :conclude {
    every question: Question {
      if @is_worth_asking(question) { @needs_cut(question) and @tail.retries() <= 1 }
    }
  }

  // She's never told to break a splice that came out good, or that an OTDR has passed.
  claim if result is :offer_cut(_) { not @evidence.has_good_splice() }
  claim if result is :offer_cut(_) { not @is_within_limit() }

  // If an OTDR might pass it, the key neither offers a cut nor ends until she's been asked to try.
  claim if result is :offer_cut(_) | :conclude
      and @is_whole()
      and not @evidence.answers.has(:otdr) {
    not @evidence.is_suspect(:dirty_lens) and not @evidence.is_suspect(:mismatch)
  }

  if @is_finished() { return :spliced }
  question = @best_question() else return :conclude
  if not @needs_cut(question) { return :ask(question) }

  // No cut tells apart the faults that a good reading leaves, so some other fault is a suspect too.
  prove any fault: Fault {
    @evidence.is_suspect(fault) and not Sign.within_limit.fits(fault)
  }

  prove Sign.within_limit.question == :otdr

  if @tail.retries() > 1 { :offer_cut(question) } else { :conclude }
}

// The step that's on her screen: a question that she has reopened, or else the next one.
pub fn Inquiry.step_to_show(self, reopened: Question?) -> Step {
  claim match reopened {
    _ if @is_finished() => result == :spliced
    some(question) if @evidence.answers.has(question) and not @needs_cut(question) =>
      result == :ask(question)
    else => result == @next_step()
  }

  // Whatever she reopens, she's never asked for good fiber while a free question could help, or for
  // her last retry, or to break a good splice.
  claim if result is :offer_cut(_) {
    not @has_free_question()
      and @tail.left >= 2 * @tail.loss_per_retry
      and every _, answer in @evidence.answers { answer != :saw(:retry_good) }
  }

  // A question that she's asked is free or paid for, and each of its answers will be taken.
  claim if result is :ask(question) {
    (question.cost != :good_fiber or @cut_for.has(question) or @is_carried_over(question))
      and @accepts(question, :cant_tell)
      and every sign: Sign { sign.question != question or @accepts(question, :saw(sign)) }
  }

  match reopened {
    some(question) if @can_change(question) => :ask(question)
    else => @next_step()
  }
}

pub fn Inquiry.direction(self, question: Question) -> Direction {
  // With no retry left, no question tells her to cut.
  claim if result == :cut { @tail.left >= @tail.loss_per_retry }

  // Nor does one before its fiber is counted.
  claim if result == :cut { question.cost == :good_fiber and @cut_for.has(question) }

  // Otherwise, a test that's unanswered does.
  claim if question.cost == :good_fiber and @cut_for.has(question) {
    (result == :cut) == (not @evidence.answers.has(question) and @tail.retries() > 0)
  }

  // A half turn that's carried over always shows her last result.
  claim every sign: Sign {
    (result == :reuse(sign)) == (question == :roll and @last_half_turn == sign)
  }

  if question == :roll and @last_half_turn is some(sign) { return :reuse(sign) }
  if not @can_still_check(question) { return :recall }
  if question.cost != :good_fiber { return :check }
  if @needs_cut(question) { return :wait }
  if @evidence.answers.has(question) { return :recall }
  if @tail.retries() > 0 { :cut } else { :dont_cut }
}

// Each change below names its question, and does nothing if that's out of turn. So a press that's
// repeated, or made in a tab that's out of date, can't land on some other question.

fn Inquiry.can_change(self, question: Question) -> Bool {
  @evidence.answers.has(question) and not @needs_cut(question) and not @is_finished()
}

pub fn Inquiry.accepts(self, question: Question, answer: Answer) -> Bool {
  // Any answer can be changed. A test that was skipped has none, and has to be cut for first.
  claim if @evidence.answers.has(question) or @next_step() == :ask(question) {
    result == (answer.belongs_to(question) and not @needs_cut(question) and not @is_finished())
  } else {
    not result
  }

  answer.belongs_to(question) and (@can_change(question) or @next_step() == :ask(question))
}

// Answers the question that's being asked, or changes an earlier answer.
pub fn Inquiry.answer(edit self, question: Question, answer: Answer) {
  // "Can't tell" rules nothing out.
  claim if answer == :cant_tell {
    every fault: Fault {
      if old @evidence.is_suspect(fault) { @evidence.is_suspect(fault) }
    }
  }

  // Whatever the old answer had eliminated comes back, unless a standing answer rules it out too.
  claim if old @accepts(question, answer) {
    every fault: Fault {
      @evidence.is_suspect(fault)
        == (old @evidence.is_suspect_without(question, fault) and not answer.rules_out(fault))
    }
  }

  // It sets this answer and no other.
  claim if old @accepts(question, answer) {
    @evidence.answers.get(question) == answer and @evidence.agrees_except(question, old @evidence)
  } else {
    identical(self, old self)
  }

  // Fiber that has been cut stays spent, and doesn't have to be cut again.
  claim @tail == old @tail
  claim every other: Question { @needs_cut(other) == old @needs_cut(other) }

  // Choosing the same answer again isn't a move.
  if not @accepts(question, answer) or @evidence.answers.get(question) == answer { return }
  @history.push(@evidence)
  @evidence.record(question, answer)
}

// Breaks the splice for the test that's on offer.
pub fn Inquiry.cut(edit self, question: Question) {
  claim if old @next_step() == :offer_cut(question) {
    @tail.spent == old @tail.spent + @tail.loss_per_retry
      and @tail.left == old @tail.left - @tail.loss_per_retry
      and not @needs_cut(question)
      and not @is_whole()
      and @has_recorded(:test(question), old self)
  } else {
    identical(self, old self)
  }

  // It pays for this test alone, and answers nothing.
  claim every other: Question {
    other == question or @needs_cut(other) == old @needs_cut(other)
  }

  claim identical(@evidence, old @evidence)

  // No fiber is cut too soon, twice for one test, or from the last retry.
  claim if @tail != old @tail {
    not old @has_free_question() and old @needs_cut(question) and @tail.left >= @tail.loss_per_retry
  }

  if @next_step() != :offer_cut(question) { return }
  spend(edit @tail, edit @cuts, edit @history, :test(question))
  @cut_for.add(question)
}

// A cut can't be taken back, and the steps before it can't be shown as they were, so Back stops
// here.
fn spend(
  edit tail: Tail,
  edit cuts: List<Cut>,
  edit history: List<Evidence>,
  take purpose: Purpose,
) {
  tail.cut()
  cuts.push(Cut { purpose, length: tail.loss_per_retry })
  history.clear()
}

// Turns down the test that's on offer, which counts as not being able to tell.
pub fn Inquiry.skip(edit self, question: Question) {
  claim @tail == old @tail
  claim every fault: Fault {
    @evidence.is_suspect(fault) == old @evidence.is_suspect(fault)
  }

  claim if old @next_step() == :offer_cut(question) {
    @evidence.answers.get(question) == some(:cant_tell)
      and @evidence.agrees_except(question, old @evidence)
  } else {
    identical(self, old self)
  }

  if @next_step() != :offer_cut(question) { return }
  @history.push(@evidence)
  @evidence.record(question, :cant_tell)
}

// Puts a skipped test back, to be offered in its turn.
pub fn Inquiry.unskip(edit self, question: Question) {
  claim @tail == old @tail
  claim every fault: Fault {
    @evidence.is_suspect(fault) == old @evidence.is_suspect(fault)
  }

  claim if old @needs_cut(question) and not old @is_finished() {
    not @evidence.answers.has(question) and @evidence.agrees_except(question, old @evidence)
  } else {
    identical(self, old self)
  }

  if not @evidence.answers.has(question) or not @needs_cut(question) or @is_finished() { return }
  @history.push(@evidence)
  @evidence.withdraw(question)
}

pub fn Inquiry.can_go_back(self) -> Bool { not @history.is_empty() and not @is_finished() }

// Takes back her last answer, change, skip or put-back.
pub fn Inquiry.go_back(edit self) {
  claim if old @can_go_back() {
    identical(@history + [@evidence], old @history)
  } else {
    identical(self, old self)
  }

  claim identical(self, Inquiry { ..old self, evidence: @evidence, history: @history })

  if @can_go_back() and @history.pop() is some(earlier) { @evidence = earlier }
}

// Whether Back would leave the whole fiber just as it was before: the answers in their order, and
// so the suspects and the step, and also what the next press would take back.
pub spec fn Inquiry.goes_back_to(self, before: Inquiry) -> Bool {
  var after_back = self
  after_back.go_back()
  @can_go_back() and identical(after_back, before)
}

// The question to which the move that Back would undo gave its answer. A put-back gives none.
pub fn Inquiry.last_answered(self) -> Question? {
  earlier = try @history.last()
  @evidence.answers.keys().first_where(it => @evidence.answers.get(it) != earlier.answers.get(it))
}

pub fn Inquiry.remeasure(edit self, left: Length, loss_per_retry: Loss) {
  // Only she knows what's in the tray, so her measurement always counts, even on a finished fiber.
  claim @tail.left == left and @tail.loss_per_retry == loss_per_retry
  claim @tail.spent == old @tail.spent
  claim identical(self, Inquiry { ..old self, tail: @tail })

  @tail.remeasure(left, loss_per_retry)
}

// She tried the remedy, and the new splice is bad too. That took a retry, and the answers were
// about a splice that's gone, so the key starts again on the shorter tail.
pub fn Inquiry.fail_again(edit self) {
  claim if old @can_retry() {
    @tail.spent == old @tail.spent + @tail.loss_per_retry
      and @tail.left == old @tail.left - @tail.loss_per_retry
      and @is_fresh()
      and @has_recorded(:retry(old @evidence.suspects(), :failed), old self)
  } else {
    identical(self, old self)
  }

  // It marks just the suspects that were standing, and no mark strikes one.
  claim if old @can_retry() {
    every fault: Fault {
      @is_tried(fault) == (old @is_tried(fault) or old @evidence.is_suspect(fault))
        and @evidence.is_suspect(fault)
    }
  }

  // A half turn's drawing is carried over. Without one, any earlier result stands.
  claim if old @can_retry() {
    match old @evidence.answers.get(:roll) {
      some(:saw(sign)) => @last_half_turn == sign
      else => @last_half_turn == old @last_half_turn
    }
  }

  if not @can_retry() { return }
  spend(edit @tail, edit @cuts, edit @history, :retry(@evidence.suspects(), :failed))
  if @evidence.answers.get(:roll) is some(:saw(sign)) { @last_half_turn = sign }
  @evidence = Evidence()
  @cut_for = Set()
}

// She tried the remedy, and the new splice is good. That took a retry too.
pub fn Inquiry.finish(edit self) {
  claim if old @can_retry() {
    @tail.spent == old @tail.spent + @tail.loss_per_retry
      and @tail.left == old @tail.left - @tail.loss_per_retry
      and @is_finished()
      and @has_recorded(:retry(old @evidence.suspects(), :worked), old self)
  } else {
    identical(self, old self)
  }

  if @can_retry() {
    spend(edit @tail, edit @cuts, edit @history, :retry(@evidence.suspects(), :worked))
  }
}

pub fn Inquiry.can_retry(self) -> Bool {
  claim result
    == (@next_step() == :conclude
      and @tail.left >= @tail.loss_per_retry
      and not @evidence.has_good_splice()
      and not @is_within_limit())

  if @evidence.has_good_splice() or @is_within_limit() { return false }
  @next_step() == :conclude and @tail.retries() > 0
}

// A reading from before the splice was broken says nothing of what's in the tray now.
fn Inquiry.is_within_limit(self) -> Bool {
  @is_whole() and @evidence.answers.get(:otdr) == some(:saw(:within_limit))
}

// Whether she's told to keep the splice.
pub fn Inquiry.is_kept(self) -> Bool { @evidence.has_good_splice() or @has_passed() }

// Whether to tell her to keep the splice for its reading. If her answers contradict each other, the
// reading may be the one that's wrong.
pub fn Inquiry.has_passed(self) -> Bool {
  claim result
    == (@cut_for.is_empty()
      and @evidence.answers.get(:otdr) == some(:saw(:within_limit))
      and any fault: Fault { @evidence.is_suspect(fault) })

  @is_within_limit() and not @evidence.suspects().is_empty()
}
