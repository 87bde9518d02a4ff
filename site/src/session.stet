// The page's state, and the changes that the views can make to it.
import json { Json }
import storage
import ./rules/evidence { Answer }
import ./rules/inquiry { Inquiry, Press }
import ./rules/pages { ManualPage }
import ./rules/questions { Question }
import ./rules/tail { Loss, Tail, usual_loss }

// --- What the views read ---

// The fiber that she's working on. There's none until she has measured its tail.
pub live current = @saved.value.inquiry
pub live last_loss = @saved.value.last_loss

// An answered question that she has reopened, which shows in place of the next step.
pub var revisiting: Question? = none

// Her latest change in this tab, from which `Inquiry.question_to_recap` chooses an answer.
pub var last_press = Press.other

// The page at which the manual lies open, over whatever else is showing.
pub var reading: ManualPage? = none

// Whether her latest change was refused, because another tab had got there first.
pub var was_refused = false

// --- What she can do ---

pub fn open_manual(page: ManualPage) { @reading = page }

pub fn close_manual() { @reading = none }

pub fn revisit(question: Question) { @revisiting = question }

pub fn keep_answer() { @revisiting = none }

pub fn begin(tail: Tail) { attempt(none, it => it.inquiry = Inquiry(tail)) }

pub fn answer(question: Question, given: Answer) {
  change(@current, it => it.answer(question, given), press: :answer(question))
}

pub fn skip(question: Question) { change(@current, it => it.skip(question)) }

pub fn unskip(question: Question) { change(@current, it => it.unskip(question)) }

pub fn go_back() { change(@current, it => it.go_back(), press: :back) }

pub fn remeasure(tail: Tail) {
  change(@current, it => it.remeasure(tail.left, tail.loss_per_retry))
}

// These four wait for her yes, so they take the fiber as it was when she was asked.
pub fn pay_for(seen: Inquiry, question: Question) { change(seen, it => it.pay_for(question)) }

pub fn fail_again(seen: Inquiry) { change(seen, it => it.fail_again()) }

pub fn finish(seen: Inquiry) { change(seen, it => it.finish()) }

pub fn put_away(seen: Inquiry) {
  attempt(seen, it => it = Saved { last_loss: it.inquiry?.tail.loss_per_retry else it.last_loss })
}

fn change(seen: read Inquiry?, make_change: pure fn(edit Inquiry), press: Press = :other) {
  attempt(
    seen,
    it => if edit it.inquiry is some(inquiry) { make_change(edit inquiry) },
    press: press,
  )
}

// Saves a change if it can, and has the screen show how that went.
fn attempt(seen: read Inquiry?, make_change: pure fn(edit Saved), press: Press = :other) {
  move_on()
  outcome = save(seen, make_change)
  @was_refused = outcome == :out_of_date
  if outcome == :made { @last_press = press }
}

fn move_on() {
  @revisiting = none
  @last_press = :other
}

// --- What's saved ---

// The loss per retry comes from her tools, so it carries over from one fiber to the next.
data Saved { inquiry: Inquiry? = none, last_loss: Loss = usual_loss }
Saved is Json

// Older builds saved here. It stands in until this build has saved something.
live older = storage.slot("splice", Saved {})

// From then on it has to go, or its lengths would come back if the newer text couldn't be read. A
// save can fail, so this looks to see that there's a newer one.
fn remove_older_if_replaced() {
  if Storage.get(:unsent, "splice") is not none { _ = Storage.set(:local, "splice", none) }
}

// A phone may drop the page or die while her hands are busy, so every change is saved, in the one
// area that outlasts a killed browser.
live saved = storage.slot("splice", @older.value, area: :unsent, on.outside_change: move_on())

type SaveResult = made | out_of_date

// A change is made only to the fiber that she saw when she chose it. Another tab may have moved on
// while this one was asleep or had a dialog open, and then her press only brings it up to date.
fn save(seen: read Inquiry?, make_change: pure fn(edit Saved)) -> SaveResult {
  outcome = @saved.change(it => {
    if it.inquiry != seen { return SaveResult.out_of_date }
    make_change(edit it)
    SaveResult.made
  })

  remove_older_if_replaced()
  outcome
}
