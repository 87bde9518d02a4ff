// The page's state, and the changes that the views can make to it.
import json { Json }
import storage
import ./rules/evidence { Answer }
import ./rules/inquiry { Inquiry, Press }
import ./rules/pages { ManualPage }
import ./rules/questions { Question }
import ./rules/tail { Loss, Tail, usual_loss }

// The loss per retry comes from her tools, so it carries over from one fiber to the next.
data Saved { inquiry: Inquiry? = none, last_loss: Loss = usual_loss }
Saved is Json

// Older builds saved here. It stands in until the first change, and is then removed, so that its
// lengths can't come back.
live older = storage.slot("splice", Saved {})

// A phone may drop the page or die while her hands are busy, so every change is saved, in the one
// area that outlasts a killed browser.
live saved = storage.slot("splice", @older.value, area: :unsent, on.outside_change: move_on())

// The fiber that she's working on. There's none until she has measured its tail.
pub live current = @saved.value.inquiry
pub live last_loss = @saved.value.last_loss

// An answered question that she has reopened, which shows in place of the next step.
pub var revisiting: Question? = none

// The recap goes by this.
pub var last_press = Press.other

// The page at which the manual lies open, over whatever else is showing.
pub var reading: ManualPage? = none

// Whether her latest change was refused, because another tab had got there first.
pub var was_refused = false

pub fn open_manual(page: ManualPage) { @reading = page }

pub fn close_manual() { @reading = none }

pub fn revisit(question: Question) { @revisiting = question }

pub fn keep_answer() { @revisiting = none }

fn move_on() {
  @revisiting = none
  @last_press = :other
}

pub fn begin(tail: Tail) { save(none, it => it.inquiry = Inquiry(tail)) }

pub fn answer(question: Question, given: Answer) {
  change(@current, it => it.answer(question, given))
  if not @was_refused { @last_press = :answer(question) }
}

pub fn skip(question: Question) { change(@current, it => it.skip(question)) }

pub fn unskip(question: Question) { change(@current, it => it.unskip(question)) }

pub fn go_back() {
  change(@current, it => it.go_back())
  if not @was_refused { @last_press = :back }
}

pub fn remeasure(tail: Tail) {
  change(@current, it => it.remeasure(tail.left, tail.loss_per_retry))
}

// These four wait for her yes, so they take the fiber as it was when she was asked.
pub fn pay_for(seen: Inquiry, question: Question) { change(seen, it => it.pay_for(question)) }

pub fn fail_again(seen: Inquiry) { change(seen, it => it.fail_again()) }

pub fn finish(seen: Inquiry) { change(seen, it => it.finish()) }

pub fn put_away(seen: Inquiry) {
  save(seen, it => it = Saved { last_loss: it.inquiry?.tail.loss_per_retry else it.last_loss })
}

fn change(seen: read Inquiry?, make_change: pure fn(edit Inquiry)) {
  save(seen, it => if edit it.inquiry is some(inquiry) { make_change(edit inquiry) })
}

// A change is made only to the fiber that she saw when she chose it. Another tab may have moved on
// while this one was asleep or had a dialog open, and then her press only brings it up to date.
fn save(seen: read Inquiry?, make_change: pure fn(edit Saved)) {
  move_on()
  @was_refused = @saved.change(it => {
    is_out_of_date = it.inquiry != seen
    if not is_out_of_date { make_change(edit it) }
    is_out_of_date
  })

  if Storage.get(:unsent, "splice") is not none { _ = Storage.set(:local, "splice", none) }
}
