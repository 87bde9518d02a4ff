// The screen that she works at: the tail on top, and the key's next step beside the suspects.
import icons { Icon }
import widgets/dialog
import ../rules/inquiry { Inquiry }
import ../rules/pages { page_for }
import ../rules/tail { Tail }
import ../session
import ./answers { Answers }
import ./asking { Asking }
import ./ending { Ending }
import ./gauge { Gauge }
import ./offer { Offer }
import ./recap { Recap }
import ./so_far { SoFar }
import ./spliced { Spliced }
import ./suspects { Suspects }
import ./tail_form { TailForm }

pub view Bench(inquiry: Inquiry) {
  <div class="bench">
    <header>
      <h1>"Why This Splice " <em>"Failed"</em></h1>
      <button class="ghost" on.click={ask_to_put_away(inquiry)}>"New fiber"</button>
    </header>
    // The key closes the bar's form if another tab finishes the fiber.
    <TailBar key={inquiry.is_finished()} tail={inquiry.tail}/>
    <main>
      <div class="at-hand">
        <div class="step">
          <div class="over-step">
            <Back inquiry={inquiry}/>
            if not inquiry.is_finished() { <Recap inquiry={inquiry}/> }
          </div>
          <NextStep inquiry={inquiry}/>
        </div>
        <SoFar cuts={inquiry.record()}/>
      </div>
      <div class="beside"><Suspects inquiry={inquiry}/></div>
      <Answers inquiry={inquiry}/>
    </main>
  </div>
}

action ask_to_put_away(inquiry: Inquiry) {
  skip if running

  detail = "This fiber’s answers, its record and its tail will be forgotten."
  if await dialog.confirm("Start on a new fiber?", detail: detail, accept: "Start over") {
    session.put_away(inquiry)
  }
}

view TailBar(tail: Tail) {
  var is_adjusting = false

  fn save(measured: Tail) {
    session.remeasure(measured)
    @is_adjusting = false
  }

  <section class="tail" aria-label="The tail">
    <Gauge tail={tail}/>
    <button on.click={@is_adjusting = true}>"Adjust"</button>
  </section>
  if @is_adjusting {
    <dialog.Dialog aria-label="Adjust the lengths" on.close={@is_adjusting = false}>
      <h2>"Adjust the lengths"</h2>
      // If another tab changes a length meanwhile, the key keeps this form from saving the old one.
      <TailForm
        key={(tail.left, tail.loss_per_retry)}
        first_left={tail.left}
        first_loss={tail.loss_per_retry}
        on.measure={save(value)}
      >
        <button type="button" on.click={@is_adjusting = false}>"Cancel"</button>
        <button class="primary">"Save"</button>
      </TailForm>
    </dialog.Dialog>
  }
}

// It's one button for all the steps, so that it stays under her thumb and quick presses all count.
view Back(inquiry: Inquiry) {
  step = inquiry.step_to_show(session.revisiting)
  is_reopened = step is :ask(question) and inquiry.evidence.answers.has(question)

  if is_reopened or step == :spliced { return }

  <button class="large" disabled={not inquiry.can_go_back()} on.click={session.go_back()}>
    <Icon name={icons.arrow_left}/>
    "Back"
  </button>
}

view NextStep(inquiry: Inquiry) {
  match inquiry.step_to_show(session.revisiting) {
    :ask(question) => <Asking key={question} inquiry={inquiry} question={question}/>
    :offer_cut(question) => <Offer key={question} inquiry={inquiry} question={question}/>
    :conclude => <Ending key={page_for(inquiry.evidence)} inquiry={inquiry}/>
    :spliced => <Spliced tail={inquiry.tail}/>
  }
}
