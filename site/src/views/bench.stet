// The screen that she works at: the tail on top, and the key's next step beside the suspects.
import ../rules/inquiry { Inquiry, Step }
import ../session
import ./answers { Answers }
import ./asking { Asking }
import ./ending { Ending }
import ./gauge { Gauge }
import ./offer { Offer }
import ./suspects { Suspects }

pub view Bench(inquiry: Inquiry) {
  <div class="bench">
    <header>
      <h1>"Why This Splice " <em>"Failed"</em></h1>
    </header>
    <section class="tail" aria-label="The tail">
      <Gauge tail={inquiry.tail}/>
    </section>
    <main>
      <div class="step"><NextStep inquiry={inquiry}/></div>
      <div class="beside"><Suspects evidence={inquiry.evidence}/></div>
      <Answers inquiry={inquiry}/>
    </main>
  </div>
}

view NextStep(inquiry: Inquiry) {
  step = match session.revisiting {
    some(question) if inquiry.can_change(question) => Step.ask(question)
    else => inquiry.next_step()
  }

  match step {
    :ask(question) => <Asking key={question} inquiry={inquiry} question={question}/>
    :offer_cut(question) => <Offer key={question} inquiry={inquiry} question={question}/>
    :conclude => <Ending inquiry={inquiry}/>
  }
}
