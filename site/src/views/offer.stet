// The pause before good fiber is cut: what the test would cost, and what it could show.
import icons { Icon }
import widgets/dialog
import ../drawings/plate { Plate }
import ../drawings/signs
import ../rules/evidence { Evidence }
import ../rules/inquiry { Inquiry }
import ../rules/questions { Question, Sign }
import ../session
import ../words/prompts { instructions, prompt }
import ./parts { SecondLooks, Stages, StepHeading }

pub view Offer(inquiry: Inquiry, question: Question) {
  tail = inquiry.tail
  retries_after = (tail.retries() - 1).with_noun("retry", "retries")

  <section class="leaf stack">
    <Stages current={question.cost}/>
    <hgroup>
      <p class="eyebrow">"Question {inquiry.evidence.number_of(question)} costs good fiber"</p>
      <StepHeading>{prompt(question).asks}</StepHeading>
      <p class="muted">{instructions(inquiry, question)}</p>
    </hgroup>
    <ul class="outcomes">
      for sign in question.signs() { <Outcome evidence={inquiry.evidence} sign={sign}/> }
    </ul>
    <SecondLooks inquiry={inquiry}/>
    <div class="price stack">
      <p>
        "This takes {tail.loss_per_retry} mm for good, and leaves "
        <strong>"{tail.left - tail.loss_per_retry} mm, or {retries_after}."</strong>
      </p>
      <div class="row">
        <button class="primary large" on.click={ask_to_spend(inquiry, question)}>
          <Icon name={icons.scissors}/>
          "Spend {tail.loss_per_retry} mm"
        </button>
        <button class="large" on.click={session.skip(question)}>"Skip this test"</button>
      </div>
    </div>
  </section>
}

action ask_to_spend(inquiry: Inquiry, question: Question) {
  skip if running

  loss = inquiry.tail.loss_per_retry
  title = "Spend {loss} mm on {prompt(question).topic.lower_ascii()}?"
  detail = "This takes {loss} mm off the tail for good. Back can’t undo it."
  if await dialog.confirm(title, detail: detail, accept: "Spend it") {
    session.pay_for(inquiry, question)
  }
}

view Outcome(evidence: Evidence, sign: Sign) {
  left = evidence.left_by(sign).map(fault => fault.title)

  <li>
    <Plate drawing={signs.drawing(sign)}/>
    <div>
      <strong>{sign.label}</strong>
      <small>
        if left.is_empty() { "Would fit no suspect." } else { "Would leave: {left.join(", ")}." }
      </small>
    </div>
  </li>
}
