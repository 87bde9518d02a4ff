// A question, with a drawing for each answer.
import ../drawings/plate { Plate }
import ../drawings/signs
import ../rules/inquiry { Inquiry }
import ../rules/questions { Question }
import ../session
import ../words/prompts { instructions, prompt }
import ./parts { Stages, StepHeading }

pub view Asking(inquiry: Inquiry, question: Question) {
  given = inquiry.evidence.answers.get(question)
  is_double_check = inquiry.is_double_check(question)

  <section class="leaf stack">
    // A red "Break the splice" would outshout a carried-over half turn's "Don’t cut".
    <Stages current={if inquiry.is_carried_over(question) { none } else { question.cost }}/>
    <hgroup>
      <p class="eyebrow">
        if is_double_check { <strong>"Double-check"</strong>" · " }
        "Question {inquiry.evidence.number_of(question)}"
        if question.cost == :good_fiber { " · fiber already counted" }
      </p>
      <StepHeading>{prompt(question).asks}</StepHeading>
      if is_double_check {
        <p class="reason">
          "Every suspect that’s left has already been tried on this fiber, and this could rule them all out."
        </p>
      }
      <p class="muted">{instructions(inquiry, question)}</p>
    </hgroup>
    <div class="choices of-{question.signs().size}">
      for sign in question.signs() {
        <button
          class="plain choice"
          aria-pressed={given.map(it => it == :saw(sign))}
          on.click={session.answer(question, :saw(sign))}
        >
          <Plate drawing={signs.drawing(sign)}/>
          <span>{sign.label}</span>
        </button>
      }
    </div>
    <footer class="row">
      <button
        class="large"
        aria-pressed={given.map(it => it == :cant_tell)}
        on.click={session.answer(question, :cant_tell)}
      >
        "Can’t tell"
      </button>
      if given is none {
        <small class="muted">"It rules nothing out, so don’t guess."</small>
      } else {
        <button class="large end" on.click={session.keep_answer()}>"Keep my answer"</button>
      }
    </footer>
  </section>
}
