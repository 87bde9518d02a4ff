// The answers so far, each with what it struck out.
import icons { Icon }
import ../drawings/plate { Plate }
import ../drawings/signs
import ../rules/evidence { Answer }
import ../rules/inquiry { Inquiry }
import ../rules/questions { Question }
import ../session
import ../words/prompts { prompt }

pub view Answers(inquiry: Inquiry) {
  <section class="answers">
    <header class="ruled">
      <h2>"Your answers"</h2>
      <p>
        if inquiry.is_finished() {
          "From before the last retry"
        } else if inquiry.evidence.answers.is_empty() {
          "None yet"
        } else {
          "Change any, at any time"
        }
      </p>
    </header>
    <ol>
      for question, answer in inquiry.evidence.answers {
        <li><AnswerRow inquiry={inquiry} question={question} answer={answer}/></li>
      }
    </ol>
  </section>
}

view AnswerRow(inquiry: Inquiry, question: Question, answer: Answer) {
  number = inquiry.evidence.number_of(question)
  struck = inquiry.evidence.struck_by(question).map(fault => fault.title)
  is_skipped = inquiry.is_skipped(question)

  <div class="thumbnail">
    match answer {
      :saw(sign) => <Plate drawing={signs.drawing(sign)}/>
      :cant_tell => <Icon name={icons.eye_off}/>
    }
  </div>
  <div>
    <p class="eyebrow">"{number}. {prompt(question).topic}"</p>
    <strong>
      match answer {
        :saw(sign) => "{sign.label}"
        :cant_tell if is_skipped => "Skipped"
        :cant_tell => "Can’t tell"
      }
    </strong>
    <small>
      if struck.is_empty() { "Struck out nothing." } else { "Struck out: {struck.join(", ")}." }
    </small>
  </div>
  if inquiry.is_finished() { return }
  if is_skipped {
    <button aria-label="Put back test {number}" on.click={session.unskip(question)}>
      "Put back"
    </button>
  } else {
    <button
      aria-label="Change answer {number}"
      disabled={session.revisiting == question}
      on.click={session.revisit(question)}
    >
      "Change"
    </button>
  }
}
