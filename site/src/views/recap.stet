import ../rules/inquiry { Inquiry }
import ../session

// On a phone the suspects are out of sight below the question, so this shows what her last answer
// did.
pub view Recap(inquiry: Inquiry) {
  evidence = inquiry.evidence
  question = inquiry.question_to_recap(session.last_press) else return

  <p class="recap">
    <strong>"{evidence.suspects().size.with_noun("suspect", "suspects")} left"</strong>
    for fault in evidence.struck_by(question) { <del>{fault.title}</del> }
  </p>
}
