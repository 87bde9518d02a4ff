import ../rules/evidence { Evidence }
import ../session

// On a phone the suspects are out of sight below the question, so this shows what her last answer
// did.
pub view Recap(evidence: Evidence) {
  latest = session.just_answered else evidence.answers.keys().last() else return

  <p class="recap">
    <strong>"{evidence.suspects().size.with_noun("suspect", "suspects")} left"</strong>
    for fault in evidence.struck_by(latest) { <del>{fault.title}</del> }
  </p>
}
