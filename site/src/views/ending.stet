// Where the key ends: a page of the manual, and the retries that she has left.
import widgets/dialog
import ../rules/evidence { Evidence }
import ../rules/inquiry { Inquiry }
import ../rules/pages { ManualPage, page_for }
import ../rules/record { Outcome }
import ../session
import ../words/manual
import ./gauge { retries_left }
import ./manual_page { PageText }
import ./parts { SecondLooks, StepHeading }

pub view Ending(inquiry: Inquiry) {
  page = page_for(inquiry.evidence)

  <section class="leaf stack">
    <Verdict inquiry={inquiry} page={page}/>
    if page == :several_fit { <Shortlist inquiry={inquiry}/> }
    if page == :nothing_fits or inquiry.is_repeat() { <NearMisses evidence={inquiry.evidence}/> }
    <footer class="outlook" class.low={inquiry.tail.retries() <= 1}>
      <div>
        <strong>{retries_left(inquiry.tail)}</strong>
        if not inquiry.should_keep() { <p>{advice(inquiry.tail.retries())}</p> }
      </div>
      if inquiry.can_retry() {
        <div class="row">
          <button class="large" on.click={ask_to_count_retry(inquiry, :worked)}>
            "I retried, and it worked"
          </button>
          <button class="large" on.click={ask_to_count_retry(inquiry, :failed)}>
            "I retried, and it failed"
          </button>
        </div>
      }
    </footer>
  </section>
}

// What can stand above the manual's page, from the top down.
table Alert    | tone: Literal | words: Str {
  no_retry     | "danger"      | "Don’t cut: no retry is left. Free more slack before any step below that needs a cut, or call it in."
  good_retry   | "success"     | "Your careful retry came out good, so keep it. This page is for the next fiber."
  good_reading | "success"     | "This splice is within the limit, so keep it. This page is for the next fiber."
  repeat       | "warning"     | "This has already failed on this fiber. Recheck your answers, or call it in."
}

fn Alert.is_due(self, inquiry: Inquiry) -> Bool {
  match self {
    :no_retry => inquiry.tail.retries() == 0 and not inquiry.should_keep()
    :good_retry => inquiry.evidence.has_good_splice()
    :good_reading => inquiry.should_keep_for_reading()
    :repeat => inquiry.is_repeat()
  }
}

// A warning not to cut has to be scrolled to and read out ahead of the remedy. Without one, the
// page's heading takes the focus.
fn Alert.takes_focus(self) -> Bool { self == :no_retry }

view Verdict(inquiry: Inquiry, page: ManualPage) {
  alerts = Alert.all.filter(alert => alert.is_due(inquiry))

  for alert in alerts {
    <p
      class="alert {alert.tone}"
      class.focus-target={alert.takes_focus()}
      tabindex={if alert.takes_focus() { "-1" }}
      autofocus={alert.takes_focus()}
    >
      {alert.words}
    </p>
  }
  <PageText page={page}>
    if page is :cause(_) { <p class="eyebrow verdict">"The likely cause"</p> }
    <StepHeading takes_focus={not alerts.any(alert => alert.takes_focus())}>
      {manual.title(page)}
    </StepHeading>
  </PageText>
}

action ask_to_count_retry(inquiry: Inquiry, outcome: Outcome) {
  skip if running

  takes = "This takes {inquiry.tail.loss_per_retry} mm off the tail"
  (title, detail) = match outcome {
    :failed =>
      ("Count a failed retry?", "{takes}, and starts the questions again for the new splice.")
    :worked => (
      "Count a retry that worked?",
      "{takes} and finishes the fiber. If you cut more, adjust the tail afterward.",
    )
  }

  if await dialog.confirm(title, detail: detail, accept: "Count it") {
    match outcome {
      :failed => session.fail_again(inquiry)
      :worked => session.finish(inquiry)
    }
  }
}

table advice(retries: Int) -> Str {
  0    => "Don’t cut. Free more slack from the closure, or call it in."
  1    => "This is the last one. Prove the remedy on scrap before you use it."
  else => "Carry out the remedy before you use one."
}

view Shortlist(inquiry: Inquiry) {
  <h3 class="eyebrow">"Still suspected"</h3>
  <ul class="leads">
    for fault in inquiry.evidence.suspects() {
      page = ManualPage.cause(fault)
      <li>
        <div><strong>{fault.title}</strong><p>{manual.entry(page).remedy}</p></div>
        <button on.click={session.open_manual(page)}>"Page {page.number()}"</button>
      </li>
    }
  </ul>
  if inquiry.best_question() is not none {
    <p class="held-back">
      "A test on good fiber could narrow these, but you have no retry to spare."
    </p>
  }
  <SecondLooks inquiry={inquiry}/>
}

view NearMisses(evidence: Evidence) {
  <ul class="leads">
    for question, _ in evidence.answers {
      restored = evidence.struck_only_by(question).map(fault => fault.title)
      if restored.is_empty() { continue }
      number = evidence.number_of(question)
      <li>
        <div>
          <strong>"If answer {number} is wrong"</strong>
          <p>"It could be: {restored.join(", ")}."</p>
        </div>
        <button aria-label="Recheck answer {number}" on.click={session.revisit(question)}>
          "Recheck"
        </button>
      </li>
    }
  </ul>
}
