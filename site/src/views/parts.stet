// Small pieces that each step of the key uses.
import icons { Icon }
import ../rules/inquiry { Inquiry }
import ../rules/questions { Cost }
import ../session
import ../words/prompts { prompt, stage_name }

// It takes the focus when it appears, so that a new step is scrolled to and read out.
pub view StepHeading(children: view(), takes_focus: Bool = true) {
  <h2 class="focus-target" tabindex="-1" autofocus={takes_focus}>children()</h2>
}

pub view Stages(current: Cost?) {
  <ol class="stages" aria-label="Stages, by cost">
    for cost in Cost.all {
      <li class.costly={cost == :good_fiber} aria-current={if cost == current { "step" }}>
        match cost {
          :look => <Icon name={icons.eye}/>
          :scrap => <Icon name={icons.flask_conical}/>
          :light => <Icon name={icons.flashlight}/>
          :good_fiber => <Icon name={icons.scissors}/>
        }
        {stage_name(cost)}
      </li>
    }
  </ol>
}

// The questions that she couldn't tell, where an answer would still help and would cost nothing.
pub view SecondLooks(inquiry: Inquiry) {
  questions = inquiry.worth_a_second_look()

  if questions.is_empty() { return }

  <aside class="second-looks">
    <p>
      <strong>"Worth a second look. "</strong>"You couldn’t tell these, and they cost no fiber."
    </p>
    <div class="row">
      for question in questions {
        <button on.click={session.revisit(question)}>{prompt(question).topic}</button>
      }
    </div>
  </aside>
}

pub view Refusal() {
  <p class="alert warning refusal" role="alert">
    "Another tab changed this fiber first, so that wasn’t done. Check it, and try again."
  </p>
}

pub view Caveat() {
  <p class="caveat">
    "No working splicer has checked this key. Your machine’s manual comes first."
  </p>
}
