// Small pieces that each step of the key uses.
import icons { Icon }
import ../rules/questions { Cost }
import ../words/prompts { stage_name }

// It takes the focus when it appears, so that a new step is scrolled to and read out.
pub view StepHeading(children: view()) {
  <h2 tabindex="-1" autofocus>children()</h2>
}

pub view Stages(current: Cost) {
  <ol class="stages" aria-label="Stages, by cost">
    for cost in Cost.all {
      <li class.costly={cost == :good_fiber} aria-current={if cost == current { "step" }}>
        match cost {
          :look => <Icon name={icons.eye}/>
          :scrap => <Icon name={icons.flask_conical}/>
          :good_fiber => <Icon name={icons.scissors}/>
        }
        {stage_name(cost)}
      </li>
    }
  </ol>
}
