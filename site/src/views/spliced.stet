// The last step, once a retry has worked.
import ../rules/tail { Tail }
import ./parts { StepHeading }

pub view Spliced(tail: Tail) {
  <section class="leaf stack">
    <hgroup>
      <StepHeading>"Spliced"</StepHeading>
      <p class="muted">"This fiber is finished. Press New fiber when you’re ready for the next."</p>
    </hgroup>
    <footer class="outlook"><strong>"{tail.left} mm of tail left"</strong></footer>
  </section>
}
