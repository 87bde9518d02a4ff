// The tail drawn to scale, with a block for each retry and a dashed line for what has been cut.
import ../rules/tail { Tail }

// Past this many, the blocks would be too thin to see, so they're drawn as one.
const most_blocks = 40

pub fn retries_left(tail: Tail) -> Text { "{tail.retries().with_noun("retry", "retries")} left" }

pub view Gauge(tail: Tail) {
  retries = tail.retries()
  usable = retries * tail.loss_per_retry

  <div class="gauge" class.low={retries <= 1}>
    <p>
      <strong class="retries">{retries_left(tail)}</strong>
      <span class="lengths">"{tail.left} mm of tail, {tail.loss_per_retry} mm a retry"</span>
      if tail.spent > 0 { <span class="spent">"{tail.spent} mm spent"</span> }
    </p>
    <div class="strand" aria-hidden="true">
      <span class="tray"></span>
      <span class="stub" style.flex-grow={tail.left - usable}></span>
      if retries <= most_blocks {
        for _ in 0..retries {
          <span class="block" style.flex-grow={tail.loss_per_retry}></span>
        }
      } else {
        <span class="block" style.flex-grow={usable}></span>
      }
      <span class="offcut" style.flex-grow={tail.spent}></span>
    </div>
  </div>
}
