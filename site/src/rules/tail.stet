// The fiber that's left in the tray. All lengths are in whole millimeters.
import json { Json }

pub type Length = Int where 0 <= it <= 9999, "Enter whole millimeters, from 0 to 9999."
pub type Loss = Int where 1 <= it <= 999, "Enter whole millimeters, from 1 to 999."

// About what one strip and one cleave take off.
pub const usual_loss: Loss = 35

pub type Tail {
  pub readonly left: Length,
  pub readonly loss_per_retry: Loss,
  pub readonly spent: Int,
}
  claim @spent >= 0

pub Tail is Json

pub fn Tail.new(left: Length, loss_per_retry: Loss) -> Tail {
  claim result.left == left and result.loss_per_retry == loss_per_retry and result.spent == 0

  Tail { left, loss_per_retry, spent: 0 }
}

pub fn Tail.retries(self) -> Int {
  // There's fiber for every retry that's promised, and not for one more.
  claim result * @loss_per_retry <= @left < (result + 1) * @loss_per_retry

  @left / @loss_per_retry
}

pub fn Tail.cut(edit self) {
  require @retries() >= 1
  claim @spent == old @spent + @loss_per_retry and @left == old @left - @loss_per_retry

  @left -= @loss_per_retry
  @spent += @loss_per_retry
}

// New measurements apply from here on, and give back nothing that has been cut.
pub fn Tail.remeasure(edit self, left: Length, loss_per_retry: Loss) {
  claim @left == left and @loss_per_retry == loss_per_retry and @spent == old @spent

  @left = left
  @loss_per_retry = loss_per_retry
}
