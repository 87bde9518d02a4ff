import ../rules/tail { Length, Loss, Tail }
import ./gauge { Gauge }

// Asks for the two lengths. The children are the form's buttons.
pub view TailForm(first_left: Length?, first_loss: Loss, on.measure: Tail, children: view()) {
  var left: Length? = first_left
  var loss: Loss? = first_loss

  live measured = if @left is some(left) and @loss is some(loss) {
    some(Tail(left, loss))
  } else {
    none
  }

  <form on.submit={if @measured is some(measured) { on.measure(measured) }}>
    <div class="fields">
      <div>
        <label>
          "Tail left (mm)"
          <input inputmode="numeric" required aria-describedby="left-hint" value={edit @left}/>
        </label>
        <small id="left-hint">"What you could lose and still reach the splicer."</small>
      </div>
      <div>
        <label>
          "Lost per retry (mm)"
          <input inputmode="numeric" required aria-describedby="loss-hint" value={edit @loss}/>
        </label>
        <small id="loss-hint">"What one break, strip and cleave takes off."</small>
      </div>
    </div>
    <div class="preview">
      if @measured is some(measured) {
        <Gauge tail={measured}/>
      } else {
        <p class="muted">"Use the tail that has less to spare."</p>
      }
    </div>
    <footer>children()</footer>
  </form>
}
