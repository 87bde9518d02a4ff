import ./drawings/plate { Plate }
import ./drawings/signs
import ./rules/questions { Sign }

view Page() {
  <main class="row">
    for sign in Sign.all {
      <figure style.width="160px">
        <Plate drawing={signs.drawing(sign)}/>
        <figcaption>{sign.label}</figcaption>
      </figure>
    }
  </main>
}
