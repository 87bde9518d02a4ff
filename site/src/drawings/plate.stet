import ./ink { Drawing }

// A drawing always stands beside words that say what it shows, so screen readers skip it.
pub view Plate(drawing: Drawing) {
  <svg class="plate" viewBox="0 0 200 120" aria-hidden="true">
    for i, stroke in drawing key i {
      <path class="pen-{stroke.pen.name}" d={stroke.path}/>
    }
  </svg>
}
