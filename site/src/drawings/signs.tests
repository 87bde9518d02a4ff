test "no two signs have the same drawing" {
  for one in Sign.all {
    expect Sign.all.filter(other => drawing(other) == drawing(one)) == [one]
  }
}

test "a splice that came out good has a tick, and nothing in the red of a fault" {
  pens = drawing(each(Sign.scrap_good, Sign.retry_good)).map(stroke => stroke.pen)
  expect pens.has(:good) and not pens.any(pen => pen is :mark | :blot | :glow)
}
