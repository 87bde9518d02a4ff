test "no two signs have the same drawing" {
  for one in Sign.all {
    expect Sign.all.filter(other => drawing(other) == drawing(one)) == [one]
  }
}
