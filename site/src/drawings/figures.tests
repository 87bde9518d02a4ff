import ../rules/pages { all_pages }

test "no two pages have the same figure" {
  for one in all_pages {
    expect all_pages.filter(other => figure(other) == figure(one)) == [one]
  }
}
