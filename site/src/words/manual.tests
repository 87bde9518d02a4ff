import ../rules/pages { all_pages }

// The page can only count attempts that take fiber, and a re-arc takes none.
test "wherever the manual mentions a re-arc, it forbids it or says not to count it" {
  words = all_pages.map(entry).flat_map(it => [it.why, it.remedy] + it.steps)
  mentions = words.filter(it => it.lower_ascii().contains("re-arc"))
  expect not mentions.is_empty()
  for mention in mentions {
    expect mention.starts_with("Don’t re-arc") or mention.contains("don’t count it as a retry")
  }
}
