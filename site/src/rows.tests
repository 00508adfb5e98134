test "a strip that just misses three rows doesn't end in a sliver" {
  marks = [165_000, 325_000].map(from => Mark { number: 1, is_over: true, from, to: from + 20_000 })
  expect rows_of(marks, 504.0).map(row => row.length_mm()) == [165.0, 160.0, 104.5, 74.5]
}
