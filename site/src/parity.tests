fn differ(a: Size, b: Size) -> Rule { Rule { a, b, differ: true } }

expect solve(0, [])?.values == some([])

test "a ring of opposites can be solved only if it's even" {
  square = [differ(0, 1), differ(2, 3), differ(1, 2), differ(3, 0)]
  expect solve(4, square)?.values == some([true, false, true, false])
  expect solve(3, [differ(0, 1), differ(1, 2), differ(2, 0)]) is none
}

test "unknowns share a group just when rules tie them together" {
  expect solve(5, [differ(0, 1), differ(3, 4), differ(1, 2)])?.groups == some([0, 0, 0, 3, 3])
}

test "an unknown can equal itself, but can't differ from itself" {
  expect solve(1, [Rule { a: 0, b: 0, differ: false }])?.values == some([true])
  expect solve(1, [differ(0, 0)]) is none
}
