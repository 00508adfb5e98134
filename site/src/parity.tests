fn differ(a: Size, b: Size) -> Rule { Rule { a, b, differ: true } }

expect solve(0, []) == some([])

test "a ring of opposites can be solved only if it's even" {
  square = [differ(0, 1), differ(2, 3), differ(1, 2), differ(3, 0)]
  expect solve(4, square) == some([true, false, true, false])
  expect solve(3, [differ(0, 1), differ(1, 2), differ(2, 0)]) is none
}

test "an unknown can equal itself, but can't differ from itself" {
  expect solve(1, [Rule { a: 0, b: 0, differ: false }]) == some([true])
  expect solve(1, [differ(0, 0)]) is none
}
