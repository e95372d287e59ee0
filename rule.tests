fn compare_ints(direction: Direction, missing: Missing, a: Int?, b: Int?) -> Comparison {
  Rule { direction, missing }.compare(a, b)
}

test "the direction orders the values that are there" {
  missing = each(Missing.all)
  expect compare_ints(:ascending, missing, 1, 2) == :before
  expect compare_ints(:ascending, missing, 2, 1) == :after
  expect compare_ints(:descending, missing, 1, 2) == :after
  expect compare_ints(:descending, missing, 2, 1) == :before
  expect compare_ints(each(Direction.all), missing, 2, 2) == :tied
}

test "a missing value goes where it was asked to, in either direction" {
  direction = each(Direction.all)
  value = each(Int.min_value(), 0, Int.max_value())
  expect compare_ints(direction, :first, none, value) == :before
  expect compare_ints(direction, :first, value, none) == :after
  expect compare_ints(direction, :last, none, value) == :after
  expect compare_ints(direction, :last, value, none) == :before
  expect compare_ints(direction, each(Missing.all), none, none) == :tied
}

test "a NaN counts as missing, even inside another value" {
  nan = 0.0 / 0.0
  expect comparable(some(nan)) is none
  expect comparable(some((1, nan))) is none
  expect comparable(some(F64.infinity())) == F64.infinity()
}

test "the two zeros tie" {
  rule = Rule { direction: each(Direction.all), missing: :last }
  expect rule.compare(some(0.0), some(-0.0)) == :tied
}
