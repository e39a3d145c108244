const values: List<Value> = [7, 3, none]

test "each comparison is decided at its boundary" {
  outcomes = Comparison.all.map(comparison => [4, 5, 6].map(left => comparison.holds(left, 5)))
  expect outcomes == [
    [false, true, true],
    [true, true, false],
    [false, false, true],
    [true, false, false],
    [false, true, false],
  ]
}

test "a formula may dip below zero, but a cell can't end there" {
  shortfall = Expression.arithmetic(:cell(1), :minus, :cell(0))
  expect shortfall.value(values) is none
  expect Expression.larger(shortfall, :number(0)).value(values) == 0
}

test "a number that's too large is an error, and doesn't wrap" {
  expect Expression.arithmetic(:number(numbers.largest), :times, :cell(1)).value(values) is none
}

test "an error spreads, unless it's in the branch that wasn't taken" {
  expect Expression.smaller(:cell(2), :number(1)).value(values) is none
  expect Expression.choice(:cell(0), :above, :cell(1), :cell(1), :cell(2)).value(values) == 3
}
