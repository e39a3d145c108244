import ./formula

fn switched_on(text: Str, price: Int) -> List<Kind> {
  found = in_formula(formula.read(text, ["price"]).expression, [price])
  found.filter(switch => switch.is_on).map(switch => switch.kind)
}

test "a limit is on only once it's passed" {
  expect [2, 3, 4].map(price => switched_on("MAX(price, 3)", price)) == [[:minimum], [], []]
  expect [2, 3, 4].map(price => switched_on("MIN(price, 3)", price)) == [[], [], [:cap]]
}

test "rounding is on when there's something left over" {
  expect [5, 6, 7].map(price => switched_on("1 + ROUND(price / 6)", price))
    == [[:rounding], [], [:rounding]]
}

test "a switch is off while its branch isn't taken" {
  text = "IF(price >= 60, ROUNDDOWN(price / 10), MAX(price, 70))"
  expect switched_on(text, 59) == [:minimum]
  expect switched_on(text, 60) == [:condition]
  expect switched_on(text, 61) == [:condition, :rounding]
}
