import ./bakery { Counter }

fn spellings(plan: Sheet, name: Str) -> List<Text> {
  allowed(plan)
    .filter(typo => typo.change.cell == plan.find(name))
    .map(typo => typo.change.formula.text())
}

test "a number can slip in five ways" {
  expect number_slips(3).sorted() == [0, 1, 2, 4, 5, 6, 7, 8, 9, 30, 33]
  wrong_digit = [5, 15, 35, 45, 55, 65, 75, 85, 95, 20, 21, 22, 23, 24, 26, 27, 28, 29]
  expect number_slips(25).sorted() == (wrong_digit[..] + [2, 225, 255, 52, 250]).sorted()
}

test "every typo of one cell is listed" {
  expect spellings(bakery.shop, "bill") == [
    "batter - discount + packing",
    "boxes - discount + packing",
    "price + discount + packing",
    "price - icing + packing",
    "price - packing + packing",
    "price - discount - packing",
    "price - discount * packing",
    "price - discount + discount",
  ]
}

test "functions and comparisons can slip too" {
  expect spellings(bakery.shop, "packing").has("MIN(boxes, 3)")
  found = spellings(bakery.shop, "discount")
  expect found.has("IF(price {each(">", "<", "<=", "=")} 60, ROUNDDOWN(price / 10), 0)")
  expect found.has("IF(price >= 60, {each("ROUND", "ROUNDUP")}(price / 10), 0)")
}

test "a slip that divides by zero isn't allowed" {
  found = spellings(bakery.shop, "boxes")
  expect found.has("ROUNDUP(cupcakes / 1) + cakes")
    and not found.has("ROUNDUP(cupcakes / 0) + cakes")
}

test "a typo changes just one token, is listed once, and can be typed back in" {
  plan = each(Counter.shop, Counter.party, Counter.hotel).sheet()
  var seen = Set<(Size, Text)>()
  for typo in allowed(plan) {
    Change { cell, formula: mistyped } = typo.change
    own = plan.cells[cell].formula() else panic("an input has a typo")
    var mended = copy mistyped.tokens
    mended[typo.position] = own.tokens[typo.position]
    expect mended == own.tokens and mistyped != own
    expect not seen.has((cell, mistyped.text()))
    seen.add((cell, mistyped.text()))
    expect plan.read_change(cell, mistyped.text()) == typo.change
  }
}
