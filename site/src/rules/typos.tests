import ./bakery { SheetId }
import ./sheet { Cell }

fn spellings(plan: Sheet, name: Str) -> List<Text> {
  allowed(plan)
    .filter(typo => typo.change.cell == plan.find(name))
    .map(typo => typo.change.formula.text())
}

test "a number can be mistyped in five ways" {
  expect mistyped_numbers(3).sorted() == [0, 1, 2, 4, 5, 6, 7, 8, 9, 30, 33]
  wrong_digit = [5, 15, 35, 45, 55, 65, 75, 85, 95, 20, 21, 22, 23, 24, 26, 27, 28, 29]
  expect mistyped_numbers(25).sorted() == (wrong_digit[..] + [2, 225, 255, 52, 250]).sorted()
}

test "every typo of one cell is listed" {
  expect spellings(bakery.shop, "bill") == [
    "batter - discount + packing",
    "boxes - discount + packing",
    "price + discount + packing",
    "price - icing + packing",
    "price - packing + packing",
    "price - discount - packing",
    "price - discount * packing",
    "price - discount + discount",
  ]
}

test "functions and comparisons can be mistyped too" {
  expect spellings(bakery.shop, "packing").has("MIN(boxes, 3)")
  found = spellings(bakery.shop, "discount")
  expect found.has("IF(price {each(">", "<", "<=", "=")} 60, ROUNDDOWN(price / 10), 0)")
  expect found.has("IF(price >= 60, {each("ROUND", "ROUNDUP")}(price / 10), 0)")
}

test "a typo that divides by zero isn't allowed" {
  found = spellings(bakery.shop, "boxes")
  expect found.has("ROUNDUP(cupcakes / 1) + cakes")
    and not found.has("ROUNDUP(cupcakes / 0) + cakes")
}

test "a typo changes just one token, is listed once, and can be typed back in" {
  plan = each(SheetId.all).sheet()
  var seen = Set<(Size, Text)>()
  for typo in allowed(plan) {
    Change { cell, formula: mistyped } = typo.change
    own = plan.cells[cell].formula() else panic("an input has a typo")
    var mended = copy mistyped.tokens
    mended[typo.position] = own.tokens[typo.position]
    expect mended == own.tokens and mistyped != own
    expect not seen.has((cell, mistyped.text()))
    seen.add((cell, mistyped.text()))
    expect plan.read_change(cell, mistyped.text()) == typo.change
  }
}

// This model follows the help's list, line by line. It works on a formula's text and does sums on
// its digits, so it shares neither the tokens, the parser nor the spellings with the real code.
fn plain_mistyped_numbers(number: Int) -> List<Int> {
  var found: List<Int> = [number * 10], place = 1
  while place == 1 or place <= number {
    (above, digit, below) = (number / place / 10, number / place % 10, number % place)
    for wrong in 0..=9 { found.push(number + (wrong - digit) * place) }
    if number >= 10 { found.push(above * place + below) }
    found.push((above * 100 + digit * 11) * place + below)
    if above > 0 {
      found.push((above / 10 * 100 + digit * 10 + above % 10) * place + below)
    }

    place *= 10
  }

  Set.of(found.filter(other => other != number and other <= 999_999_999)).keys()
}

const look_alikes: List<List<Text>> = [
  ["+", "-"],
  ["+", "*"],
  [">=", "<=", ">", "<", "="],
  ["MIN", "MAX"],
  ["ROUND", "ROUNDUP", "ROUNDDOWN"],
]

fn plain_mistyped_words(cells: [Cell], word: Text) -> List<Text> {
  if word.to_int() is some(number) {
    return plain_mistyped_numbers(number).map(other => "{other}")
  }

  var found = look_alikes.filter(group => group.has(word)).flat_map(group => group)
  for at in 1..cells.size {
    (upper, lower) = (cells[at - 1], cells[at])
    if upper.column != lower.column { continue }
    if upper.name == word { found.push(lower.name) }
    if lower.name == word { found.push(upper.name) }
  }

  found.filter(other => other != word)
}

// Each typo is its cell's name, the position of the mistyped word, and the whole formula.
fn plain_typos(plan: Sheet) -> List<(Text, Int, Text)> {
  var found = List<(Text, Int, Text)>()
  for cell in plan.cells {
    own = cell.formula() else continue
    spaced = own.text().replace("(", " ( ").replace(")", " ) ").replace(",", " , ")
    words: List<Text> = spaced.words().list().map(word => "{word}")
    for at, word in words {
      for typed in plain_mistyped_words(plan.cells, word) {
        is_zero_divisor = typed == "0" and words[at - 1] == "/"
        is_sum_in_division = typed == "+" and words.get(at + 2) == "/"
        if is_zero_divisor or is_sum_in_division { continue }
        found.push((cell.name, at, "{words[..at].join("")}{typed}{words[at + 1..].join("")}"))
      }
    }
  }

  found
}

test "every number up to four digits is mistyped just as the help says" {
  for number in 0..=9999 {
    expect mistyped_numbers(number).sorted() == plain_mistyped_numbers(number).sorted()
  }
}

test "a longer number is mistyped just as the help says" (number: Whole) {
  expect mistyped_numbers(number).sorted() == plain_mistyped_numbers(number).sorted()
}

test "each sheet allows just the typos that the help lists, in every cell" {
  plan = each(SheetId.all).sheet()
  listed = allowed(plan).map(
    typo => (
      plan.cells[typo.change.cell].name,
      Int(typo.position),
      typo.change.formula.text().replace(" ", ""),
    )
  )
  expect listed.sorted() == plain_typos(plan).sorted()
}
