const names: List<Text> = ["buns", "pies"]

// Works a formula out for seven buns and three pies.
fn answer(text: Str) -> Int? { read(text, names).expression.value([7, 3]) }

fn reason(text: Str) -> Text {
  _ = read(text, names) catch problem { return problem.reason }
  "It can be read."
}

test "times comes before plus and minus, which go from left to right" {
  expect answer("buns + pies * 2") == 13
  expect answer("(buns + pies) * 2") == 20
  expect answer("buns - pies - 1") == 3
  expect answer("buns * 2 - pies * 4 + 1") == 3
}

test "each function does what its name says" {
  expect answer("MIN(buns, 5)") == 5 and answer("MAX(buns, 5)") == 7
  expect answer("ROUNDUP(buns / 3)") == 3 and answer("ROUNDDOWN(buns * 2 / 3)") == 4
  expect answer("ROUND(buns / 3)") == 2 and answer("ROUND(buns / 2)") == 4
  expect answer("IF(buns >= 7, 10, 20)") == 10 and answer("IF(buns > 7, 10, 20)") == 20
}

test "spaces, capitals and a leading equals sign don't matter" {
  typed = read(" =if( BUNS>=7,roundup((pies+1)*3/2),0 )", names)
  expect typed.text() == "IF(buns >= 7, ROUNDUP((pies + 1) * 3 / 2), 0)"
}

test "a no-break space, or a wide one, is a space too" {
  typed = " = MAX( buns , 5 ) ".replace(" ", each("\u{a0}", "\u{202f}", "\u{3000}", " \u{a0} "))
  expect reason(typed) == "It can be read." and answer(typed) == 7
}

test "a division has to state its rounding" {
  expect reason(each("buns / 2", "MAX(buns / 2, 1)", "ROUND(buns)", "ROUND(buns + 1 / 2)"))
    == division_help
}

test "a mistake is explained" {
  expect reason("") == "The formula stops where it needs a number or a name."
  expect reason("MAX(buns, 2") == "The formula stops where it needs “)”."
  expect reason("buns pies") == "There's “pies” where the formula needs +, - or *."
  expect reason("IF(buns, 1, 2)") == "There's “,” where the formula needs a comparison such as >=."
  expect reason("tarts") == "No cell to the left of this one is called “tarts”."
  expect reason("ROUND(buns / 0)") == "The sheet can't divide by zero."
  expect reason("buns * 1.5") == "The sheet only has whole numbers."
  expect reason("buns × 2") == "A formula can't have “×” in it."
  expect reason("9".repeat(30)) == "That number is too large for the sheet."
  expect reason("(".repeat(5000)) == "That formula is too long."
}

test "no text makes the reader panic" (text: Text) { expect not reason(text).is_empty() }
