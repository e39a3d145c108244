test "every story has the typo that it names" {
  number = each(1..=9)
  told = story(number) else panic("no story")
  hidden = open(number)
  expect hidden.planted.change.formula.text() == told.typo
  expect hidden.sheet.cells[hidden.planted.change.cell].name == told.cell
}

test "a drawn case is the same each time, and its complaint exposes its typo" {
  number = each(10, 11, 12, last_case)
  hidden = open(number)
  expect open(number) == hidden
  expect hidden.sheet.totals_with(hidden.planted.change, hidden.complaint)
    != hidden.sheet.totals(hidden.complaint)
}

test "drawn cases use every cell of the shop's sheet" {
  cells = Set.of(List.filled_by(60, roll => open(drawn_case(:shop, roll)).planted.change.cell))
  expect cells.size == bakery.shop.formula_cells().size
}
