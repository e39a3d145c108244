import ./bakery { shop }

const packing = 7

fn totals_seen(order: Order, sugar: Int, bill: Int) -> Trial {
  Trial { order, readings: [Reading { cell: 8, value: sugar }, Reading { cell: 9, value: bill }] }
}

fn left_in(cell: Int, trials: [Trial]) -> List<Text> {
  suspicion(shop, typos.allowed(shop), trials, cell).left.map(typo => typo.change.formula.text())
}

fn cleared(trials: [Trial]) -> List<Text> {
  allowed = typos.allowed(shop)
  shop.formula_cells()
    .filter(cell => suspicion(shop, allowed, trials, cell).is_cleared())
    .map(cell => shop.cells[cell].name)
}

test "with no results, no cell is cleared" { expect cleared([]) == [] }

test "a right result doesn't clear a cell whose minimum was never reached" {
  // Five boxes are past the minimum, so any minimum up to five would have given the same bill.
  trials = [totals_seen([18, 2], 4, 65)]
  expect left_in(packing, trials) == [0, 1, 2, 4, 5].map(least => "MAX(boxes, {least})")
}

test "a right result on each side of the minimum clears its cell" {
  expect left_in(packing, [totals_seen([18, 2], 4, 65), totals_seen([1, 0], 1, 5)]) == []
}

test "a wrong bill clears the cells that only feed the sugar" {
  // One cupcake should cost $5.
  found = cleared([totals_seen([1, 0], 1, 7)])
  expect found.has(each("batter", "icing", "sugar"))
  expect not found.has("packing") and not found.has("price")
}

test "a middle cell's reading counts too" {
  var trial = totals_seen([1, 0], 1, 7)
  expect left_in(packing, [trial]) == ["MAX(boxes, 5)"]
  trial.readings.push(Reading { cell: packing, value: 3 })
  expect left_in(packing, [trial]) == []
}

test "only the tokens that could still be wrong are doubted" {
  found = suspicion(shop, typos.allowed(shop), [totals_seen([1, 0], 1, 7)], packing)
  expect found.doubted_tokens() == [4]
}

test "a trial is credited only with what it added" {
  (first, second) = (totals_seen([18, 2], 4, 65), totals_seen([1, 0], 1, 5))
  in_packing = typos.allowed(shop).filter(typo => typo.change.cell == packing)
  expect findings(shop, in_packing, [first], second)
    == Findings { ruled_out: 5, cleared: [packing] }
  expect findings(shop, in_packing, [first, second], first)
    == Findings { ruled_out: 0, cleared: [] }
}
