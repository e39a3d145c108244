import test_tabs { css, open_tab }
import ../rules/bakery
import ../rules/casebook

test "a wire runs from the side of one cell to the side of the next" {
  // The boxes and the packing are both in the last of three rows.
  expect route(bakery.shop, Wire { from: 4, to: 7 }) == "M192 333 C200 333 200 333 208 333"
}

test "a wire that skips a column runs between its rows" {
  // This is from the batter to the sugar, under the icing.
  expect route(bakery.shop, Wire { from: 2, to: 8 })
    == "M192 66 C200 66 200 137 208 137 H292 C300 137 300 100 308 100"
}

test "there's a wire for each cell that a formula reads, and pointing at a cell lights its own"
    with test_tabs {
  tab = open_tab("/?case=1")
  expect tab.count(css(".wires path")) == 14
  tab.hover("Examine price")
  expect tab.count(css(".wires path.lit")) == 4
}

test "the keyboard lights a cell's wires too" with test_tabs {
  tab = open_tab("/?case=1")
  tab.focus("Examine price")
  expect tab.count(css(".wires path.lit")) == 4
  tab.focus("Give up")
  expect tab.count(css(".wires path.lit")) == 0
}

test "on every sheet, the focus and the pointer each light all of a cell's wires" with test_tabs {
  set_time_limit(120s)
  (number, is_pointing) = (each(1, 4, 7), each(true, false))
  plan = casebook.sheet_id(number).sheet()
  tab = open_tab("/?case={number}")
  for at, cell in plan.cells {
    control: Text = if cell.content is :input(_) { cell.name } else { "Examine {cell.name}" }
    if is_pointing { tab.hover(control) } else { tab.focus(control) }
    readers = plan.formula_cells().count(other => plan.sources(other).has(at))
    expect tab.count(css(".wires path.lit")) == plan.sources(at).size + readers
  }
}
