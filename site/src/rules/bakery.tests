test "the shop's sheet matches sums done by hand" {
  expect shop.run([13, 3]) == [13, 3, 710, 71, 6, 1200, 7, 6, 8, 70]
  expect shop.run([1, 0]) == [1, 0, 20, 2, 1, 100, 0, 3, 1, 5]
}

test "the party's sheet matches sums done by hand" {
  expect party.run([35, 3, 18]) == [35, 3, 18, 53, 105, 13, 5, 211, 30, 2550, 32, 30, 11, 209]
  expect party.totals([4, 1, 2]) == [3, 70]
}

test "the hotel's sheet matches sums done by hand" {
  expect hotel.run([33, 5, 1, 2])
    == [33, 5, 1, 2, 5, 2, 169, 13, 600, 215, 34, 21, 1500, 4, 182, 9, 6, 223]
  expect hotel.totals([2, 1, 0, 0]) == [2, 55]
}

test "a sheet with no typo gives whole numbers for every legal order" {
  plan = each(Counter.shop, Counter.party, Counter.hotel).sheet()
  expect plan.legal_orders().all(order => plan.run(order).all(value => value is not none))
}

test "a change reaches the cells that read it, and no others" {
  change = shop.read_change(3, "cupcakes * 2 + cakes * 5")
  expect shop.run_with(change, [13, 3]) == [13, 3, 710, 41, 6, 1200, 0, 6, 8, 47]
  expect shop.totals_with(change, [13, 3]) == [8, 47]
}

test "a formula can't read its own column, or one to its right" {
  expect shop.read_change(3, each("price", "batter", "bill")) fails _
}

test "the middle cells are those between the order and the totals" {
  expect List.filled_by(13, i => i - 1).filter(cell => shop.is_middle(cell)) == [2, 3, 4, 5, 6, 7]
  expect shop.total_cells() == [8, 9]
}
