test "the shop's sheet matches sums done by hand" {
  expect shop.run([13, 3]) == [13, 3, 710, 71, 6, 1200, 7, 6, 8, 70]
  expect shop.run([1, 0]) == [1, 0, 20, 2, 1, 100, 0, 3, 1, 5]
}

test "the party's sheet matches sums done by hand" {
  expect party.run([35, 3, 18]) == [35, 3, 18, 53, 105, 13, 5, 211, 30, 2550, 32, 30, 11, 209]
  expect party.totals([4, 1, 2]) == [3, 70]
}

test "the hotel's sheet matches sums done by hand" {
  expect hotel.run([33, 5, 1, 2])
    == [33, 5, 1, 2, 5, 2, 169, 13, 600, 215, 34, 21, 1500, 4, 182, 9, 6, 223]
  expect hotel.totals([2, 1, 0, 0]) == [2, 55]
}

test "a sheet with no typo gives whole numbers for every legal order" {
  plan = each(SheetId.all).sheet()
  expect plan.legal_orders().all(order => plan.run(order).all(value => value is not none))
}

test "a change reaches the cells that read it, and no others" {
  change = shop.read_change(3, "cupcakes * 2 + cakes * 5")
  expect shop.run_with(change, [13, 3]) == [13, 3, 710, 41, 6, 1200, 0, 6, 8, 47]
  expect shop.totals_with(change, [13, 3]) == [8, 47]
}

test "a formula can't read its own column, or one to its right" {
  expect shop.read_change(3, each("price", "batter", "bill")) fails _
}

test "the middle cells are those between the order and the totals" {
  expect List.filled_by(13, i => i - 1).filter(cell => shop.is_middle(cell)) == [2, 3, 4, 5, 6, 7]
  expect shop.total_cells() == [8, 9]
}

// The game's claims say what's shown in terms of is_total and is_middle.
test "on every sheet the totals are sugar and bill, and each other formula is a middle cell" {
  plan = each(SheetId.all).sheet()
  for at, cell in plan.cells {
    is_total = cell.name == "sugar" or cell.name == "bill"
    expect plan.is_total(at) == is_total
    expect plan.is_middle(at) == (cell.content is :formula(_) and not is_total)
  }
}

// These models follow the cells' descriptions, and share no code with the formulas.
fn up(amount: Int, divisor: Int) -> Int { (amount + divisor - 1) / divisor }

fn plain_shop(cupcakes: Int, cakes: Int) -> (Int, Int) {
  icing = if cakes < 3 { 100 } else { 400 * cakes }
  price = 2 * cupcakes + 15 * cakes
  discount = if price < 60 { 0 } else { price / 10 }
  (up(20 * cupcakes + 150 * cakes + icing, 250), price - discount + max(3, up(cupcakes, 6) + cakes))
}

fn plain_party(guests: Int, tiers: Int, miles: Int) -> (Int, Int) {
  tarts = guests + up(guests, 2)
  food = 2 * tarts + max(50, 35 * tiers)
  discount = if food < 200 { 0 } else { (15 * food + 50) / 100 }
  delivery = if food <= 250 { (3 * (miles - 5)).clamp(8, 30) } else { 0 }
  (up(240 * up(tarts, 12) + 450 * tiers, 250), food - discount + delivery)
}

fn plain_hotel(eclairs: Int, pies: Int, notice: Int, years: Int) -> (Int, Int) {
  price = 3 * eclairs + 14 * pies
  rush = if notice >= 2 { 0 } else { max(10, (price + 2) / 5) }
  discount = if price <= 120 { 0 } else { price * [5, 9, 13, 15][years] / 100 }
  hours = max(2, up(25 * up(eclairs, 8) + 45 * up(pies, 4), 60))
  van = if price - discount < 150 { 9 } else { 0 }
  (up(150 * min(4, up(eclairs, 8)) + 180 * pies, 250), price + rush - discount + 8 * hours + van)
}

test "each sheet's totals match a plain model, for every legal order" {
  sheet_id = each(SheetId.all)
  plan = sheet_id.sheet()
  for order in plan.legal_orders() {
    (sugar, bill) = match sheet_id {
      :shop => plain_shop(order[0], order[1])
      :party => plain_party(order[0], order[1], order[2])
      :hotel => plain_hotel(order[0], order[1], order[2], order[3])
    }

    expect plan.totals(order) == [sugar, bill]
  }
}
