import ./bakery { SheetId, hotel, shop }
import ./sheet { Sheet }
import ./typos

// Her rule, with no shortcut: the smallest of every order's largest group.
fn plain_best_order(plan: Sheet, left: [Change], peeked: Size?) -> Order? {
  ranked = plan.legal_orders().map(order => {
    groups = left.group_by(
      change => (
        plan.totals_with(change, order),
        peeked.map(cell => plan.run_with(change, order)[cell]),
      )
    )
    (groups.values().map(group => group.size).max() else 0, order)
  })

  ranked.sorted().first().map(((_, order)) => order)
}

fn expect_plain_choice(plan: Sheet, left: List<Change>, peeked: Size?) {
  visible = plan.positions().filter(cell => plan.is_total(cell) or cell == peeked)
  expect best_order(Outlook { sheet: plan, left, visible }) == plain_best_order(plan, left, peeked)
}

fn every_typo(plan: Sheet) -> List<Change> { typos.allowed(plan).map(typo => typo.change) }

test "she agrees with a plain search, whichever typos are left and whichever cell is peeked" (
  seed: u16,
  count: u8,
  pick: u8?,
) {
  set_time_limit(120s)
  var rng = random.new(seed)
  left = rng.sample(every_typo(shop), Int(count) + 1)
  expect_plain_choice(shop, left, pick.map(number => Size(2 + number % 6)))
}

test "she agrees with a plain search on the larger sheets" {
  set_time_limit(120s)
  plan = each(SheetId.party, SheetId.hotel).sheet()
  var rng = random.new(1)
  left = rng.sample(every_typo(plan), each(3, 24))
  expect_plain_choice(plan, left, plan.find(each("discount", "no peek")))
}

// This also shows that no allowed typo makes any legal order panic, which the proofs suppose.
test "she agrees with a plain search when every typo is left" {
  set_time_limit(300s)
  plan = each(SheetId.all).sheet()
  expect_plain_choice(plan, every_typo(plan), none)
}

test "with every typo left, her order on the hotel's sheet is 9 éclairs and 11 pies" {
  set_time_limit(120s)
  ahead = Outlook { sheet: hotel, left: every_typo(hotel), visible: hotel.total_cells() }
  expect best_order(ahead) == [9, 11, 1, 3]
}
