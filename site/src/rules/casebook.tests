import ./expression { Value }
import ./game { Game }
import ./orders { Order }
import ./sheet { Change }

test "every story has the typo that it names" {
  number = each(1..=9)
  told = story(number) else panic("no story")
  hidden = open(number)
  expect hidden.planted.change.formula.text() == told.typo
  expect hidden.sheet.cells[hidden.planted.change.cell].name == told.cell
}

test "a drawn case is the same each time, and its complaint exposes its typo" {
  number = each(10, 11, 12, last_case)
  hidden = open(number)
  expect open(number) == hidden
  expect hidden.sheet.totals_with(hidden.planted.change, hidden.complaint)
    != hidden.sheet.totals(hidden.complaint)
}

// Shared links and saved games name a case only by its number.
test "the drawn cases haven't changed" {
  found = [10, 11, 12].map(number => open(number).planted.change.formula.text())
  expect found == [
    "IF(food > 150, 0, MAX(fuel, 8))",
    "MIN(batches * 250, 600)",
    "IF(cakes >= 3, cakes * 400, 120)",
  ]
}

test "any drawn case gets a typo of its own" (number: CaseNumber) {
  set_time_limit(120s)
  if number > stories.size { expect draw(counter(number).sheet(), number) == open(number) }
}

test "drawn cases use every cell of the shop's sheet" {
  cells = Set.of(List.filled_by(60, roll => open(drawn_case(:shop, roll)).planted.change.cell))
  expect cells.size == bakery.shop.formula_cells().size
}

// Plays from what's on the screen alone. It tries the order that leaves the fewest typos at worst.
fn best_order(plan: Sheet, left: [Change], candidates: [Order]) -> Order? {
  candidates.min_by(order => {
    var groups = Map<List<Value>, Int>()
    for change in left {
      groups.get_or_insert(plan.totals_with(change, order), 0) += 1
    }

    groups.values().max() else 0
  })
}

fn play_carefully(number: CaseNumber) -> Game {
  var played = Game(Frozen.of(open(number))), rng = random.new(number)
  plan = counter(number).sheet()
  legal = plan.legal_orders()
  while played.coins > 0 {
    left =
      plan.formula_cells().flat_map(cell => played.suspicion(cell).left).map(typo => typo.change)
    telling =
      legal.first_where(order => left.any(other => puzzle.tells_apart(plan, left[0], other, order)))
    if telling is some(order) {
      played.play(:try_order(best_order(plan, left, [order] + rng.sample(legal, 60)) else order))
    } else {
      played.play(:accuse(left[0].cell, left[0].formula.text()))
      break
    }
  }

  played
}

test "a careful player solves every story without guessing, peeking or the slip" {
  set_time_limit(120s)
  played = play_carefully(each(1..=9))
  expect played.outcome == :solved and played.misses.is_empty()
}

test "a careful player solves drawn cases on each sheet in the same way" {
  set_time_limit(120s)
  played = play_carefully(drawn_case(each(Counter.all), each(0..5)))
  expect played.outcome == :solved and played.misses.is_empty()
}
