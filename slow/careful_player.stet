// A player for the tests, who goes by the results alone and never guesses, peeks or buys the slip.
import random
import ../site/src/rules/expression { Value }
import ../site/src/rules/game { Game }
import ../site/src/rules/orders { Order }
import ../site/src/rules/puzzle { Puzzle }
import ../site/src/rules/sheet { Change, Sheet }

// The order that leaves the fewest typos at worst.
fn best_order(plan: Sheet, left: [Change], candidates: [Order]) -> Order? {
  candidates.min_by(order => {
    var groups = Map<List<Value>, Int>()
    for change in left {
      groups.get_or_insert(plan.totals_with(change, order), 0) += 1
    }

    groups.values().max() else 0
  })
}

pub fn play(hidden: Puzzle, seed: Int) -> Game {
  var played = Game(Frozen.of(hidden)), rng = random.new(seed)
  plan = hidden.sheet
  legal = plan.legal_orders()
  while played.coins > 0 {
    left =
      plan.formula_cells().flat_map(cell => played.suspicion(cell).left).map(typo => typo.change)
    telling =
      legal.first_where(order => left.any(other => puzzle.tells_apart(plan, left[0], other, order)))
    if telling is some(order) {
      played.play(:try_order(best_order(plan, left, [order] + rng.sample(legal, 60)) else order))
    } else {
      played.play(:accuse(left[0].cell, left[0].formula.text()))
      break
    }
  }

  played
}
