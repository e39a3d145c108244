// The apprentice's search for the best order. She sees only an Outlook, so she can't cheat.
//
// The hotel has 11,544 orders and 587 typos, and running each on each takes several seconds. But
// nearly every order leaves so many typos unnoticed that a quick count shows that it can't be best.
import random
import ./orders { Order }
import ./outlook { Outlook }
import ./sheet { Change }

// The smallest worst case wins, and then the smallest first input, the second, and so on.
pub spec fn is_best(ahead: Outlook, order: Order) -> Bool {
  ahead.sheet.is_legal(order) and every other: Order {
    if ahead.sheet.is_legal(other) {
      (ahead.worst_case(order), order) <= (ahead.worst_case(other), other)
    }
  }
}

// Her order stays with what she knew, since the game may move on while she works.
pub type Advice { pub readonly outlook: Outlook, pub readonly order: Order }
  claim is_best(@outlook, @order)

pub fn advise(ahead: Outlook) -> Advice {
  claim result.outlook == ahead

  Advice { outlook: ahead, order: best_order(ahead) }
}

fn best_order(ahead: Outlook) -> Order {
  claim is_best(ahead, result)

  legal = ahead.sheet.legal_orders()

  // The sample only saves time. It finds the quiet typos, and sets a good mark to beat.
  var rng = random.new(0)
  sample = rng.sample(legal, 40)
  sorted = Outlook { ..ahead, left: quietest_first(ahead, sample) }

  var best = (ahead.worst_case(legal[0]), legal[0])
  for order in sample + legal {
    if overlooks_more_than(sorted, order, best.0) { continue }
    best = min(best, (ahead.worst_case(order), order))
  }

  best.1
}

fn quietest_first(ahead: Outlook, sample: [Order]) -> List<Change> {
  claim is_permutation(result, ahead.left)

  ahead.left.sorted_by(
    change => sample.count(
      order => ahead.result_with(change, order) != ahead.only_visible(ahead.sheet.run(order))
    )
  )
}

// Whether this order would come out right with more than `limit` of the typos left.
fn overlooks_more_than(ahead: Outlook, order: Order, limit: Int) -> Bool {
  claim if result {
    ahead.group_size(order, ahead.only_visible(ahead.sheet.run(order))) > limit
  }

  right = ahead.sheet.run(order)
  var count = 0
  for change in ahead.left {
    if change.is_dormant(right) { count += 1 }
    if count > limit { return true }
  }

  // The others each need a run of the whole sheet, so they come last.
  shown = ahead.only_visible(right)
  for change in ahead.left {
    if not change.is_dormant(right) and ahead.result_with(change, order) == shown { count += 1 }
    if count > limit { return true }
  }

  false
}
