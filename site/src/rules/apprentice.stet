// The apprentice's search for the best order. She sees only an Outlook, so she can't cheat.
//
// The hotel has 11,544 orders and 587 typos, and running each on each takes several seconds. But
// nearly every order leaves so many typos unnoticed that a quick count shows that it can't be best.
import random
import ./expression { Value }
import ./orders { Order }
import ./outlook { Outlook }
import ./sheet { Change }

part proofs/apprentice

// The smallest worst case wins, and then the smallest first input, the second, and so on.
pub spec fn is_best(ahead: Outlook, order: Order) -> Bool {
  ahead.sheet.is_legal(order) and ahead.worst_case(order) returns _ and every other: Order {
    if ahead.sheet.is_legal(other) and ahead.worst_case(other) returns worst {
      (ahead.worst_case(order), order) <= (worst, other)
    }
  }
}

// Whatever this order shows, it rules out a typo, unless no order's totals could.
pub spec fn is_helpful(ahead: Outlook, order: Order) -> Bool {
  if ahead.shows_totals() and ahead.worst_case(order) returns worst and worst >= ahead.left.size {
    every other: Order {
      if ahead.sheet.is_legal(other) { ahead.totals_agree(other) }
    }
  }
}

// Her order stays with what she knew, since the game may move on while she works.
pub type Advice { pub readonly outlook: Outlook, pub readonly order: Order }
  claim is_best(@outlook, @order) and is_helpful(@outlook, @order)

pub fn advise(ahead: Outlook) -> Advice {
  claim result.outlook == ahead

  Advice { outlook: ahead, order: best_order(ahead) }
}

fn best_order(ahead: Outlook) -> Order {
  claim is_best(ahead, result)
  claim is_helpful(ahead, result)

  legal = ahead.sheet.legal_orders()

  // The sample only saves time. It finds the quiet typos, and sets a good mark to beat.
  var rng = random.new(0)
  sample = rng.sample(legal, 40)
  sorted = quietest_first(ahead, sample)

  var best = (ahead.worst_case(legal[0]), legal[0])
  tried = sample + legal
  for at, order in tried {
    invariant ahead.sheet.is_legal(best.1)
      and ahead.worst_case(best.1) returns _
      and ahead.worst_case(best.1) == best.0
    invariant every done in tried[..at] {
      if ahead.worst_case(done) returns worst { best <= (worst, done) }
    }

    invariant if ahead.shows_totals() and best.0 >= ahead.left.size {
      every done in tried[..at] { ahead.totals_agree(done) }
    }

    if overlooks_more_than(ahead, sorted, order, best.0) { continue }
    proof outlook.telling_order_helps(ahead, order)
    best = min(best, (ahead.worst_case(order), order))
  }

  best.1
}

fn quietest_first(ahead: Outlook, sample: [Order]) -> List<Change> {
  claim is_permutation(result, ahead.left)

  ahead.left.sorted_by(
    change => sample.count(
      order => ahead.result_with(change, order) != ahead.only_visible(ahead.sheet.run(order))
    )
  )
}

// Whether this order would come out right with more than `limit` of the typos left.
fn overlooks_more_than(ahead: Outlook, sorted: [Change], order: Order, limit: Int) -> Bool {
  proved require is_permutation(sorted, ahead.left)
  claim if result and ahead.worst_case(order) returns worst { worst > limit }
  claim if result { ahead.left.size > limit }

  right = ahead.sheet.run(order)
  shown = ahead.only_visible(right)
  proof overlooked_are_left(ahead, sorted, order)
  prove every change in sorted {
    if is_known_dormant(change, right) { overlooks(ahead, order, change) }
  } by {
    sheet.dormant_changes_nothing(ahead.sheet, change, order, ahead.sheet.cells.size)
  }

  var count = 0
  for at, change in sorted {
    invariant count == sorted[..at].count(done => is_known_dormant(done, right))
    invariant count <= sorted[..at].count(done => overlooks(ahead, order, done))

    if change.is_dormant(right) { count += 1 }
    if count > limit { return true }
  }

  // The others each need a run of the whole sheet, so they come last.
  for at, change in sorted {
    invariant count
      <= sorted[..at].count(done => overlooks(ahead, order, done))
        + sorted[at..].count(later => is_known_dormant(later, right))

    if not change.is_dormant(right) and ahead.result_with(change, order) == shown { count += 1 }
    prove sorted[at + 1..].count(later => is_known_dormant(later, right))
      <= sorted[at + 1..].count(later => overlooks(ahead, order, later))
    prove count <= sorted.count(done => overlooks(ahead, order, done))
    if count > limit { return true }
  }

  false
}
