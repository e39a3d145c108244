// A puzzle is a sheet with one typo planted in it. `plant` is the only way to make one.
import ./expression { Value }
import ./orders { Order }
import ./sheet { Change, Sheet }
import ./typos { Typo }

pub type Puzzle {
  pub readonly sheet: Sheet,
  pub readonly allowed: List<Typo>,
  // These two are the secrets, so no view can read them.
  internal readonly planted: Typo,
  // The order that a customer complained about.
  internal readonly complaint: Order,
}
  claim @allowed == typos.allowed(@sheet) and @allowed.has(@planted)
  // A known legal order exposes the typo.
  claim @sheet.is_legal(@complaint)
  claim @sheet.totals_with(@planted.change, @complaint) != @sheet.totals(@complaint)
  // No trial can make the locked copy show anything but whole numbers.
  claim every order: Order {
    if @sheet.is_legal(order) { are_whole(@sheet.run_with(@planted.change, order)) }
  }
  // Nobody has to guess between two cells, or pay for a peek, since some totals tell them apart.
  claim every rival in @allowed {
    rival.change.cell == @planted.change.cell or any order: Order {
      @sheet.is_legal(order) and tells_apart(@sheet, @planted.change, rival.change, order)
    }
  }
  // Working out these totals never panics, which the proofs about accusations need to know.
  claim @sheet.totals(@complaint) returns _
  claim every order: Order {
    if @sheet.is_legal(order) { @sheet.totals_with(@planted.change, order) returns _ }
  }

// Everything that a typo needs in order to be planted.
spec fn is_fair(plan: Sheet, typo: Typo) -> Bool {
  if not typos.allowed(plan).has(typo) { return false }

  is_exposed = any order: Order {
    plan.is_legal(order) and plan.totals_with(typo.change, order) != plan.totals(order)
  }

  stays_whole = every order: Order {
    if plan.is_legal(order) {
      every value in plan.run_with(typo.change, order) { value is not none }
    }
  }

  stands_out = every rival in typos.allowed(plan) {
    rival.change.cell == typo.change.cell or any order: Order {
      plan.is_legal(order)
        and plan.totals_with(typo.change, order) != plan.totals_with(rival.change, order)
    }
  }

  is_exposed and stays_whole and stands_out
}

// Gives none if the typo isn't allowed, or wouldn't make a fair puzzle.
internal fn plant(plan: Sheet, typo: Typo) -> Puzzle? {
  claim (result is not none) == is_fair(plan, typo)
  claim if result is some(puzzle) { puzzle.sheet == plan and puzzle.planted == typo }

  allowed = typos.allowed(plan)
  if not allowed.has(typo) { return none }
  legal = plan.legal_orders()
  if not legal.all(order => are_whole(plan.run_with(typo.change, order))) { return none }

  complaint = try legal.max_by(order => damage(plan, typo.change, order))
  if plan.totals_with(typo.change, complaint) == plan.totals(complaint) { return none }

  for rival in allowed {
    if rival.change.cell == typo.change.cell { continue }

    // Trying the complaint first spares most rivals a search.
    if tells_apart(plan, typo.change, rival.change, complaint) { continue }
    if not legal.any(order => tells_apart(plan, typo.change, rival.change, order)) { return none }
  }

  Puzzle { sheet: plan, allowed, planted: typo, complaint }
}

pub fn tells_apart(plan: Sheet, one: Change, other: Change, order: [Int]) -> Bool {
  plan.totals_with(one, order) != plan.totals_with(other, order)
}

fn are_whole(values: [Value]) -> Bool { values.all(value => value is not none) }

// How far out the totals are. The order that's furthest out makes the best complaint.
fn damage(plan: Sheet, change: Change, order: [Int]) -> Int {
  claim plan.totals(order) returns _ and plan.totals_with(change, order) returns _
  claim result >= 0 and (result == 0) == (plan.totals_with(change, order) == plan.totals(order))

  right = plan.totals(order)
  var total = 0
  for at, value in plan.totals_with(change, order) {
    if value is some(got) and right[at] is some(wanted) {
      total += (got - wanted).abs()
    } else if value != right[at] {
      total += 1
    }
  }

  total
}

// What the customer noticed: the first total that came out wrong.
pub data Symptom { cell: Size, got: Value, wanted: Value }

pub fn Puzzle.symptom(self) -> Symptom {
  claim result.cell < @sheet.cells.size and @sheet.is_total(result.cell)
  claim result.got == @sheet.run_with(@planted.change, @complaint)[result.cell]
  claim result.wanted == @sheet.run(@complaint)[result.cell] and result.wanted != result.got

  (got, wanted) = (@sheet.run_with(@planted.change, @complaint), @sheet.run(@complaint))
  cell = @sheet.total_cells().first_where(total => got[total] != wanted[total])
    else panic("the complaint has no wrong total")
  Symptom { cell, got: got[cell], wanted: wanted[cell] }
}
