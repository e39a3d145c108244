// What the player has seen, and which typos could explain it. Nothing here knows which was planted.
import ./expression { Value }
import ./orders { Order }
import ./sheet { Change, Sheet }
import ./typos { Typo }

// What the locked copy showed in one cell.
pub data Reading { cell: Size, value: Value }

pub data Trial { order: Order, readings: List<Reading> }

pub fn Trial.reading(self, cell: Int) -> Reading? {
  @readings.first_where(reading => reading.cell == cell)
}

// Whether a sheet with this change would have shown just what was seen.
pub fn explains(plan: Sheet, change: Change, trial: Trial) -> Bool {
  claim result == every reading in trial.readings {
    plan.run_with(change, trial.order).get(reading.cell) == some(reading.value)
  }

  values = plan.run_with(change, trial.order)
  trial.readings.all(reading => values.get(reading.cell) == some(reading.value))
}

pub fn explains_all(plan: Sheet, change: Change, trials: [Trial]) -> Bool {
  claim result == every trial in trials { explains(plan, change, trial) }

  trials.all(trial => explains(plan, change, trial))
}

// Where one cell stands. `left` has those of its allowed typos that could still be the real one.
pub data Suspicion { left: List<Typo>, allowed_count: Size }

pub fn Suspicion.is_cleared(self) -> Bool { @left.is_empty() }

// The positions of the tokens in the cell's formula that could still have been mistyped.
pub fn Suspicion.doubted_tokens(self) -> List<Size> {
  Set.of(@left.map(typo => typo.position)).keys()
}

pub fn suspicion(plan: Sheet, allowed: [Typo], trials: [Trial], cell: Int) -> Suspicion {
  claim result.is_cleared() == every typo in allowed {
    typo.change.cell != cell or any trial in trials { not explains(plan, typo.change, trial) }
  }

  claim every typo in allowed {
    result.left.has(typo) == (typo.change.cell == cell and explains_all(plan, typo.change, trials))
  }

  own = allowed.filter(typo => typo.change.cell == cell)
  left = own.filter(typo => explains_all(plan, typo.change, trials))
  Suspicion { left, allowed_count: own.size }
}

// What one trial added to those before it.
pub data Findings { ruled_out: Int, cleared: List<Size> }

pub fn findings(plan: Sheet, allowed: [Typo], earlier: [Trial], trial: Trial) -> Findings {
  var found = Findings { ruled_out: 0, cleared: [] }
  latest: List<Trial> = [trial]
  for cell in plan.formula_cells() {
    before = suspicion(plan, allowed, earlier, cell)
    after = suspicion(plan, before.left, latest, cell)
    found.ruled_out += before.left.size - after.left.size
    if after.is_cleared() and not before.is_cleared() { found.cleared.push(cell) }
  }

  found
}

// The cells that didn't show what they should have.
pub fn Trial.wrong_cells(self, plan: Sheet) -> List<Size> {
  right = plan.run(@order)
  @readings.filter(reading => reading.value != right[reading.cell]).map(reading => reading.cell)
}
