// What the player has seen, and which typos could explain it. Nothing here knows which was planted.
import ./expression { Value }
import ./orders { Order }
import ./sheet { Change, Sheet }
import ./typos { Typo }

// What the locked copy showed in one cell.
pub data Reading { cell: Size, value: Value }

pub data Trial { order: Order, readings: List<Reading> }

pub fn Trial.reading(self, cell: Int) -> Reading? {
  @readings.first_where(reading => reading.cell == cell)
}

// Whether a sheet with this change would have shown just what was seen.
pub fn explains(plan: Sheet, change: Change, trial: Trial) -> Bool {
  claim result == every reading in trial.readings {
    plan.run_with(change, trial.order).get(reading.cell) == some(reading.value)
  }

  values = plan.run_with(change, trial.order)
  trial.readings.all(reading => values.get(reading.cell) == some(reading.value))
}

pub fn explains_all(plan: Sheet, change: Change, trials: [Trial]) -> Bool {
  claim result == every trial in trials { explains(plan, change, trial) }

  trials.all(trial => explains(plan, change, trial))
}

// Where one cell stands. `left` has those of its allowed typos that could still be the real one.
pub data Suspicion { left: List<Typo>, allowed_count: Size }

pub fn Suspicion.is_cleared(self) -> Bool { @left.is_empty() }

// Whether a typo in this token of the cell's formula could still be the real one.
pub fn Suspicion.doubts(self, position: Int) -> Bool {
  @left.any(typo => typo.position == position)
}

pub fn suspicion(plan: Sheet, allowed: [Typo], trials: [Trial], cell: Int) -> Suspicion {
  claim result.is_cleared() == every typo in allowed {
    typo.change.cell != cell or any trial in trials { not explains(plan, typo.change, trial) }
  }

  claim every typo in allowed {
    result.left.has(typo) == (typo.change.cell == cell and explains_all(plan, typo.change, trials))
  }

  own = allowed.filter(typo => typo.change.cell == cell)
  left = own.filter(typo => explains_all(plan, typo.change, trials))
  Suspicion { left, allowed_count: own.size }
}
