// What the player is shown of a game. Any new question here belongs in `gives_nothing_away` too.
part of game

pub fn Game.is_visible(self, cell: Int) -> Bool { @puzzle.sheet.is_total(cell) or cell == @peeked }

// What the locked copy holds in this cell, whether or not the player may see it.
spec fn Game.true_reading(self, order: Order, cell: Size) -> Reading {
  Reading { cell, value: @puzzle.sheet.run_with(@puzzle.planted.change, order)[cell] }
}

// All that the player has seen of the locked copy.
pub fn Game.trials(self) -> List<Trial> {
  claim result.map(trial => trial.order) == @orders
  claim every trial in result {
    every reading in trial.readings {
      @puzzle.sheet.is_total(reading.cell) or reading.cell == @peeked
    }
  }

  claim every trial in result {
    evidence.explains(@puzzle.sheet, @puzzle.planted.change, trial)
  }

  // Every total is there, and so is the peeked cell, even in a trial from before the peek.
  claim every trial in result {
    every cell in 0..@puzzle.sheet.cells.size {
      if @puzzle.sheet.is_total(cell) or cell == @peeked {
        trial.reading(cell) == @true_reading(trial.order, cell)
      }
    }
  }

  @orders.map(order => @observe(order))
}

fn Game.observe(self, order: Order) -> Trial {
  claim result.order == order
  claim every reading in result.readings { @is_visible(reading.cell) }
  claim evidence.explains(@puzzle.sheet, @puzzle.planted.change, result)
  claim every cell in 0..@puzzle.sheet.cells.size {
    if @is_visible(cell) { result.reading(cell) == @true_reading(order, cell) }
  }

  values = @puzzle.sheet.run_with(@puzzle.planted.change, order)
  var readings = List<Reading>()
  for cell, value in values {
    if @is_visible(cell) { readings.push(Reading { cell, value }) }
  }

  Trial { order, readings }
}

// What the locked copy showed in this cell for this order, if the player has seen that. Once the
// game is over, they may see anything.
pub fn Game.reading(self, order: Order, cell: Size) -> Reading? {
  spec is_paid_for = @orders.has(order) and (@puzzle.sheet.is_total(cell) or cell == @peeked)
  claim (result is not none) == (@outcome != :open or is_paid_for)
  claim if result is some(shown) { shown == @true_reading(order, cell) }

  if @is_over() {
    return Reading { cell, value: @puzzle.sheet.run_with(@puzzle.planted.change, order)[cell] }
  }

  if @orders.has(order) { @observe(order).reading(cell) } else { none }
}

// The typo, once the game is over.
pub fn Game.answer(self) -> read Typo? {
  claim if @outcome == :open { result is none } else { result == @puzzle.planted }

  if @is_over() { @puzzle.planted } else { none }
}

// How many of the sheet's legal orders give a wrong total, and the order on the lost slip.
pub data Hindsight { exposing: Int, legal: Int, slip: Order }

// Gives none until the game is over.
pub fn Game.hindsight(self) -> Hindsight? {
  claim (result is none) == (@outcome == :open)
  claim if result is some(told) {
    told.slip == @puzzle.complaint and 1 <= told.exposing <= told.legal
  }

  (plan, typo) = (@puzzle.sheet, try @answer())
  legal = plan.legal_orders()
  exposing = legal.count(order => plan.totals_with(typo.change, order) != plan.totals(order))
  Hindsight { exposing, legal: legal.size, slip: @puzzle.complaint }
}

// Whether this change could explain every result: the trials, the peek and the baker's verdicts.
spec fn Game.could_be(self, change: Change) -> Bool {
  evidence.explains_all(@puzzle.sheet, change, @trials()) and every miss in @misses {
    miss.verdict != :wrong_cell or miss.guess.cell != change.cell
  }
}

// Every tag, mark and count of suspects on the page comes from this.
pub fn Game.suspicion(self, cell: Int) -> Suspicion {
  claim result.is_cleared() == every typo in typos.allowed(@puzzle.sheet) {
    typo.change.cell != cell or not @could_be(typo.change)
  }

  claim every typo in typos.allowed(@puzzle.sheet) {
    result.left.has(typo) == (typo.change.cell == cell and @could_be(typo.change))
  }

  // The player is never told that the faulty cell is innocent.
  claim if cell == @puzzle.planted.change.cell { not result.is_cleared() }

  found = evidence.suspicion(@puzzle.sheet, @puzzle.allowed, @trials(), cell)
  if @is_called_innocent(cell) { Suspicion { ..found, left: [] } } else { found }
}

// Whether the baker has said that the typo is in another cell.
pub fn Game.is_called_innocent(self, cell: Int) -> Bool { @misses.any(miss => miss.clears(cell)) }

// Forecasts and the apprentice's orders are worked out from this alone.
pub fn Game.outlook(self) -> Outlook {
  claim result.sheet == @puzzle.sheet
  claim identical(
    result.left,
    @puzzle.allowed.filter(typo => @could_be(typo.change)).map(typo => typo.change),
  )
  claim result.left.has(@puzzle.planted.change)
  claim @trials() returns _ and every typo in @puzzle.allowed {
    evidence.explains_all(@puzzle.sheet, typo.change, @trials()) returns _
  }

  claim every cell: Size { result.visible.has(cell) == @is_visible(cell) }

  (plan, trials) = (@puzzle.sheet, @trials())
  left = @puzzle.allowed.filter(
    typo => evidence.explains_all(plan, typo.change, trials)
      and not @is_called_innocent(typo.change.cell)
  )

  Outlook {
    sheet: plan,
    left: left.map(typo => typo.change),
    visible: plan.positions().filter(cell => @is_visible(cell)),
  }
}

// What this trial added to the trials and verdicts that came before it.
pub fn Game.findings(self, index: Size) -> Findings {
  require index < @orders.size

  earlier = @misses.filter(miss => miss.trials_before <= index)
  open = @puzzle.allowed.filter(typo => not earlier.any(miss => miss.clears(typo.change.cell)))
  trials = @trials()
  evidence.findings(@puzzle.sheet, open, trials[..index], trials[index])
}
