// Which moves can be made, and why the others can't.
part of game

pub type Refusal =
  | over
  | too_dear
  | illegal_order
  | already_tried
  // A trial has already come out just as the complaint did.
  | already_reproduced
  | already_peeked
  | not_a_middle_cell
  | not_a_formula_cell
  | unreadable(reason: Text)
  // The baker has said that the typo is in another cell.
  | called_innocent
  | cleared
  | unchanged
  | contradicted
  // This very formula has been fined in this cell.
  | already_accused
  | no_trials_needed

// This writes out the README's prices, so that a mistake in a constant can't change them too.
spec fn Game.may_play(self, move: Move) -> Bool {
  plan = @puzzle.sheet
  match move {
    :try_order(order) => @coins >= 1 and plan.is_legal(order) and not @orders.has(order)
    :peek(cell) => @coins >= 2 and plan.is_middle(cell) and @peeked is none
    :find_slip => @coins >= 6 and not @has_reproduced_complaint()
    :accuse(cell, text) => @may_accuse(cell, text)
    :give_up => true
    :ask_apprentice(order) => @coins >= 3 and plan.is_legal(order) and not @orders.has(order)
  }
}

spec fn Game.may_accuse(self, cell: Size, text: Str) -> Bool {
  @puzzle.sheet.cells.get(cell)?.formula() is some(own)
    and not @suspicion(cell).is_cleared()
    and @puzzle.sheet.read_change(cell, text) returns guess
    and guess.formula.expression != own.expression
    and evidence.explains_all(@puzzle.sheet, guess, @trials())
    and every miss in @misses {
      miss.guess != guess and (miss.guess.cell != cell or miss.verdict != :wrong_cell)
    }
}

// Says why this move can't be made, or gives none if it can. Asking costs nothing.
pub fn Game.refusal(self, move: Move) -> Refusal? {
  claim if @outcome == :open and @is_winning(move) { result is none }
  claim (result is none) == (@outcome == :open and @may_play(move))

  // Nobody pays for the slip when its order is already in the notebook.
  claim if move == :find_slip and @orders.has(@puzzle.complaint) { result is not none }

  if @is_over() { return :over }

  problem: Refusal? = match move {
    :try_order(order) | :ask_apprentice(order) => @order_refusal(order)
    :find_slip if @has_reproduced_complaint() => :already_reproduced
    :peek(_) if @peeked is not none => :already_peeked
    :peek(cell) if not @puzzle.sheet.is_middle(cell) => :not_a_middle_cell
    :accuse(cell, text) => @accusation_refusal(cell, text)
    :peek(_) | :find_slip | :give_up => none
  }

  if problem is none and price(move) > @coins { :too_dear } else { problem }
}

// Says why the apprentice can't be asked, or gives none if she can.
pub fn Game.apprentice_refusal(self) -> Refusal? {
  spec would_all_solve = every typo in @puzzle.allowed {
    if @could_be(typo.change) { is_right(@puzzle.value, typo.change) }
  }

  claim if @can_work_out_totals() {
    (result == :no_trials_needed) == (@outcome == :open and would_all_solve)
  }

  claim (result is none) == (@outcome == :open and not @outlook().is_settled() and @coins >= 3)

  if @is_over() { return :over }
  ahead = @outlook()
  proof settled_typos_solve(self, ahead)
  if ahead.is_settled() { return :no_trials_needed }
  if @coins < apprentice_price { :too_dear } else { none }
}

// No allowed typo makes working out a legal order's totals panic. That's only tested.
spec fn Game.can_work_out_totals(self) -> Bool {
  every typo in @puzzle.allowed {
    every order: Order {
      if @puzzle.sheet.is_legal(order) { @puzzle.sheet.totals_with(typo.change, order) returns _ }
    }
  }
}

fn Game.order_refusal(self, order: Order) -> Refusal? {
  if not @puzzle.sheet.is_legal(order) { return :illegal_order }
  if @orders.has(order) { :already_tried } else { none }
}

// This goes by the complaint's figures. Going by its order would tell the player, for free, whether
// they had hit on it.
fn Game.has_reproduced_complaint(self) -> Bool {
  spec symptom = @puzzle.symptom()
  claim result == any order in @orders {
    @true_reading(order, symptom.cell).value == symptom.got
      and @puzzle.sheet.run(order)[symptom.cell] == symptom.wanted
  }

  claim if @orders.has(@puzzle.complaint) { result }

  shows_symptom(@puzzle.sheet, @trials(), @puzzle.symptom())
}

fn shows_symptom(plan: Sheet, trials: [Trial], symptom: Symptom) -> Bool {
  trials.any(
    trial => trial.reading(symptom.cell) == Reading { cell: symptom.cell, value: symptom.got }
      and plan.run(trial.order)[symptom.cell] == symptom.wanted
  )
}

// An accusation that a result or an earlier verdict rules out is turned away without a fine.
fn Game.accusation_refusal(self, cell: Size, text: Str) -> Refusal? {
  claim if @is_winning(:accuse(cell, text)) { result is none }
  claim (result is none) == @may_accuse(cell, text)

  own = @puzzle.sheet.cells.get(cell)?.formula() else return :not_a_formula_cell
  if @is_called_innocent(cell) { return :called_innocent }
  if @suspicion(cell).is_cleared() { return :cleared }
  guess = @puzzle.sheet.read_change(cell, text) catch problem { return :unreadable(problem.reason) }
  if guess.formula.expression == own.expression {
    // This can't be the typo, since it gets the complaint's order right.
    proof sheet.respelling_changes_nothing(@puzzle.sheet, guess, @puzzle.complaint)
    return :unchanged
  }

  if not evidence.explains_all(@puzzle.sheet, guess, @trials()) { return :contradicted }

  // A repeat is caught above, by its verdict or the order that disproved it. This is a safety net.
  if @misses.any(miss => miss.guess == guess) { :already_accused } else { none }
}
