// One attempt at a puzzle: the moves that a player can make, what they cost, and what they reveal.
import json { Json }
import ./evidence { Findings, Reading, Suspicion, Trial }
import ./orders { Order }
import ./outlook { Outlook }
import ./puzzle { Puzzle, Symptom }
import ./sheet { Change, Sheet }
import ./typos { Typo }
import ./verdict { Verdict, is_right }

part proofs/game

pub const fee = 20
pub const trial_price = 1
pub const peek_price = 2
pub const apprentice_price = 3

// These two each hand over a telling order, so either costs the third star.
pub const slip_price = 6
pub const miss_price = 7

pub type Move =
  | try_order(Order)
  | peek(cell: Size)
  // Pays to learn the order that the customer complained about, and runs it.
  | find_slip
  | accuse(cell: Size, text: Text)
  | give_up
  // Runs the order that the apprentice chose. It's saved, so that a replay needn't search again.
  | ask_apprentice(Order)

pub Move is Json

pub type Refusal =
  | over
  | too_dear
  | illegal_order
  | already_tried
  // A trial has already come out just as the complaint did.
  | already_reproduced
  | already_peeked
  | not_a_middle_cell
  | not_a_formula_cell
  | unreadable(reason: Text)
  | cleared
  | unchanged
  | contradicted
  | already_accused
  | no_trials_needed

pub type Outcome = open | solved | gave_up | out_of_coins

// An accusation that was wrong, and how many trials had been run by then.
pub data Miss { guess: Change, verdict: Verdict, trials_before: Size }

// A verdict of the wrong cell holds for any formula in that cell.
fn Miss.clears(self, cell: Int) -> Bool { @verdict == :wrong_cell and @guess.cell == cell }

pub type Game {
  pub readonly puzzle: Frozen<Puzzle>,
  pub readonly coins: Int = fee,
  pub readonly orders: List<Order> = [],
  // Those of the orders that the apprentice chose.
  pub readonly apprentice_orders: List<Order> = [],
  pub readonly peeked: Size? = none,
  pub readonly misses: List<Miss> = [],
  pub readonly outcome: Outcome = :open,
}
  claim 0 <= @coins <= fee
  claim every order in @orders { @puzzle.sheet.is_legal(order) }
  claim if @peeked is some(cell) { @puzzle.sheet.is_middle(cell) }
  // A wrong accusation always costs the third star.
  claim @coins <= max(20 - 7 * @misses.size, 0)
  // Nobody is ever fined for a right answer.
  claim every miss in @misses { not is_right(@puzzle.value, miss.guess) }
  // When the baker says that the typo is in another cell, it is.
  claim every miss in @misses {
    if miss.verdict == :wrong_cell { miss.guess.cell != @puzzle.planted.change.cell }
  }
  // Nobody is fined for a cell after being told that.
  claim every later in 0..@misses.size {
    every earlier in 0..later {
      if @misses[earlier].verdict == :wrong_cell {
        @misses[later].guess.cell != @misses[earlier].guess.cell
      }
    }
  }

pub fn Game.new(hidden: Frozen<Puzzle>) -> Game {
  claim result.puzzle == hidden and result.coins == 20 and result.outcome == :open
  claim result.orders.is_empty() and result.misses.is_empty() and result.peeked is none

  Game { puzzle: hidden }
}

pub fn Game.is_over(self) -> Bool { @outcome != :open }

pub fn Game.is_visible(self, cell: Int) -> Bool { @puzzle.sheet.is_total(cell) or cell == @peeked }

// What the locked copy holds in this cell, whether or not the player may see it.
spec fn Game.true_reading(self, order: Order, cell: Size) -> Reading {
  Reading { cell, value: @puzzle.sheet.run_with(@puzzle.planted.change, order)[cell] }
}

// All that the player has seen of the locked copy.
pub fn Game.trials(self) -> List<Trial> {
  claim result.map(trial => trial.order) == @orders
  claim every trial in result {
    every reading in trial.readings {
      @puzzle.sheet.is_total(reading.cell) or reading.cell == @peeked
    }
  }

  claim every trial in result {
    evidence.explains(@puzzle.sheet, @puzzle.planted.change, trial)
  }

  // Every total is there, and so is the peeked cell, even in a trial from before the peek.
  claim every trial in result {
    every cell in 0..@puzzle.sheet.cells.size {
      if @puzzle.sheet.is_total(cell) or cell == @peeked {
        trial.reading(cell) == @true_reading(trial.order, cell)
      }
    }
  }

  @orders.map(order => @observe(order))
}

fn Game.observe(self, order: Order) -> Trial {
  claim result.order == order
  claim every reading in result.readings { @is_visible(reading.cell) }
  claim evidence.explains(@puzzle.sheet, @puzzle.planted.change, result)
  claim every cell in 0..@puzzle.sheet.cells.size {
    if @is_visible(cell) { result.reading(cell) == @true_reading(order, cell) }
  }

  values = @puzzle.sheet.run_with(@puzzle.planted.change, order)
  var readings = List<Reading>()
  for cell, value in values {
    if @is_visible(cell) { readings.push(Reading { cell, value }) }
  }

  Trial { order, readings }
}

// What the locked copy showed in this cell for this order, if the player has seen that. Once the
// game is over, they may see anything.
pub fn Game.reading(self, order: Order, cell: Size) -> Reading? {
  spec is_paid_for = @orders.has(order) and (@puzzle.sheet.is_total(cell) or cell == @peeked)
  claim (result is not none) == (@outcome != :open or is_paid_for)
  claim if result is some(shown) { shown == @true_reading(order, cell) }

  if @is_over() {
    return Reading { cell, value: @puzzle.sheet.run_with(@puzzle.planted.change, order)[cell] }
  }

  if @orders.has(order) { @observe(order).reading(cell) } else { none }
}

// The typo, once the game is over.
pub fn Game.answer(self) -> read Typo? {
  claim if @outcome == :open { result is none } else { result == @puzzle.planted }

  if @is_over() { @puzzle.planted } else { none }
}

// How many of the sheet's legal orders give a wrong total, and the order on the lost slip.
pub data Hindsight { exposing: Int, legal: Int, slip: Order }

// Gives none until the game is over.
pub fn Game.hindsight(self) -> Hindsight? {
  claim (result is none) == (@outcome == :open)
  claim if result is some(told) {
    told.slip == @puzzle.complaint and 1 <= told.exposing <= told.legal
  }

  (plan, typo) = (@puzzle.sheet, try @answer())
  legal = plan.legal_orders()
  exposing = legal.count(order => plan.totals_with(typo.change, order) != plan.totals(order))
  Hindsight { exposing, legal: legal.size, slip: @puzzle.complaint }
}

// Whether this change could explain every result: the trials, the peek and the baker's verdicts.
spec fn Game.could_be(self, change: Change) -> Bool {
  evidence.explains_all(@puzzle.sheet, change, @trials()) and every miss in @misses {
    miss.verdict != :wrong_cell or miss.guess.cell != change.cell
  }
}

// Every tag, mark and count of suspects on the page comes from this.
pub fn Game.suspicion(self, cell: Int) -> Suspicion {
  claim result.is_cleared() == every typo in typos.allowed(@puzzle.sheet) {
    typo.change.cell != cell or not @could_be(typo.change)
  }

  claim every typo in typos.allowed(@puzzle.sheet) {
    result.left.has(typo) == (typo.change.cell == cell and @could_be(typo.change))
  }

  // The player is never told that the faulty cell is innocent.
  claim if cell == @puzzle.planted.change.cell { not result.is_cleared() }

  found = evidence.suspicion(@puzzle.sheet, @puzzle.allowed, @trials(), cell)
  if @is_called_innocent(cell) { Suspicion { ..found, left: [] } } else { found }
}

// Whether the baker has said that the typo is in another cell.
pub fn Game.is_called_innocent(self, cell: Int) -> Bool { @misses.any(miss => miss.clears(cell)) }

// Forecasts and the apprentice's orders are worked out from this alone.
pub fn Game.outlook(self) -> Outlook {
  claim result.sheet == @puzzle.sheet
  claim identical(
    result.left,
    @puzzle.allowed.filter(typo => @could_be(typo.change)).map(typo => typo.change),
  )
  claim result.left.has(@puzzle.planted.change)
  claim @trials() returns _ and every typo in @puzzle.allowed {
    evidence.explains_all(@puzzle.sheet, typo.change, @trials()) returns _
  }

  claim every cell: Size { result.visible.has(cell) == @is_visible(cell) }

  (plan, trials) = (@puzzle.sheet, @trials())
  left = @puzzle.allowed.filter(
    typo => evidence.explains_all(plan, typo.change, trials)
      and not @is_called_innocent(typo.change.cell)
  )

  Outlook {
    sheet: plan,
    left: left.map(typo => typo.change),
    visible: plan.positions().filter(cell => @is_visible(cell)),
  }
}

// What this trial added to the trials and verdicts that came before it.
pub fn Game.findings(self, index: Size) -> Findings {
  require index < @orders.size

  earlier = @misses.filter(miss => miss.trials_before <= index)
  open = @puzzle.allowed.filter(typo => not earlier.any(miss => miss.clears(typo.change.cell)))
  trials = @trials()
  evidence.findings(@puzzle.sheet, open, trials[..index], trials[index])
}

pub table price(move: Move) -> Int {
  :try_order(_)      => trial_price
  :peek(_)           => peek_price
  :find_slip         => slip_price
  :accuse(_, _)      => 0
  :give_up           => 0
  :ask_apprentice(_) => apprentice_price
}

// Whether the move names the faulty cell, with a formula that fits the results so far and gives the
// locked copy's totals for every legal order.
spec fn Game.is_winning(self, move: Move) -> Bool {
  move is :accuse(cell, text)
    and cell == @puzzle.planted.change.cell
    and @puzzle.sheet.read_change(cell, text) returns guess
    and is_right(@puzzle.value, guess)
    and evidence.explains_all(@puzzle.sheet, guess, @trials())
}

// The claims write out the README's prices, so that a slip in a constant can't change them too.
spec fn Game.may_play(self, move: Move) -> Bool {
  plan = @puzzle.sheet
  match move {
    :try_order(order) => @coins >= 1 and plan.is_legal(order) and not @orders.has(order)
    :peek(cell) => @coins >= 2 and plan.is_middle(cell) and @peeked is none
    :find_slip => @coins >= 6 and not @has_reproduced_complaint()
    :accuse(cell, text) => @may_accuse(cell, text)
    :give_up => true
    :ask_apprentice(order) => @coins >= 3 and plan.is_legal(order) and not @orders.has(order)
  }
}

spec fn Game.may_accuse(self, cell: Size, text: Str) -> Bool {
  @puzzle.sheet.cells.get(cell)?.formula() is some(own)
    and not @suspicion(cell).is_cleared()
    and @puzzle.sheet.read_change(cell, text) returns guess
    and guess.formula.expression != own.expression
    and evidence.explains_all(@puzzle.sheet, guess, @trials())
    and every miss in @misses {
      miss.guess != guess and (miss.guess.cell != cell or miss.verdict != :wrong_cell)
    }
}

// Says why this move can't be made, or gives none if it can. Asking costs nothing.
pub fn Game.refusal(self, move: Move) -> Refusal? {
  claim if @outcome == :open and @is_winning(move) { result is none }
  claim (result is none) == (@outcome == :open and @may_play(move))

  // Nobody pays for the slip when its order is already in the notebook.
  claim if move == :find_slip and @orders.has(@puzzle.complaint) { result is not none }

  if @is_over() { return :over }

  problem: Refusal? = match move {
    :try_order(order) | :ask_apprentice(order) => @order_refusal(order)
    :find_slip if @has_reproduced_complaint() => :already_reproduced
    :peek(_) if @peeked is not none => :already_peeked
    :peek(cell) if not @puzzle.sheet.is_middle(cell) => :not_a_middle_cell
    :accuse(cell, text) => @accusation_refusal(cell, text)
    :peek(_) | :find_slip | :give_up => none
  }

  if problem is none and price(move) > @coins { :too_dear } else { problem }
}

// Says why the apprentice can't be asked, or gives none if she can.
pub fn Game.apprentice_refusal(self) -> Refusal? {
  spec would_all_solve = every typo in @puzzle.allowed {
    if @could_be(typo.change) { is_right(@puzzle.value, typo.change) }
  }

  claim if @can_work_out_totals() {
    (result == :no_trials_needed) == (@outcome == :open and would_all_solve)
  }

  claim (result is none) == (@outcome == :open and not @outlook().is_settled() and @coins >= 3)

  if @is_over() { return :over }
  ahead = @outlook()
  proof settled_typos_solve(self, ahead)
  if ahead.is_settled() { return :no_trials_needed }
  if @coins < apprentice_price { :too_dear } else { none }
}

// No allowed typo makes working out a legal order's totals panic. That's only tested.
spec fn Game.can_work_out_totals(self) -> Bool {
  every typo in @puzzle.allowed {
    every order: Order {
      if @puzzle.sheet.is_legal(order) { @puzzle.sheet.totals_with(typo.change, order) returns _ }
    }
  }
}

fn Game.order_refusal(self, order: Order) -> Refusal? {
  if not @puzzle.sheet.is_legal(order) { return :illegal_order }
  if @orders.has(order) { :already_tried } else { none }
}

// This goes by the complaint's figures. Going by its order would tell the player, for free, whether
// they had hit on it.
fn Game.has_reproduced_complaint(self) -> Bool {
  spec symptom = @puzzle.symptom()
  claim result == any order in @orders {
    @true_reading(order, symptom.cell).value == symptom.got
      and @puzzle.sheet.run(order)[symptom.cell] == symptom.wanted
  }

  claim if @orders.has(@puzzle.complaint) { result }

  shows_symptom(@puzzle.sheet, @trials(), @puzzle.symptom())
}

fn shows_symptom(plan: Sheet, trials: [Trial], symptom: Symptom) -> Bool {
  trials.any(
    trial => trial.reading(symptom.cell) == Reading { cell: symptom.cell, value: symptom.got }
      and plan.run(trial.order)[symptom.cell] == symptom.wanted
  )
}

// An accusation that a result or an earlier verdict rules out is turned away without a fine.
fn Game.accusation_refusal(self, cell: Size, text: Str) -> Refusal? {
  claim if @is_winning(:accuse(cell, text)) { result is none }
  claim (result is none) == @may_accuse(cell, text)

  own = @puzzle.sheet.cells.get(cell)?.formula() else return :not_a_formula_cell
  if @is_called_innocent(cell) { return :already_accused }
  if @suspicion(cell).is_cleared() { return :cleared }
  guess = @puzzle.sheet.read_change(cell, text) catch problem { return :unreadable(problem.reason) }
  if guess.formula.expression == own.expression {
    // This can't be the typo, since it gets the complaint's order right.
    proof sheet.respelling_changes_nothing(@puzzle.sheet, guess, @puzzle.complaint)
    return :unchanged
  }

  if not evidence.explains_all(@puzzle.sheet, guess, @trials()) { return :contradicted }
  if @misses.any(miss => miss.guess == guess) { :already_accused } else { none }
}

// Makes the move, unless it's refused.
pub fn Game.play(edit self, move: Move) {
  claim if (old self).refusal(move) is not none { identical(self, old self) }
  claim if old @outcome != :open { identical(self, old self) }
  claim @puzzle == old @puzzle

  // There's one peek, and it can't be moved.
  claim if old @peeked is not none { @peeked == old @peeked }

  // Only a wrong accusation costs anything but its listed price.
  claim if (old self).refusal(move) is none and @misses.size == old @misses.size {
    @coins == old @coins - price(move)
  }

  claim @coins >= old @coins - max(price(move), miss_price)
  claim if @outcome == :solved and old @outcome != :solved {
    move is :accuse(cell, _) and cell == @puzzle.planted.change.cell
  }

  claim if old @outcome == :open { (@outcome == :solved) == (old self).is_winning(move) }

  // What each move costs, and all that it changes.
  spec before = old self
  claim if before.refusal(move) is none {
    match move {
      :try_order(order) => @coins == before.coins - 1 and @orders == before.orders + [order]
      :find_slip => @coins == before.coins - 6 and @orders == before.orders + [@puzzle.complaint]
      :peek(cell) => @coins == before.coins - 2 and @peeked == cell and @orders == before.orders
      :ask_apprentice(order) => @coins == before.coins - 3
        and @orders == before.orders + [order]
        and @apprentice_orders == before.apprentice_orders + [order]
      :give_up => identical(self, Game { ..before, outcome: :gave_up })
      :accuse(cell, text) => is_after_accusing(self, before, @puzzle.sheet.read_change(cell, text))
    }
  }

  // Running an order never leaves more typos than its forecast said.
  claim if before.refusal(move) is none and move is :try_order(order) | :ask_apprentice(order) {
    if before.outlook() returns ahead
        and ahead.worst_case(order) returns worst
        and @outlook() returns next {
      next.left.size <= worst
    }
  }

  claim if move is not :peek(_) { @peeked == before.peeked }
  claim if move is not :ask_apprentice(_) { @apprentice_orders == before.apprentice_orders }
  claim if move is not :accuse(_, _) { @misses == before.misses }
  claim if move is not :accuse(_, _) | :give_up { @outcome == before.outcome }

  // Typing what the cell really says solves an open case for free, whatever was played before.
  spec truth = (old @puzzle).planted.change
  claim if old @outcome == :open and move is :accuse(cell, text) and cell == truth.cell {
    if @puzzle.sheet.read_change(cell, text) returns guess and guess == truth {
      @outcome == :solved and @coins == old @coins
    }
  }

  if @refusal(move) is not none { return }
  @coins -= price(move)
  match move {
    :try_order(order) => @orders.push(order)
    :find_slip => @orders.push(@puzzle.complaint)
    :peek(cell) => @peeked = cell
    :accuse(cell, text) =>
      @accuse(@puzzle.sheet.read_change(cell, text) catch _ { panic("it was just read") })
    :give_up => @outcome = :gave_up
    :ask_apprentice(order) => {
      @orders.push(order)
      @apprentice_orders.push(order)
    }
  }

  if move is :try_order(order) | :ask_apprentice(order) {
    proof forecast_holds(before, self, order)
  }
}

// A right accusation is free. A wrong one is fined 7 coins, and loses the case just when there
// aren't that many. The order that disproves it is run, if there is one.
spec fn is_after_accusing(after: Game, before: Game, guess: Change) -> Bool {
  found = verdict.judge(before.puzzle.value, guess)
  if found == :right { return identical(after, Game { ..before, outcome: :solved }) }

  is_fined = if before.coins >= 7 {
    after.coins == before.coins - 7 and after.outcome == :open
  } else {
    after.coins == 0 and after.outcome == :out_of_coins
  }

  is_fined
    and after.misses
      == before.misses + [Miss { guess, verdict: found, trials_before: before.orders.size }]
    and after.orders
      == if found is :disproved(order) { before.orders + [order] } else { before.orders }
}

fn Game.accuse(edit self, guess: Change) {
  proved require @outcome == :open
  proved require not @is_called_innocent(guess.cell)
  claim (@outcome == :solved) == is_right(@puzzle.value, guess)
  claim is_after_accusing(self, old self, guess)

  found = verdict.judge(@puzzle.value, guess)
  if found == :right {
    @outcome = :solved
    return
  }

  @misses.push(Miss { guess, verdict: found, trials_before: @orders.size })
  if found is :disproved(order) { @orders.push(order) }
  if @coins < miss_price { @outcome = :out_of_coins }
  @coins = max(@coins - miss_price, 0)
}

// Two open games in which the player has been shown the same things. Their typos may be anywhere,
// and their complaints may be about different orders.
spec fn look_alike(one: Game, other: Game) -> Bool {
  one.outcome == :open
    and other.outcome == :open
    and one.puzzle.sheet == other.puzzle.sheet
    and one.puzzle.symptom() == other.puzzle.symptom()
    and one.trials() == other.trials()
    and (one.coins, one.peeked, one.misses) == (other.coins, other.peeked, other.misses)
}

// Nothing that the page can ask of an open game tells it from another that looks alike.
pub proof fn gives_nothing_away(one: Game, other: Game, move: Move, order: Order, cell: Size) {
  require every game in [one, other] { game.trials() returns _ and game.puzzle.symptom() returns _ }
  require look_alike(one, other)
  claim one.orders == other.orders and one.puzzle.allowed == other.puzzle.allowed
  claim one.refusal(move) == other.refusal(move)
  claim one.apprentice_refusal() == other.apprentice_refusal()
  claim one.reading(order, cell) == other.reading(order, cell)
  claim if one.suspicion(cell) returns first and other.suspicion(cell) returns second {
    first == second
  }

  claim every index in 0..one.orders.size {
    if one.findings(index) returns first and other.findings(index) returns second {
      first == second
    }
  }

  claim if one.outlook() returns first and other.outlook() returns second { first == second }
  claim one.is_called_innocent(cell) == other.is_called_innocent(cell)
  claim one.is_visible(cell) == other.is_visible(cell)
  claim one.answer() == other.answer()
    and one.hindsight() == other.hindsight()
    and one.is_over() == other.is_over()
    and one.stars() == other.stars()
}

// A move that's refused is skipped, so no saved list of moves can break a rule.
pub fn replay(hidden: Frozen<Puzzle>, moves: [Move]) -> Game {
  var game = Game(hidden)
  for move in moves { game.play(move) }
  game
}

pub const coins_for_three_stars = 15
pub const coins_for_two_stars = 8

pub fn Game.stars(self) -> Int {
  spec is_solved = @outcome == :solved
  claim 0 <= result <= 3 and (result >= 1) == is_solved
  claim (result >= 2) == (is_solved and @coins >= 8)
  claim (result == 3) == (is_solved and @coins >= 15)

  if @outcome != :solved { return 0 }
  if @coins >= coins_for_three_stars { 3 } else if @coins >= coins_for_two_stars { 2 } else { 1 }
}
