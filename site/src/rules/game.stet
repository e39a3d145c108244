// One attempt at a puzzle: the moves that a player can make, what they cost, and what they change.
// Its parts say which moves are refused, what the player is shown, and that nothing else leaks.
import json { Json }
import ./evidence { Findings, Reading, Suspicion, Trial }
import ./orders { Order }
import ./outlook { Outlook }
import ./puzzle { Puzzle, Symptom }
import ./sheet { Change, Sheet }
import ./typos { Typo }
import ./verdict { Verdict, is_right }

part game/refusals, game/shown, game/secrecy, proofs/game

pub const starting_coins = 20
pub const trial_price = 1
pub const peek_price = 2
pub const apprentice_price = 3

// These two each hand over a telling order, so either costs the third star.
pub const slip_price = 6
pub const miss_price = 7

pub type Move =
  | try_order(Order)
  | peek(cell: Size)
  // Pays to learn the order that the customer complained about, and runs it.
  | find_slip
  | accuse(cell: Size, text: Text)
  | give_up
  // Runs the order that the apprentice chose. It's saved, so that a replay needn't search again.
  | ask_apprentice(Order)

pub Move is Json

pub table price(move: Move) -> Int {
  :try_order(_)      => trial_price
  :peek(_)           => peek_price
  :find_slip         => slip_price
  :accuse(_, _)      => 0
  :give_up           => 0
  :ask_apprentice(_) => apprentice_price
}

pub type Outcome = open | solved | gave_up | out_of_coins

// An accusation that was wrong, and how many trials had been run by then.
pub data Miss { guess: Change, verdict: Verdict, trials_before: Size }

// A verdict of the wrong cell holds for any formula in that cell.
fn Miss.clears(self, cell: Int) -> Bool { @verdict == :wrong_cell and @guess.cell == cell }

pub type Game {
  pub readonly puzzle: Frozen<Puzzle>,
  pub readonly coins: Int = starting_coins,
  pub readonly orders: List<Order> = [],
  // Those of the orders that the apprentice chose.
  pub readonly apprentice_orders: List<Order> = [],
  pub readonly peeked: Size? = none,
  pub readonly misses: List<Miss> = [],
  pub readonly outcome: Outcome = :open,
}
  claim 0 <= @coins <= starting_coins
  claim every order in @orders { @puzzle.sheet.is_legal(order) }
  claim if @peeked is some(cell) { @puzzle.sheet.is_middle(cell) }
  // A wrong accusation always costs the third star.
  claim @coins <= max(20 - 7 * @misses.size, 0)
  // Nobody is ever fined for a right answer.
  claim every miss in @misses { not is_right(@puzzle.value, miss.guess) }
  // When the baker says that the typo is in another cell, it is.
  claim every miss in @misses {
    if miss.verdict == :wrong_cell { miss.guess.cell != @puzzle.planted.change.cell }
  }
  // Nobody is fined for a cell after being told that.
  claim every later in 0..@misses.size {
    every earlier in 0..later {
      if @misses[earlier].verdict == :wrong_cell {
        @misses[later].guess.cell != @misses[earlier].guess.cell
      }
    }
  }

pub fn Game.new(hidden: Frozen<Puzzle>) -> Game {
  claim result.puzzle == hidden and result.coins == 20 and result.outcome == :open
  claim result.orders.is_empty() and result.misses.is_empty() and result.peeked is none

  Game { puzzle: hidden }
}

pub fn Game.is_over(self) -> Bool { @outcome != :open }

// Makes the move, unless it's refused.
pub fn Game.play(edit self, move: Move) {
  spec before = old self
  spec is_allowed = before.refusal(move) is none
  claim if is_allowed { is_after(self, before, move) } else { identical(self, before) }

  // An open case is solved by a winning accusation, and by nothing else.
  claim if before.outcome == :open { (@outcome == :solved) == before.is_winning(move) }

  // Typing what the cell really says solves an open case for free, whatever was played before.
  spec truth = before.puzzle.planted.change
  claim if before.outcome == :open and move is :accuse(cell, text) and cell == truth.cell {
    if @puzzle.sheet.read_change(cell, text) returns guess and guess == truth {
      @outcome == :solved and @coins == before.coins
    }
  }

  // Running an order never leaves more typos than its forecast said.
  claim if is_allowed and move is :try_order(order) | :ask_apprentice(order) {
    if before.outlook() returns ahead
        and ahead.worst_case(order) returns worst
        and @outlook() returns next {
      next.left.size <= worst
    }
  }

  if @refusal(move) is not none { return }
  @coins -= price(move)
  match move {
    :try_order(order) => @orders.push(order)
    :find_slip => @orders.push(@puzzle.complaint)
    :peek(cell) => @peeked = cell
    :accuse(cell, text) =>
      @accuse(@puzzle.sheet.read_change(cell, text) catch _ { panic("it was just read") })
    :give_up => @outcome = :gave_up
    :ask_apprentice(order) => {
      @orders.push(order)
      @apprentice_orders.push(order)
    }
  }

  if move is :try_order(order) | :ask_apprentice(order) {
    proof forecast_holds(before, self, order)
  }
}

fn Game.accuse(edit self, guess: Change) {
  proved require @outcome == :open
  proved require not @is_called_innocent(guess.cell)
  claim is_after_accusing(self, old self, guess)

  found = verdict.judge(@puzzle.value, guess)
  if found == :right {
    @outcome = :solved
    return
  }

  @misses.push(Miss { guess, verdict: found, trials_before: @orders.size })
  if found is :disproved(order) { @orders.push(order) }
  if @coins < miss_price { @outcome = :out_of_coins }
  @coins = max(@coins - miss_price, 0)
}

// A move that's refused is skipped, so no saved list of moves can break a rule.
pub fn replay(hidden: Frozen<Puzzle>, moves: [Move]) -> Game {
  var game = Game(hidden)
  for move in moves { game.play(move) }
  game
}

pub const coins_for_three_stars = 15
pub const coins_for_two_stars = 8

pub fn Game.stars(self) -> Int {
  spec is_solved = @outcome == :solved
  claim 0 <= result <= 3 and (result >= 1) == is_solved
  claim (result >= 2) == (is_solved and @coins >= 8)
  claim (result == 3) == (is_solved and @coins >= 15)

  if @outcome != :solved { return 0 }
  if @coins >= coins_for_three_stars { 3 } else if @coins >= coins_for_two_stars { 2 } else { 1 }
}

// The rest is what the claims on `play` mean. They write out the README's prices, so that a mistake
// in a constant can't change them too.

// What each move costs, and all that it changes.
spec fn is_after(after: Game, before: Game, move: Move) -> Bool {
  match move {
    :try_order(order) => after.coins == before.coins - 1
      and after.orders == before.orders + [order]
      and identical(after, Game { ..before, coins: after.coins, orders: after.orders })
    :peek(cell) => after.coins == before.coins - 2
      and identical(after, Game { ..before, coins: after.coins, peeked: cell })
    :ask_apprentice(order) => after.coins == before.coins - 3
      and after.orders == before.orders + [order]
      and after.apprentice_orders == before.apprentice_orders + [order]
      and identical(after, Game {
        ..before,
        coins: after.coins,
        orders: after.orders,
        apprentice_orders: after.apprentice_orders,
      })
    :find_slip => after.coins == before.coins - 6
      and after.orders == before.orders + [before.puzzle.complaint]
      and identical(after, Game { ..before, coins: after.coins, orders: after.orders })
    :accuse(cell, text) => before.puzzle.sheet.read_change(cell, text) returns guess
      and is_after_accusing(after, before, guess)
    :give_up => identical(after, Game { ..before, outcome: :gave_up })
  }
}

// A right accusation is free. A wrong one is fined 7 coins, and loses the case just when there
// aren't that many. The order that disproves it is run, if there is one.
spec fn is_after_accusing(after: Game, before: Game, guess: Change) -> Bool {
  found = verdict.judge(before.puzzle.value, guess)
  if found == :right { return identical(after, Game { ..before, outcome: :solved }) }

  is_fined = if before.coins >= 7 {
    after.coins == before.coins - 7 and after.outcome == :open
  } else {
    after.coins == 0 and after.outcome == :out_of_coins
  }

  is_fined
    and after.misses
      == before.misses + [Miss { guess, verdict: found, trials_before: before.orders.size }]
    and after.orders
      == if found is :disproved(order) { before.orders + [order] } else { before.orders }
    and identical(after, Game {
      ..before,
      coins: after.coins,
      outcome: after.outcome,
      misses: after.misses,
      orders: after.orders,
    })
}

// Whether the move names the faulty cell, with a formula that fits the results so far and gives the
// locked copy's totals for every legal order.
spec fn Game.is_winning(self, move: Move) -> Bool {
  move is :accuse(cell, text)
    and cell == @puzzle.planted.change.cell
    and @puzzle.sheet.read_change(cell, text) returns guess
    and is_right(@puzzle.value, guess)
    and evidence.explains_all(@puzzle.sheet, guess, @trials())
}
