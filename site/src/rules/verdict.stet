// Judges an accusation by what the formula does, and not by how it's spelled.
import ./orders { Order }
import ./puzzle { Puzzle, tells_apart }
import ./sheet { Change }

pub type Verdict =
  | right
  // The locked copy and the guess give different totals for this order.
  | disproved(Order)
  // The guess makes up for the typo exactly, but from another cell.
  | wrong_cell

// Whether the guess is in the faulty cell, and gives the locked copy's totals for every legal
// order.
pub spec fn is_right(hidden: Puzzle, guess: Change) -> Bool {
  truth = hidden.planted.change
  guess.cell == truth.cell and every order: Order {
    if hidden.sheet.is_legal(order) {
      hidden.sheet.totals_with(guess, order) returns _
        and hidden.sheet.totals_with(guess, order) == hidden.sheet.totals_with(truth, order)
    }
  }
}

internal fn judge(hidden: Puzzle, guess: Change) -> Verdict {
  spec truth = hidden.planted.change
  claim (result == :right) == is_right(hidden, guess)
  claim if result is :disproved(order) {
    hidden.sheet.is_legal(order) and tells_apart(hidden.sheet, truth, guess, order)
  }

  claim if result == :wrong_cell {
    guess.cell != truth.cell and every order: Order {
      if hidden.sheet.is_legal(order) { not tells_apart(hidden.sheet, truth, guess, order) }
    }
  }

  // Typing what the cell really says is never turned down.
  claim if guess == truth { result == :right }

  for order in hidden.sheet.legal_orders() {
    if tells_apart(hidden.sheet, hidden.planted.change, guess, order) { return :disproved(order) }
  }

  if guess.cell == hidden.planted.change.cell { :right } else { :wrong_cell }
}
