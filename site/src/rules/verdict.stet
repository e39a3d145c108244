// Judges an accusation by what the formula does, and not by how it's spelled.
import ./orders { Order }
import ./puzzle { Puzzle, tells_apart }
import ./sheet { Change }

pub type Verdict =
  | right
  // The locked copy and the guess give different totals for this order.
  | disproved(Order)
  // The guess makes up for the typo exactly, but from another cell.
  | wrong_cell

pub fn judge(hidden: Puzzle, guess: Change) -> Verdict {
  spec truth = hidden.planted.change
  spec always_agrees = every order: Order {
    if hidden.sheet.is_legal(order) {
      hidden.sheet.totals_with(guess, order) == hidden.sheet.totals_with(truth, order)
    }
  }

  claim (result == :right) == (guess.cell == truth.cell and always_agrees)
  claim if result is :disproved(order) {
    hidden.sheet.is_legal(order) and tells_apart(hidden.sheet, truth, guess, order)
  }

  // Typing what the cell really says is never turned down.
  claim if guess == truth { result == :right }

  for order in hidden.sheet.legal_orders() {
    if tells_apart(hidden.sheet, hidden.planted.change, guess, order) { return :disproved(order) }
  }

  if guess.cell == hidden.planted.change.cell { :right } else { :wrong_cell }
}
