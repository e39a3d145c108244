// The proof that an open game gives away no more than its figures and results.
part of game

// Two open games in which the player has been shown the same things. Their typos may be anywhere,
// and their complaints may be about different orders.
spec fn look_alike(one: Game, other: Game) -> Bool {
  one.outcome == :open
    and other.outcome == :open
    and one.puzzle.sheet == other.puzzle.sheet
    and one.puzzle.symptom() == other.puzzle.symptom()
    and one.trials() == other.trials()
    and (one.coins, one.peeked, one.misses) == (other.coins, other.peeked, other.misses)
}

// Nothing that the page can ask of an open game tells it from another that looks alike.
pub proof fn gives_nothing_away(one: Game, other: Game, move: Move, order: Order, cell: Size) {
  require every game in [one, other] { game.trials() returns _ and game.puzzle.symptom() returns _ }
  require look_alike(one, other)
  claim one.orders == other.orders and one.puzzle.allowed == other.puzzle.allowed
  claim one.refusal(move) == other.refusal(move)
  claim one.apprentice_refusal() == other.apprentice_refusal()
  claim one.reading(order, cell) == other.reading(order, cell)
  claim if one.suspicion(cell) returns first and other.suspicion(cell) returns second {
    first == second
  }

  claim every index in 0..one.orders.size {
    if one.findings(index) returns first and other.findings(index) returns second {
      first == second
    }
  }

  claim if one.outlook() returns first and other.outlook() returns second { first == second }
  claim one.is_called_innocent(cell) == other.is_called_innocent(cell)
  claim one.is_visible(cell) == other.is_visible(cell)
  claim one.answer() == other.answer()
    and one.hindsight() == other.hindsight()
    and one.is_over() == other.is_over()
    and one.stars() == other.stars()
}
