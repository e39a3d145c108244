// What the browser remembers. A game is kept as its moves, and is rebuilt by playing them again.
import json { Json }
import storage
import ./rules/casebook { CaseNumber }
import ./rules/game { Game, Move }
import ./rules/puzzle { Puzzle }

// The stars are kept too, so that listing the cases doesn't have to play them all.
data Attempt is Json { moves: List<Move> = [], stars: Int = 0 }

data Progress is Json { attempts: Map<Int, Attempt> = Map(), shows_marks: Bool = true }

live saved = storage.slot("dessert-sheet-typo", Progress {})

// Turning the marks off makes a harder game.
pub live shows_marks = @saved.value.shows_marks

pub fn show_marks(is_on: Bool) { @saved.change(progress => progress.shows_marks = is_on) }

// A puzzle stays with its number, since another case's moves could unlock it.
pub type Case { number: CaseNumber, pub readonly hidden: Frozen<Puzzle> }

pub fn Case.new(number: CaseNumber) -> Case {
  Case { number, hidden: Frozen.of(casebook.open(number)) }
}

// The moves that were made in a case. A view can't add to them, and so can't try a move for free.
pub type History { hidden: Frozen<Puzzle>, moves: List<Move> }

pub fn history(case: Case) -> History {
  History { hidden: case.hidden, moves: @saved.value.attempts.get(case.number)?.moves else [] }
}

pub fn History.replay(self) -> Game { game.replay(@hidden, @moves) }

// The move is checked against the newest saved game, which another tab may have added to.
pub fn play(case: Case, move: Move) {
  @saved.change(progress => {
    edit attempt = progress.attempts.get_or_insert(case.number, Attempt {})
    var played = game.replay(case.hidden, attempt.moves)
    if played.refusal(move) is none {
      played.play(move)
      attempt.moves.push(move)
      attempt.stars = max(attempt.stars, played.stars())
    }
  })
}

// The best stars so far are kept. So is an open game, which another tab may have begun.
pub fn restart(case: Case) {
  @saved.change(progress => {
    edit attempt = progress.attempts.get_or_insert(case.number, Attempt {})
    if game.replay(case.hidden, attempt.moves).is_over() { attempt.moves.clear() }
  })
}

pub fn stars(number: CaseNumber) -> Int { @saved.value.attempts.get(number)?.stars else 0 }

pub fn first_unsolved() -> CaseNumber {
  for number in 1..casebook.last_case {
    if stars(number) == 0 { return number }
  }

  casebook.last_case
}
