// What the browser remembers. A game is kept as its moves, and is rebuilt by playing them again.
import storage
import ./rules/attempt { Attempt }
import ./rules/casebook { CaseNumber }
import ./rules/game { Game, Move }
import ./rules/puzzle { Puzzle }
import ./save { Progress }

live saved = storage.slot("dessert-sheet-typo", Progress {})

// Turning the marks off makes a harder game.
pub live shows_marks = @saved.value.shows_marks

pub fn show_marks(is_on: Bool) { @saved.change(progress => progress.shows_marks = is_on) }

// A puzzle stays with its number, since another case's moves could unlock it.
pub type Case { number: CaseNumber, pub readonly hidden: Frozen<Puzzle> }

pub fn Case.new(number: CaseNumber) -> Case {
  Case { number, hidden: Frozen.of(casebook.open(number)) }
}

// The moves that were made in a case. A view can't add to them, and so can't try a move for free.
pub type History { hidden: Frozen<Puzzle>, kept: Attempt }

pub fn history(case: Case) -> History {
  History { hidden: case.hidden, kept: @saved.value.attempts.get(case.number) else Attempt() }
}

pub fn History.replay(self) -> Game { @kept.replay(@hidden) }

pub fn History.is_practice(self, played: Game) -> Bool { @kept.is_practice(played) }

// The move is checked against the newest saved game, which another tab may have added to.
pub fn play(case: Case, move: Move) {
  @saved.change(
    progress => progress.attempts.get_or_insert(case.number, Attempt()).play(case.hidden, move)
  )
}

pub fn restart(case: Case) {
  @saved.change(
    progress => progress.attempts.get_or_insert(case.number, Attempt()).restart(case.hidden)
  )
}

pub fn stars(number: CaseNumber) -> Int { @saved.value.attempts.get(number)?.stars else 0 }

// The first case whose first game hasn't ended.
pub fn first_unfinished() -> CaseNumber {
  for number in 1..casebook.last_case {
    kept = @saved.value.attempts.get(number) else return number

    // Opening a case is too slow to do for each one that's been played.
    if kept.is_saved_as_ended() { continue }
    if not kept.has_ended(Case(number).hidden) { return number }
  }

  casebook.last_case
}
