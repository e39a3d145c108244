// Hands the saved games to the views. A game is kept as its moves, and is rebuilt by playing them
// again.
import ../rules/attempt { Attempt }
import ../rules/bakery { SheetId }
import ../rules/casebook { CaseNumber }
import ../rules/game { Game, Move }
import ../rules/puzzle { Puzzle }
import ./store

// A puzzle stays with its number, since another case's moves could unlock it.
pub type Case { number: CaseNumber, pub readonly hidden: Frozen<Puzzle> }

pub fn Case.new(number: CaseNumber) -> Case {
  Case { number, hidden: Frozen.of(casebook.open(number)) }
}

// The moves that were made in a case. A view can't add to them, and so can't try a move for free.
pub type History { hidden: Frozen<Puzzle>, kept: Attempt }

internal fn attempt_at(number: CaseNumber) -> Attempt {
  store.saved.attempts.get(number) else Attempt()
}

pub fn history(case: Case) -> History {
  History { hidden: case.hidden, kept: attempt_at(case.number) }
}

pub fn History.replay(self) -> Game { @kept.replay(@hidden) }

pub fn History.is_practice(self, played: Game) -> Bool { @kept.is_practice(played) }

// A case is listed once it's saved, so a press that's refused mustn't save it.
internal fn change_attempt<R: Owned>(case: Case, make_change: pure fn(edit Attempt) -> R) -> R {
  store.change(progress => {
    var kept = copy progress.attempts.get(case.number) else Attempt()
    outcome = make_change(edit kept)
    if kept != Attempt() { progress.attempts[case.number] = kept }
    outcome
  })
}

// The move is checked against the newest saved game, which another tab may have added to.
pub fn play(case: Case, move: Move) { change_attempt(case, kept => kept.play(case.hidden, move)) }

pub fn restart(case: Case) { change_attempt(case, kept => kept.restart(case.hidden)) }

pub fn stars(number: CaseNumber) -> Int { store.saved.attempts.get(number)?.stars else 0 }

pub fn surprises(sheet_id: SheetId) -> List<CaseNumber> { store.saved.surprises(sheet_id) }

// The first case whose first game hasn't ended.
pub fn first_unfinished() -> CaseNumber {
  for number in 1..casebook.last_case {
    kept = store.saved.attempts.get(number) else return number

    // Opening a case is too slow to do for each one that's been played.
    if kept.is_saved_as_ended() { continue }
    if not kept.has_ended(Case(number).hidden) { return number }
  }

  casebook.last_case
}
