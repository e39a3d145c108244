// Finds and remembers the faulty cells that the list of cases names its surprises after.
import worker
import ../rules/attempt { Attempt }
import ../rules/casebook { CaseNumber }
import ./games { Case }

// What a case's saved game shows of its faulty cell.
pub type FaultyCell = not_looked_up | secret | named(Text)

// Looking one up means drawing its case and replaying it, which is too slow to do for a whole list
// while the page waits. Each answer holds only for the game that it came from.
var looked_up = Map<CaseNumber, (Attempt, FaultyCell)>()

pub fn known(number: CaseNumber) -> FaultyCell {
  (kept, found) = @looked_up.get(number) else return :not_looked_up
  if kept == games.attempt_at(number) { found } else { :not_looked_up }
}

// If the saved game moves on meanwhile, this starts again from there.
pub fn look_up(number: CaseNumber) {
  while known(number) == :not_looked_up {
    kept = games.attempt_at(number)

    // If the worker can't be loaded, the page has to wait after all.
    found =
      await worker.run(() => find_faulty_cell(number, kept)) else find_faulty_cell(number, kept)
    @looked_up[number] = (kept, found)
  }
}

fn find_faulty_cell(number: CaseNumber, kept: Attempt) -> FaultyCell {
  :named(kept.faulty_cell(Case(number).hidden) else return :secret)
}
