// What the browser remembers. A game is kept as its moves, and is rebuilt by playing them again.
import storage
import worker
import ./rules/apprentice { Advice }
import ./rules/attempt { Attempt }
import ./rules/bakery { Counter }
import ./rules/casebook { CaseNumber }
import ./rules/game { Game, Move }
import ./rules/orders { Order }
import ./rules/outlook { Outlook }
import ./rules/puzzle { Puzzle }
import ./save { Progress }

const storage_key = "dessert-sheet-typo"

live slot = storage.slot(
  storage_key,
  Progress {},
  from_text: text => save.read(text).progress,
  shows_notice: false,
)

// After a failed save the slot holds the unsaved play, and stops following other tabs. If the text
// in storage then changes, what it says takes the slot's place until this tab's next save.
var seen_text: Text? = none
var newer_save: Progress? = none
live other_tabs = storage.watch(storage_key, on.outside_change: catch_up())
live saved = @newer_save else @slot.value

fn catch_up() {
  @slot.read_again()
  text = Storage.get(:local, storage_key)
  if @slot.has_failed and text != @seen_text {
    @newer_save = text.map(it => save.read(it).progress) else Progress {}
  }

  @seen_text = text
}

// Each save that fails sets this, and dismissing the warning or a save that works clears it.
pub var warns_of_failed_save = false

pub fn dismiss_warning() { @warns_of_failed_save = false }

// Every save goes through here, so that it's made on the newest one, damaged text is copied before
// it's written over, and a failure is told.
fn change<R: Owned>(make_change: pure fn(edit Progress) -> R) -> R {
  catch_up()
  if @seen_text is some(text) and save.read(text).is_damaged {
    _ = Storage.set(:local, "{storage_key}.unread", text)
  }

  // The slot's own `change` never saves again once another tab has saved after a failure.
  var progress = copy @saved
  outcome = make_change(edit progress)
  @slot.set(progress)
  @newer_save = none
  @warns_of_failed_save = @slot.has_failed
  outcome
}

// A case is listed once it's saved, so a press that's refused mustn't save it.
fn change_attempt<R: Owned>(case: Case, make_change: pure fn(edit Attempt) -> R) -> R {
  change(progress => {
    var kept = copy progress.attempts.get(case.number) else Attempt()
    outcome = make_change(edit kept)
    if kept != Attempt() { progress.attempts[case.number] = kept }
    outcome
  })
}

// The cases to name in a notice that saved play was lost, or none if there's nothing to tell.
pub live lost = @saved.lost

// A tab that's out of date mustn't dismiss a loss that it hasn't shown.
pub fn dismiss_loss() {
  shown = @lost
  change(progress => if progress.lost == shown { progress.lost = none })
}

// Turning the marks off makes a harder game.
pub live shows_marks = @saved.shows_marks

pub fn show_marks(is_on: Bool) { change(progress => progress.shows_marks = is_on) }

// A puzzle stays with its number, since another case's moves could unlock it.
pub type Case { number: CaseNumber, pub readonly hidden: Frozen<Puzzle> }

pub fn Case.new(number: CaseNumber) -> Case {
  Case { number, hidden: Frozen.of(casebook.open(number)) }
}

// The moves that were made in a case. A view can't add to them, and so can't try a move for free.
pub type History { hidden: Frozen<Puzzle>, kept: Attempt }

fn attempt_at(number: CaseNumber) -> Attempt { @saved.attempts.get(number) else Attempt() }

pub fn history(case: Case) -> History {
  History { hidden: case.hidden, kept: attempt_at(case.number) }
}

pub fn History.replay(self) -> Game { @kept.replay(@hidden) }

pub fn History.is_practice(self, played: Game) -> Bool { @kept.is_practice(played) }

// The move is checked against the newest saved game, which another tab may have added to.
pub fn play(case: Case, move: Move) { change_attempt(case, kept => kept.play(case.hidden, move)) }

// Gives the order that she ran, or none if she can't be asked. If the saved game moves on while she
// works, she starts again from there.
pub fn ask_apprentice(case: Case) -> Order? {
  catch_up()
  loop {
    played = history(case).replay()
    if played.apprentice_refusal() is not none { return none }
    advice = await advice_for(played.outlook())
    if change_attempt(case, kept => kept.follow(case.hidden, advice)) { return advice.order }
  }
}

fn advice_for(ahead: Outlook) -> Advice {
  if await worker.run(() => apprentice.advise(ahead)) is some(advice) { return advice }

  // The worker couldn't be loaded, so the search holds up the page. The first pause lets it show
  // that she's working, and the second lets it drop any presses that came meanwhile.
  await sleep(50ms)
  found = apprentice.advise(ahead)
  await sleep(50ms)
  found
}

pub fn restart(case: Case) { change_attempt(case, kept => kept.restart(case.hidden)) }

pub fn stars(number: CaseNumber) -> Int { @saved.attempts.get(number)?.stars else 0 }

pub fn surprises(counter: Counter) -> List<CaseNumber> { @saved.surprises(counter) }

// What a case's saved game shows of its faulty cell.
pub type FaultyCell = not_looked_up | secret | named(Text)

// Looking one up means drawing its case and replaying it, which is too slow to do for a whole list
// while the page waits. Each answer holds only for the game that it came from.
var looked_up = Map<CaseNumber, (Attempt, FaultyCell)>()

pub fn faulty_cell(number: CaseNumber) -> FaultyCell {
  (kept, found) = @looked_up.get(number) else return :not_looked_up
  if kept == attempt_at(number) { found } else { :not_looked_up }
}

// If the saved game moves on meanwhile, this starts again from there.
pub fn look_up(number: CaseNumber) {
  while faulty_cell(number) == :not_looked_up {
    kept = attempt_at(number)

    // If the worker can't be loaded, the page has to wait after all.
    found =
      await worker.run(() => find_faulty_cell(number, kept)) else find_faulty_cell(number, kept)
    @looked_up[number] = (kept, found)
  }
}

fn find_faulty_cell(number: CaseNumber, kept: Attempt) -> FaultyCell {
  :named(kept.faulty_cell(Case(number).hidden) else return :secret)
}

// The first case whose first game hasn't ended.
pub fn first_unfinished() -> CaseNumber {
  for number in 1..casebook.last_case {
    kept = @saved.attempts.get(number) else return number

    // Opening a case is too slow to do for each one that's been played.
    if kept.is_saved_as_ended() { continue }
    if not kept.has_ended(Case(number).hidden) { return number }
  }

  casebook.last_case
}
