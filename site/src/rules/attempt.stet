// What's kept of one case: the moves of its latest game, and the stars of its first.
import json { Json }
import ./apprentice { Advice }
import ./game { Game, Move }
import ./puzzle { Puzzle }

// Old saves have no stage, and are all read as :first_game. So their stars and moves count too.
type Stage = first_game | first_ending | practice

// The stars are kept too, so that listing the cases doesn't have to play them all.
pub type Attempt {
  pub readonly moves: List<Move> = [],
  pub readonly stars: Int = 0,
  stage: Stage = :first_game,
}

pub Stage is Json
pub Attempt is Json

pub fn Attempt.new() -> Attempt { Attempt {} }

pub fn Attempt.replay(self, hidden: Frozen<Puzzle>) -> Game { game.replay(hidden, @moves) }

// Whether the case's first game has ended, which shows the typo.
pub fn Attempt.has_ended(self, hidden: Frozen<Puzzle>) -> Bool {
  @is_saved_as_ended() or @replay(hidden).is_over()
}

// This needs no puzzle, but misses an old save's first game that was lost or given up.
pub fn Attempt.is_saved_as_ended(self) -> Bool { @stage != :first_game or @stars > 0 }

// `played` is the game that the moves make. Stars that it didn't earn came from an earlier one.
pub fn Attempt.is_practice(self, played: Game) -> Bool {
  if not played.is_over() { return @is_saved_as_ended() }
  @stage == :practice or @stars > played.stars()
}

// The name of the faulty cell. It's half of the answer, so it's none while a game is open.
pub fn Attempt.faulty_cell(self, hidden: Frozen<Puzzle>) -> Text? {
  claim (result is none) == (@replay(hidden).outcome == :open)
  claim if result is some(name) { name == hidden.sheet.cells[hidden.planted.change.cell].name }

  played = @replay(hidden)
  hidden.sheet.cells[(try played.answer()).change.cell].name
}

// Makes the move in the latest game, unless it's refused.
pub fn Attempt.play(edit self, hidden: Frozen<Puzzle>, move: Move) {
  spec before = old self
  spec latest = before.replay(hidden)
  claim @moves == if latest.refusal(move) is none { before.moves + [move] } else { before.moves }
  claim if before.has_ended(hidden) { @has_ended(hidden) and @stars == before.stars }

  // The first game ends just when it's over, and the case then has its stars.
  claim if not before.has_ended(hidden) {
    @is_saved_as_ended() == after(latest, move).is_over()
      and if @is_saved_as_ended() { @stars == after(latest, move).stars() }
  }

  // No move turns practice into a first game, or the other way round.
  claim @is_practice(after(latest, move)) == before.is_practice(latest)

  played = @replay(hidden)
  if played.refusal(move) is not none { return }
  if @is_practice(played) { @stage = :practice }
  @moves.push(move)
  next = after(played, move)
  if @stage == :first_game and next.is_over() {
    @stage = :first_ending
    @stars = next.stars()
  }
}

// Pays the apprentice and runs her order. Returns false if she can't be asked, or if her advice is
// out of date.
pub fn Attempt.follow(edit self, hidden: Frozen<Puzzle>, advice: Advice) -> Bool {
  spec latest = (old self).replay(hidden)
  spec move = Move.ask_apprentice(advice.order)
  claim result == (latest.apprentice_refusal() is none and latest.outlook() == advice.outlook)
  claim if result { @moves == old @moves + [move] } else { identical(self, old self) }
  claim if result { apprentice.is_best(latest.outlook(), advice.order) }

  // Nobody pays her for nothing.
  claim if result and after(latest, move) returns later and later.outlook() returns next {
    next.left.size < latest.outlook().left.size
  }

  played = @replay(hidden)
  if played.apprentice_refusal() is not none or played.outlook() != advice.outlook { return false }

  // Her order rules out a typo, so it can't have been run already, and the move isn't refused.
  prove advice.outlook.worst_case(advice.order) < advice.outlook.left.size
  proof game.repeat_rules_out_nothing(played, advice.order)
  prove played.refusal(move) is none
  @play(hidden, :ask_apprentice(advice.order))
  true
}

fn after(take played: Game, move: Move) -> Game {
  played.play(move)
  played
}

// An open game is kept, since another tab may have begun it.
pub fn Attempt.restart(edit self, hidden: Frozen<Puzzle>) {
  claim @stars == old @stars and @has_ended(hidden) == (old self).has_ended(hidden)
  claim if (old self).replay(hidden).is_over() {
    @moves.is_empty() and @is_practice(Game(hidden))
  } else {
    identical(self, old self)
  }

  if not @replay(hidden).is_over() { return }
  @moves.clear()
  @stage = :practice
}

// Once the typo has been shown, nothing that's played changes the case's stars. Each step is a
// move, or none for Play again. This is here for its claim, since a proof fn can't make moves.
fn Attempt.play_on(edit self, hidden: Frozen<Puzzle>, steps: [Move?]) {
  spec seen = old self
  claim if seen.replay(hidden).answer() is not none { @stars == seen.stars }

  // Nobody can earn a star from a name in the list of cases.
  claim if seen.faulty_cell(hidden) returns some(_) { @stars == seen.stars }

  for step in steps {
    invariant if seen.has_ended(hidden) { @has_ended(hidden) and @stars == seen.stars }

    if step is some(move) { @play(hidden, move) } else { @restart(hidden) }
  }
}
