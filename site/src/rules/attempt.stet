// What's kept of one case: the moves of its latest game, and its stars.
import json { Json }
import ./game { Game, Move }
import ./puzzle { Puzzle }

// The stars are kept too, so that listing the cases doesn't have to play them all.
pub type Attempt { pub readonly moves: List<Move> = [], pub readonly stars: Int = 0 }

pub Attempt is Json

pub fn Attempt.new() -> Attempt { Attempt {} }

// Whether the case's first game has ended, which shows the typo.
spec fn Attempt.has_ended(self, hidden: Frozen<Puzzle>) -> Bool {
  @stars > 0 or game.replay(hidden, @moves).is_over()
}

// Makes the move in the latest game, unless it's refused.
pub fn Attempt.play(edit self, hidden: Frozen<Puzzle>, move: Move) {
  claim if (old self).has_ended(hidden) { @has_ended(hidden) and @stars == old @stars }

  var played = game.replay(hidden, @moves)
  if played.refusal(move) is not none { return }
  played.play(move)
  @moves.push(move)
  @stars = max(@stars, played.stars())
}

// An open game is kept, since another tab may have begun it.
pub fn Attempt.restart(edit self, hidden: Frozen<Puzzle>) {
  claim @stars == old @stars and @has_ended(hidden) == (old self).has_ended(hidden)

  if game.replay(hidden, @moves).is_over() { @moves.clear() }
}

// Each step is a move, or none for Play again.
spec fn Attempt.after(self, hidden: Frozen<Puzzle>, steps: [Move?]) -> Attempt {
  step = steps.last() else return self
  var later = @after(hidden, steps[..steps.size - 1])
  if step is some(move) { later.play(hidden, move) } else { later.restart(hidden) }
  later
}

// Once the typo has been shown, nothing that's played changes the case's stars.
pub proof fn shown_typo_earns_nothing(seen: Attempt, hidden: Frozen<Puzzle>, steps: [Move?]) {
  require game.replay(hidden, seen.moves).answer() is not none
  claim seen.after(hidden, steps).stars == seen.stars
  claim seen.after(hidden, steps).has_ended(hidden)

  if steps.size > 0 {
    shown_typo_earns_nothing(seen, hidden, steps[..steps.size - 1])
  }
}
