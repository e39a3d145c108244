// Everything that's on the screen for one case.
import ../progress
import ../rules/casebook { CaseNumber }
import ../rules/game { Game, Move }
import ./board { Board }
import ./run_bar { RunBar }

pub view Desk(number: CaseNumber) {
  live hidden = Frozen.of(casebook.open(number))
  live moves = progress.moves(number)
  live played = game.replay(@hidden, @moves)
  var draft = first_draft(@played)

  fn play(move: Move) { progress.play(number, @hidden, move) }

  <main>
    <form
      class="panel"
      aria-label="Trial order"
      on.submit={play(:try_order(@draft.filter_map(amount => amount)))}
    >
      <Board played={@played} draft={edit @draft}/>
      <RunBar played={@played} draft={@draft}/>
    </form>
  </main>
}

// A player who comes back finds their last order, and a new one finds a small order.
fn first_draft(played: Game) -> List<Int?> {
  small =
    played.puzzle.sheet.limits().map(limits => limits.least + (limits.most - limits.least) / 4)
  (played.orders.last() else small).map(amount => some(amount))
}
