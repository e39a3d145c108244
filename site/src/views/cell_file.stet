// The dialog for one cell, where the player can peek at it or accuse it.
import icons { Icon }
import widgets/dialog
import ../progress/store
import ../rules/game { Game, Move }
import ../wording
import ./accusation { Accusation }
import ./coins { Coins }
import ./dialog_top { DialogTop }
import ./formula_text { FormulaText }

pub view CellFile(played: Game, at: Size, edit guess: Text, on.move: Move, on.close) {
  live suspicion = played.suspicion(at)
  live marked: List<Size> = if store.shows_marks { @suspicion.doubted_tokens() } else { [] }

  cell = played.puzzle.sheet.cells[at]
  own = cell.formula() else return

  <dialog.Dialog class="cell-file" aria-label="The {cell.name} cell" on.close={on.close()}>
    <div class="contents">
      <DialogTop on.close={on.close()}>
        <hgroup>
          <h2><small>{wording.address(cell)}</small>{cell.name}</h2>
          <p>{cell.about}</p>
        </hgroup>
      </DialogTop>
      <div>
        <b>"It should say"</b>
        <div class="intended"><FormulaText shown={own} marked={@marked}/></div>
        <p class="standing">
          if played.is_called_innocent(at) {
            "The baker cleared this cell, so none of its {@suspicion.allowed_count} possible typos is left."
          } else if @suspicion.is_cleared() {
            "Cleared. None of its {@suspicion.allowed_count} possible typos explains your results."
          } else {
            "{@suspicion.left.size} of its {@suspicion.allowed_count} possible typos could explain your results so far."
          }
        </p>
      </div>
      // A wrong accusation can clear its own cell, and the player still has to be told of the fine.
      if not @suspicion.is_cleared() or played.misses.any(miss => miss.guess.cell == at) {
        <Accusation
          played={played}
          at={at}
          guess={edit @guess}
          on.accuse={on.move(:accuse(at, @guess))}
        />
      }
      if played.puzzle.sheet.is_middle(at) {
        <Peek played={played} at={at} on.peek={on.move(:peek(at))}/>
      }
    </div>
  </dialog.Dialog>
}

view Peek(played: Game, at: Size, on.peek) {
  <div class="peek">
    <Icon name={icons.eye}/>
    if played.peeked is some(peeked) {
      <p>
        "You've spent your peek on {played.puzzle.sheet.cells[peeked].name}. Its values are on the sheet and in the notebook."
      </p>
    } else if played.refusal(:peek(at)) == :too_dear {
      <p>"A peek costs {game.peek_price} coins, which is more than you have left."</p>
    } else {
      <p>"See this cell's value in the locked copy, for every trial. You get one peek a case."</p>
      <button aria-label="Peek" on.click={on.peek()}>
        "Peek"
        <Coins count={game.peek_price}/>
      </button>
    }
  </div>
}
