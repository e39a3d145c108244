// How a case came out, and what the faulty cell really said.
import ../progress/games
import ../rules/casebook { CaseNumber }
import ../rules/game { Game }
import ../rules/orders { Order }
import ../wording
import ./formula_text { FormulaText }
import ./practice_note { PracticeNote }
import ./stars { Stars }

// `on.pick` gets the lost slip's order, if the player wants it on the sheet.
pub view Ending(number: CaseNumber, played: Game, is_practice: Bool, on.pick: Order, on.restart) {
  typo = played.answer() else return
  cell = played.puzzle.sheet.cells[typo.change.cell]
  own = cell.formula() else return

  <p class="result">
    if played.outcome == :solved and not is_practice { <Stars count={games.stars(number)}/> }
    <span>{summary(played)} " The typo was in " <b>{cell.name}</b> "."</span>
  </p>
  if is_practice { <PracticeNote/> }
  <dl>
    <dt>"Should say"</dt>
    <dd><FormulaText shown={own} marked={[typo.position]}/></dd>
    <dt>"Really says"</dt>
    <dd><FormulaText shown={typo.change.formula} marked={[typo.position]}/></dd>
  </dl>
  <LookingBack played={played} on.pick={on.pick(value)}/>
  <div class="row">
    <a class="button primary" href="?case={number % casebook.last_case + 1}">"Next case"</a>
    <button on.click={on.restart()}>"Play again"</button>
  </div>
}

view LookingBack(played: Game, on.pick: Order) {
  told = played.hindsight() else return
  verb = if told.exposing == 1 { "shows" } else { "show" }

  <p class="hindsight">
    "{told.exposing.with_commas()} of {told.legal.with_commas()} orders {verb} this typo."
    " The lost slip was for "
    <button class="link" on.click={on.pick(told.slip)}>
      {wording.order(played.puzzle.sheet, told.slip)}
    </button>
    "."
  </p>
}

fn summary(played: Game) -> Text {
  match played.outcome {
    :solved => "Solved, with {played.coins.with_noun("coin", "coins")} left."
    :out_of_coins => "That was wrong, and you couldn't pay the fine."
    :gave_up | :open => "You gave up."
  }
}
