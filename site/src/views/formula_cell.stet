// One cell of the board that has a formula.
import icons { Icon }
import ../progress/store
import ../rules/evidence { Suspicion }
import ../rules/expression { Value }
import ../rules/game { Game }
import ../rules/orders { Order }
import ../rules/switches { Switch }
import ../wording
import ./formula_text { FormulaText }

// `order` is the one that's typed in, or none while that isn't legal.
pub view FormulaCell(played: Game, at: Size, order: Order?, on.examine) {
  live suspicion = played.suspicion(at)
  live values: List<Value>? = order.map(amounts => played.puzzle.sheet.run(amounts))

  cell = played.puzzle.sheet.cells[at]
  own = cell.formula() else return

  typo = if played.answer()?.change.cell == at { played.answer() } else { none }
  shown = typo?.change.formula else own

  <div
    class="cell"
    class.cleared={not played.is_over() and @suspicion.is_cleared()}
    class.culprit={typo is not none}
  >
    <div class="heading">
      <b>{cell.name}</b>
      <span class="should">
        if @values is some(values) { {wording.amount(cell, values[at])} } else { "–" }
      </span>
    </div>
    <div class="formula">
      if typo is some(found) {
        <FormulaText shown={shown} marked={[found.position]}/>
      } else if played.is_over() or not store.shows_marks {
        <FormulaText shown={shown}/>
      } else {
        <FormulaText shown={shown} marked={@suspicion.doubted_tokens()}/>
      }
    </div>
    if @values is some(values) {
      <Lamps lamps={switches.in_formula(shown.expression, values)}/>
    }
    if played.is_visible(at) or played.is_over() {
      <Readout played={played} at={at} order={order}/>
    }
    if typo is not none { <span class="tag">"The typo"</span> }
    if not played.is_over() {
      <Tag suspicion={@suspicion}/>
      <button
        type="button"
        class="plain examine"
        aria-label="Examine {cell.name}"
        on.click={on.examine()}
      ></button>
    }
  </div>
}

view Lamps(lamps: List<Switch>) {
  <div class="lamps">
    for i, lamp in lamps key i {
      <span class="lamp" class.on={lamp.is_on}>
        {lamp.kind.label}
        <span class="sr-only">
          if lamp.is_on { " on" } else { " off" }
        </span>
      </span>
    }
  </div>
}

// What the locked copy shows in this cell, once the order has been run.
view Readout(played: Game, at: Size, order: Order?) {
  plan = played.puzzle.sheet

  if order is some(amounts) and played.reading(amounts, at) is some(reading) {
    is_right = reading.value == plan.run(amounts)[at]
    <div class="readout" class.right={is_right} class.wrong={not is_right}>
      <span>"Locked copy"</span>
      <b>{wording.amount(plan.cells[at], reading.value)}</b>
      <Icon name={if is_right { icons.check } else { icons.x }}/>
    </div>
  } else {
    <div class="readout"><span>"Locked copy"</span> <b>"?"</b></div>
  }
}

view Tag(suspicion: Suspicion) {
  <span class="tag">
    if suspicion.is_cleared() {
      "Cleared"
    } else {
      "{suspicion.left.size.with_noun("typo fits", "typos fit")}"
    }
  </span>
}
