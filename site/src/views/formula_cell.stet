// One cell of the board that has a formula.
import ../rules/expression { Value }
import ../rules/sheet { Sheet }
import ../rules/switches { Switch }
import ../wording
import ./formula_text { FormulaText }

// `values` has what every cell should come to, or is none while the order isn't legal.
pub view FormulaCell(plan: Sheet, at: Size, values: List<Value>?) {
  cell = plan.cells[at]
  own = cell.formula() else return

  <div class="cell" data-cell={at}>
    <div class="heading">
      <b>{cell.name}</b>
      <span class="should">
        if values is some(known) { {wording.amount(cell, known[at])} } else { "–" }
      </span>
    </div>
    <div class="formula"><FormulaText shown={own}/></div>
    if values is some(known) {
      <Lamps lamps={switches.in_formula(own.expression, known)}/>
    }
  </div>
}

view Lamps(lamps: List<Switch>) {
  <div class="lamps">
    for i, lamp in lamps key i {
      <span class="lamp" class.on={lamp.is_on}>
        {lamp.kind.label}
        <span class="sr-only">
          if lamp.is_on { " on" } else { " off" }
        </span>
      </span>
    }
  </div>
}
