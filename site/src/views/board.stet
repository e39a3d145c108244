// The sheet itself: the order on the left, the totals on the right, and the wires between.
import ../rules/game { Game }
import ../rules/orders { Limits, Order }
import ../rules/sheet { Cell, Sheet }
import ../wording
import ./formula_cell { FormulaCell }
import ./wires { Wires }

// `draft` is what's in the fields, and `order` is what that comes to.
pub view Board(played: Game, edit draft: List<Int?>, order: Order, on.examine: Size) {
  var pointed_at: Size? = none
  var focused_at: Size? = none
  live legal_order: Order? = if played.puzzle.sheet.is_legal(order) { order } else { none }

  plan = played.puzzle.sheet

  <div class="board">
    <div class="letters" aria-hidden="true">
      for column in 0..=plan.last_column() {
        <div><b>{wording.column_letter(column)}</b>{heading(plan, column)}</div>
      }
    </div>
    <div class="grid">
      <Wires plan={plan} lit={@pointed_at else @focused_at}/>
      for column in 0..=plan.last_column() {
        <div
          class="column"
          class.totals={column == plan.last_column()}
          class.order={column == 0}
          role="group"
          aria-label="{wording.column_letter(column)} · {heading(plan, column)}"
        >
          for at in plan.cells_in(column) {
            <div
              class="slot"
              on.pointerenter={@pointed_at = at}
              on.pointerleave={@pointed_at = none}
              on.focusin={@focused_at = at}
              on.focusout={@focused_at = none}
            >
              match plan.cells[at].content {
                :input(limits) => <InputCell
                  cell={plan.cells[at]}
                  limits={limits}
                  amount={edit @draft[at]}
                />
                :formula(_) => <FormulaCell
                  played={played}
                  at={at}
                  order={@legal_order}
                  on.examine={on.examine(at)}
                />
              }
            </div>
          }
        </div>
      }
    </div>
  </div>
}

fn heading(plan: Sheet, column: Int) -> Text {
  if column == 0 {
    "Your trial order"
  } else if column == plan.last_column() {
    "Totals"
  } else {
    "Middle cells"
  }
}

view InputCell(cell: Cell, limits: Limits, edit amount: Int?) {
  live slid: Int = @amount else limits.least

  <div class="input-cell">
    <label>
      <span>{cell.name}</span>
      <input
        type="number"
        aria-label={cell.name}
        required
        min={limits.least}
        max={limits.most}
        value={edit @amount}
      />
    </label>
    <input
      type="range"
      aria-label="Slide {cell.name}"
      tabindex="-1"
      min={limits.least}
      max={limits.most}
      value={@slid}
      on.input={@amount = value}
    />
    <small>"{cell.about} " <span class="limits">"{limits.least} to {limits.most}."</span></small>
  </div>
}
