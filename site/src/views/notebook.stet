// The table of every order that has been run.
import fields
import extra/data_table
import ../rules/evidence { Trial }
import ../rules/game { Game }
import ../rules/orders { Order }
import ../rules/sheet { Sheet }
import ../wording

data Line { number: Int, order: Text }
Line is fields.Fields

// `on.pick` gets an order that the player wants back on the sheet.
pub view Notebook(played: Game, on.pick: Order) {
  live trials = played.trials()
  live lines = List.filled_by(@trials.size, at => Line {
    number: at + 1,
    order: wording.order(played.puzzle.sheet, @trials[at].order),
  })

  live columns = columns_for(played)
  live table = data_table.table(@lines, line => "{line.number}", @columns, default_sort: "-number")

  <section class="panel notebook">
    <h2>"Notebook"</h2>
    if @trials.is_empty() {
      <p class="muted">
        "Every order that you run is written down here, with the totals that came out."
      </p>
    } else {
      <data_table.Table table={@table} label="Trials">
        view cell(line, field) {
          trial = @trials.get(line.number - 1) else return
          match field {
            "number" => "{line.number}"
            "order" => {
              <button class="link" on.click={on.pick(trial.order)}>{line.order}</button>
              if played.apprentice_orders.has(trial.order) {
                " "
                <small class="muted">"by the apprentice"</small>
              }
            }
            else => <ReadingCell plan={played.puzzle.sheet} trial={trial} name={field}/>
          }
        }
      </data_table.Table>
    }
  </section>
}

// There's a column for each cell that the player can see, named as the cell is.
fn columns_for(played: Game) -> List<data_table.Column> {
  plan = played.puzzle.sheet
  seen =
    plan.formula_cells().filter(cell => played.is_visible(cell)).map(cell => plan.cells[cell].name)
  [
    data_table.column("number", "Trial", width: 84),
    data_table.column("order", "Order", sortable: false, cell_class: "wrap"),
  ] + seen.map(name => data_table.column(name, name, cell_class: "wrap", has_data: false))
}

view ReadingCell(plan: Sheet, trial: Trial, name: Text) {
  at = plan.find(name) else return
  reading = trial.reading(at) else return
  right = plan.run(trial.order)[at]

  <span class="reading">
    if reading.value == right {
      "{wording.amount(plan.cells[at], right)}"
    } else {
      <b class="danger">{wording.amount(plan.cells[at], reading.value)}</b>
      <span class="muted">", not {wording.amount(plan.cells[at], right)}"</span>
    }
  </span>
}
