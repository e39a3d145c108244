// Sets what a guess would have given beside what the locked copy gave, for each trial.
import fields
import extra/data_table
import ../rules/evidence { Reading, Trial }
import ../rules/game { Game }
import ../rules/sheet { Change, Sheet }
import ../wording

data Line { number: Int, reads: Text, gives: Text, yours: Text, locked: Text, fits: Bool }
Line is fields.Fields

// `guess` is none while what's typed can't be read.
pub view Working(played: Game, at: Size, guess: Change?) {
  live trials = played.trials()
  live lines = List.filled_by(
    @trials.size,
    index => work_out(played.puzzle.sheet, at, guess, index, @trials[index]),
  )
  live columns = [
    data_table.column("number", "Trial", width: 76),
    data_table.column("reads", "The cell reads", sortable: false, cell_class: "wrap"),
    data_table.column("gives", "Yours gives", sortable: false),
    data_table.column("yours", "So you'd see", sortable: false, cell_class: "wrap"),
    data_table.column("locked", "Locked copy", sortable: false, cell_class: "wrap"),
  ]
  live table = data_table.table(@lines, line => "{line.number}", @columns, default_sort: "-number")

  <data_table.Table table={@table} label="Your formula against each trial" class="working">
    view cell(line, field) {
      if field == "yours" and guess is not none {
        <b class={if line.fits { "yours success" } else { "yours danger" }}>
          "{if line.fits { "✓" } else { "✗" }} {line.yours}"
        </b>
      } else {
        <span
          class.reads={field == "reads"}
          class.gives={field == "gives"}
          class.locked={field == "locked"}
        >
          "{@table.cell_text(line, field)}"
        </span>
      }
    }
  </data_table.Table>
}

fn work_out(plan: Sheet, at: Size, guess: Change?, index: Size, trial: Trial) -> Line {
  // If this cell has the typo then no other does, so the cells that it reads are as they should be.
  right = plan.run(trial.order)
  reads = plan.sources(at)
    .map(source => "{plan.cells[source].name} {wording.number(right[source])}")
    .join(", ")
  blank = Line {
    number: index + 1,
    reads,
    gives: "–",
    yours: "–",
    locked: describe(plan, trial.readings),
    fits: false,
  }

  change = guess else return blank

  values = plan.run_with(change, trial.order)
  Line {
    ..blank,
    gives: wording.amount(plan.cells[at], values[at]),
    yours: describe(plan, trial.readings.map(reading => Reading {
      cell: reading.cell,
      value: values[reading.cell],
    })),
    fits: evidence.explains(plan, change, trial),
  }
}

fn describe(plan: Sheet, readings: [Reading]) -> Text {
  readings.map(reading => wording.amount(plan.cells[reading.cell], reading.value)).join(", ")
}
