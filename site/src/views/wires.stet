// The lines that join each cell to the cells that read it. They're drawn on a grid that's stretched
// over the board, where a column is 100 wide and the whole board is 400 high.
import ../rules/sheet { Sheet }

const column_width = 100
const board_height = 400

// The margin at each side of a cell. board.css gives the same figure, as a percentage.
const margin = 8

data Wire { from: Size, to: Size }

pub view Wires(plan: Sheet, lit: Size?) {
  live wires = plan.formula_cells().flat_map(to => plan.sources(to).map(from => Wire { from, to }))

  <svg
    class="wires"
    viewBox="0 0 {(plan.last_column() + 1) * column_width} {board_height}"
    preserveAspectRatio="none"
    aria-hidden="true"
  >
    for i, wire in @wires key i {
      <path d={route(plan, wire)} class.lit={lit == wire.from or lit == wire.to}/>
    }
  </svg>
}

// The cells of a column share its height equally.
fn middle_height(plan: Sheet, cell: Size) -> Int {
  found = plan.cells[cell]
  (2 * found.row + 1) * board_height / (2 * plan.cells_in(found.column).size)
}

// A wire that skips a column runs along a gap between the rows, so that it's never behind a cell.
fn route(plan: Sheet, wire: Wire) -> Text {
  (source, target) = (plan.cells[wire.from], plan.cells[wire.to])
  (start_x, start_y) = ((source.column + 1) * column_width - margin, middle_height(plan, wire.from))
  (end_x, end_y) = (target.column * column_width + margin, middle_height(plan, wire.to))
  start = "M{start_x} {start_y}"
  if target.column == source.column + 1 { return "{start} {bend(start_x, start_y, end_y)}" }

  // Wires from different cells take different lanes of a gap.
  lane = nearest_gap(plan, (start_y + end_y) / 2) + (wire.from % 3 - 1) * 4
  turn_x = end_x - 2 * margin
  "{start} {bend(start_x, start_y, lane)} H{turn_x} {bend(turn_x, lane, end_y)}"
}

fn nearest_gap(plan: Sheet, height: Int) -> Int {
  rows = plan.cells_in(1).size
  gap = ((2 * height * rows + board_height) / (2 * board_height)).clamp(1, rows - 1)
  gap * board_height / rows
}

// An S-shaped curve across the space between two columns.
fn bend(x: Int, from_y: Int, to_y: Int) -> Text {
  "C{x + margin} {from_y} {x + margin} {to_y} {x + 2 * margin} {to_y}"
}
