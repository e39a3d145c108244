// A sheet is a grid of cells. The first column holds the order, the last holds the totals, and
// each formula reads only the columns to its left.
import ./expression { Value }
import ./formula { Formula }
import ./numbers { Whole }
import ./orders { Limits, Order }

pub type Unit = count(one: Text, many: Text) | dollars | grams | percent

pub type Content = input(Limits) | formula(Formula)

pub data Cell { name: Text, about: Text, unit: Unit, column: Int, row: Int, content: Content }

// The cells are listed column by column, and elsewhere a cell is known by its position here.
pub type Sheet { pub readonly title: Text, pub readonly cells: List<Cell> = [] }
  claim every later in 0..@cells.size {
    every earlier in 0..later { @cells[earlier].column <= @cells[later].column }
  }

pub fn Sheet.new(title: Str) -> Sheet { Sheet { title } }

pub fn Sheet.add(edit self, cell: Cell) {
  require cell.column >= @last_column()

  @cells.push(cell)
}

// A formula that stands in for one cell's own. It may be a typo, or the player's guess at one.
pub data Change { cell: Size, formula: Formula }

// Whether this formula gives just what its cell already holds, and so changes nothing.
pub fn Change.is_dormant(self, values: [Value]) -> Bool {
  @formula.expression.value(values[..@cell]) == values[@cell]
}

pub fn Cell.formula(self) -> read Formula? {
  if @content is :formula(found) { found } else { none }
}

pub fn Sheet.limits(self) -> List<Limits> {
  @cells.filter_map(cell => if cell.content is :input(limits) { some(limits) } else { none })
}

pub fn Sheet.is_legal(self, order: [Int]) -> Bool { orders.is_legal(order, @limits()) }

pub fn Sheet.legal_orders(self) -> List<Order> { orders.all_legal(@limits()) }

pub fn Sheet.last_column(self) -> Int { @cells.last()?.column else 0 }

pub fn Sheet.is_total(self, cell: Int) -> Bool { @cells.get(cell)?.column == @last_column() }

pub fn Sheet.is_middle(self, cell: Int) -> Bool {
  @cells.get(cell) is some(found) and 0 < found.column < @last_column()
}

pub fn Sheet.positions(self) -> List<Size> { List.filled_by(@cells.size, cell => cell) }

pub fn Sheet.total_cells(self) -> List<Size> { @positions().filter(cell => @is_total(cell)) }

pub fn Sheet.formula_cells(self) -> List<Size> {
  @positions().filter(cell => @cells[cell].content is :formula(_))
}

pub fn Sheet.find(self, name: Str) -> Size? { @cells.find_where(cell => cell.name == name) }

// The names that a formula in this column may use.
pub fn Sheet.names_left_of(self, column: Int) -> List<Text> {
  @cells.filter(cell => cell.column < column).map(cell => cell.name)
}

pub fn Sheet.read_change(self, cell: Size, text: Str) -> Change {
  claim if succeeds { result.cell == cell }

  Change { cell, formula: formula.read(text, @names_left_of(@cells[cell].column)) }
}

// Every cell's value on the sheet as it should be.
pub fn Sheet.run(self, order: [Int]) -> List<Value> {
  claim result.size == @cells.size
  claim every at, cell in @cells { result[at] == cell.value(order, result[..at]) }

  var values = List<Value>()
  for cell in @cells { values.push(cell.value(order, values)) }
  values
}

// Every cell's value on a copy of the sheet that has this change.
pub fn Sheet.run_with(self, change: Change, order: [Int]) -> List<Value> {
  claim result.size == @cells.size
  claim every at, cell in @cells {
    if at == change.cell {
      result[at] == change.formula.expression.value(result[..at])
    } else {
      result[at] == cell.value(order, result[..at])
    }
  }

  var values = List<Value>()
  for position, cell in @cells {
    if position == change.cell {
      values.push(change.formula.expression.value(values))
    } else {
      values.push(cell.value(order, values))
    }
  }

  values
}

fn Cell.value(self, order: [Int], earlier: [Value]) -> Value {
  match @content {
    :input(_) => Whole.of(order[earlier.size])
    :formula(own) => own.expression.value(earlier)
  }
}

pub fn Sheet.totals(self, order: [Int]) -> List<Value> { @only_totals(@run(order)) }

pub fn Sheet.totals_with(self, change: Change, order: [Int]) -> List<Value> {
  @only_totals(@run_with(change, order))
}

// A formula that's only respelled changes no total.
pub proof fn respelling_changes_nothing(plan: Sheet, change: Change, order: [Int]) {
  require plan.cells.get(change.cell)?.formula()?.expression == change.formula.expression
  claim if plan.totals(order) returns right and plan.totals_with(change, order) returns got {
    got == right
  }

  first_cells_agree(plan, change, order, plan.cells.size)
}

proof fn first_cells_agree(plan: Sheet, change: Change, order: [Int], count: Size) {
  require plan.cells.get(change.cell)?.formula()?.expression == change.formula.expression
  require count <= plan.cells.size
  claim if plan.run(order) returns right and plan.run_with(change, order) returns got {
    got[..count] == right[..count]
  }

  if count > 0 { first_cells_agree(plan, change, order, count - 1) }
}

// A change that's dormant on the sheet as it should be changes no cell.
pub proof fn dormant_changes_nothing(plan: Sheet, change: Change, order: [Int], count: Size) {
  require count <= plan.cells.size
  claim if plan.run(order) returns right and plan.run_with(change, order) returns got {
    if change.is_dormant(right) returns true { got[..count] == right[..count] }
  }

  if count > 0 { dormant_changes_nothing(plan, change, order, count - 1) }
}

// Nor does one that's dormant on a copy that has another change in the same cell.
pub proof fn twins_agree(plan: Sheet, one: Change, twin: Change, order: [Int], count: Size) {
  require count <= plan.cells.size
  claim if plan.run_with(one, order) returns first and plan.run_with(twin, order) returns got {
    if twin.cell == one.cell and twin.is_dormant(first) returns true {
      got[..count] == first[..count]
    }
  }

  if count > 0 { twins_agree(plan, one, twin, order, count - 1) }
}

// Two runs have the same totals exactly when they agree in every cell that's a total.
pub proof fn totals_are_last_column(plan: Sheet, one: [Value], other: [Value]) {
  require one.size == plan.cells.size and other.size == plan.cells.size
  claim (plan.only_totals(one) == plan.only_totals(other)) == every cell in 0..plan.cells.size {
    if plan.is_total(cell) { one[cell] == other[cell] }
  }
}

pub fn Sheet.only_totals(self, values: [Value]) -> List<Value> {
  first = @cells.partition_point(cell => cell.column < @last_column())
  values[first..]
}

// The cells that this one's formula names, each once, from left to right in the formula.
pub fn Sheet.sources(self, cell: Size) -> List<Size> {
  own = @cells[cell].formula() else return []
  named = own.tokens.filter_map(token => if token is :name(name) { @find(name) } else { none })
  Set.of(named).keys()
}

pub fn Sheet.cells_in(self, column: Int) -> List<Size> {
  @positions().filter(cell => @cells[cell].column == column)
}
