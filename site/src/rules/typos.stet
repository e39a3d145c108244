// The typos that a sheet is allowed to have. Each one changes a single token of a single formula.
import ./expression { Comparison }
import ./formula
import ./numbers { Whole }
import ./sheet { Change, Sheet }
import ./tokens { Token }

// `position` is that of the token that was mistyped.
pub data Typo { change: Change, position: Size }

pub fn allowed(plan: Sheet) -> List<Typo> {
  claim every typo in result { plan.cells.get(typo.change.cell)?.formula() is not none }

  plan.formula_cells().flat_map(cell => in_cell(plan, cell))
}

fn in_cell(plan: Sheet, cell: Size) -> List<Typo> {
  claim every typo in result { typo.change.cell == cell }

  own = plan.cells[cell].formula() else return []
  names = plan.names_left_of(plan.cells[cell].column)
  var found = List<Typo>()
  for position, token in own.tokens {
    for wrong in mistyped_tokens(plan, token) {
      var typed = copy own.tokens
      typed[position] = wrong

      // A spreadsheet would have refused a formula that it couldn't read, so that's no typo.
      mistyped = formula.from_tokens(typed, names) catch _ { continue }
      found.push(Typo { change: Change { cell, formula: mistyped }, position })
    }
  }

  found
}

// What someone might have typed in place of this token.
fn mistyped_tokens(plan: Sheet, token: Token) -> List<Token> {
  match token {
    :number(number) => mistyped_numbers(number).map(other => Token.number(other))
    :name(name) => neighbors(plan, name).map(other => Token.name(other))
    :operator(:plus) => [:operator(:minus), :operator(:times)]
    :operator(:minus | :times) => [:operator(:plus)]
    :comparison(own) =>
      Comparison.all.filter(other => other != own).map(other => Token.comparison(other))
    :function(:min) => [:function(:max)]
    :function(:max) => [:function(:min)]
    :function(:round_up) => [:function(:round_down), :function(:round)]
    :function(:round_down) => [:function(:round_up), :function(:round)]
    :function(:round) => [:function(:round_up), :function(:round_down)]
    :function(:choose) | :mark(_) => []
  }
}

// One digit is wrong, dropped, doubled or swapped with the next, or a zero is added at the end.
fn mistyped_numbers(number: Whole) -> List<Whole> {
  digits = "{number}"
  var spellings: List<Text> = ["{digits}0"]
  for at in 0..digits.size {
    (before, digit, after) = (digits[..at], digits[at..at + 1], digits[at + 1..])
    for other in 0..=9 { spellings.push("{before}{other}{after}") }
    spellings.push("{before}{after}")
    spellings.push("{before}{digit}{digit}{after}")
    if not after.is_empty() { spellings.push("{before}{after[..1]}{digit}{after[1..]}") }
  }

  var found = List<Whole>()
  for spelling in spellings {
    if spelling.to_int() is some(read_back) and Whole.of(read_back) is some(other) {
      if other != number and not found.has(other) { found.push(other) }
    }
  }

  found
}

// The names of the cells just above and just below this one.
fn neighbors(plan: Sheet, name: Str) -> List<Text> {
  meant = plan.cells[plan.find(name) else panic("a formula names a cell that isn't on its sheet")]
  plan.cells
    .filter(cell => cell.column == meant.column and (cell.row - meant.row).abs() == 1)
    .map(cell => cell.name)
}

// Gives none unless that cell exists, and the text is one of its allowed typos, tidily written.
pub fn find(plan: Sheet, name: Str, text: Str) -> Typo? {
  in_cell(plan, try plan.find(name)).first_where(typo => typo.change.formula.text() == text)
}
