// How the page writes the sheet's numbers.
import ./rules/expression { Value }
import ./rules/numbers { Whole }
import ./rules/sheet { Cell, Sheet }

// A spreadsheet shows this for a number that's out of range.
const out_of_range = "#NUM!"

pub fn number(value: Value) -> Text { value?.with_commas() else out_of_range }

pub fn amount(cell: Cell, value: Value) -> Text {
  if value is none { return out_of_range }
  match cell.unit {
    :count(one, many) => "{number(value)} {if value == 1 { one } else { many }}"
    :dollars => "${number(value)}"
    :grams => "{number(value)} g"
    :percent => "{number(value)}%"
  }
}

pub fn order(plan: Sheet, amounts: [Int]) -> Text {
  List.filled_by(amounts.size, at => amount(plan.cells[at], Whole.of(amounts[at]))).join(", ")
}

pub fn column_letter(column: Int) -> Text { "ABCDEFGH"[column..column + 1] }

pub fn address(cell: Cell) -> Text { "{column_letter(cell.column)}{cell.row + 1}" }

// Joins words as in "a, b and c".
pub fn listed(words: [Text]) -> Text {
  last = words.last() else return ""
  if words.size == 1 { last } else { "{words[..words.size - 1].join(", ")} and {last}" }
}

expect listed(["a"]) == "a" and listed(["a", "b", "c"]) == "a, b and c"

pub fn names(plan: Sheet, cells: [Size]) -> Text {
  listed(cells.map(cell => plan.cells[cell].name))
}
