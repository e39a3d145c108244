// How the page writes the sheet's numbers.
import ./rules/expression { Value }
import ./rules/numbers { Whole }
import ./rules/sheet { Cell, Sheet }

// A spreadsheet shows this for a number that's out of range.
const out_of_range = "#NUM!"

pub fn amount(cell: Cell, value: Value) -> Text {
  number = value else return out_of_range
  match cell.unit {
    :count(one, many) => "{number.with_commas()} {if number == 1 { one } else { many }}"
    :dollars => "${number.with_commas()}"
    :grams => "{number.with_commas()} g"
    :percent => "{number}%"
  }
}

pub fn order(plan: Sheet, amounts: [Int]) -> Text {
  List.filled_by(amounts.size, at => amount(plan.cells[at], Whole.of(amounts[at]))).join(", ")
}

pub fn column_letter(column: Int) -> Text { "ABCDEFGH"[column..column + 1] }

pub fn address(cell: Cell) -> Text { "{column_letter(cell.column)}{cell.row + 1}" }
