// What an order could show, before it's run. Nothing here knows which typo was planted.
import ./expression { Value }
import ./orders { Order }
import ./sheet { Change, Sheet }

part proofs/outlook

// The typos that are left, and the cells whose values a trial shows.
pub data Outlook { sheet: Sheet, left: List<Change>, visible: List<Size> }

// What a trial would show, if the locked copy had this change.
pub fn Outlook.result_with(self, change: Change, order: [Int]) -> List<Value> {
  @only_visible(@sheet.run_with(change, order))
}

pub fn Outlook.only_visible(self, values: [Value]) -> List<Value> {
  @visible.map(cell => values[cell])
}

// How many of the typos left would give this result.
pub spec fn Outlook.group_size(self, order: [Int], shown: [Value]) -> Int {
  @left.count(change => @result_with(change, order) == shown)
}

// The most typos that this order could leave.
pub fn Outlook.worst_case(self, order: [Int]) -> Int {
  claim every shown: List<Value> { @group_size(order, shown) <= result }
  claim if @left.is_empty() {
    result == 0
  } else {
    any change in @left { @group_size(order, @result_with(change, order)) == result }
  }

  claim every change in @left { @result_with(change, order) returns _ }

  var groups = Map<List<Value>, Int>(), largest = 0
  for at, change in @left {
    invariant every shown: List<Value> {
      (groups.get(shown) else 0) == @left[..at].count(done => @result_with(done, order) == shown)
        and (groups.get(shown) else 0) <= largest
    }

    invariant if at == 0 {
      largest == 0
    } else {
      any done in @left[..at] { groups.get(@result_with(done, order)) == largest }
    }

    edit size = groups.get_or_insert(@result_with(change, order), 0)
    size += 1
    largest = max(largest, size)
  }

  largest
}

// Whether no legal order's totals tell any of the typos left apart. The peeked cell doesn't count,
// since an accusation is judged by the totals.
pub fn Outlook.is_settled(self) -> Bool {
  claim result == every order: Order {
    if @sheet.is_legal(order) { @totals_agree(order) }
  }

  @left.size <= 1 or @sheet.legal_orders().all(order => @agrees_on(order))
}

pub spec fn Outlook.totals_agree(self, order: [Int]) -> Bool {
  every one in @left {
    every other in @left {
      if @sheet.totals_with(one, order) returns first
          and @sheet.totals_with(other, order) returns second {
        first == second
      }
    }
  }
}

fn Outlook.agrees_on(self, order: [Int]) -> Bool {
  claim result == @totals_agree(order)

  first = @left.first() else return true
  values = @sheet.run_with(first, order)

  prove every other in @left {
    if @sheet.run_with(other, order) returns got
        and other.cell == first.cell
        and other.is_dormant(values) returns true {
      got == values
    }
  } by {
    sheet.twins_agree(@sheet, first, other, order, @sheet.cells.size)
  }

  // Typos that no total parts mostly agree in their own cell, which is far quicker to see.
  @left.all(
    other => (other.cell == first.cell and other.is_dormant(values))
      or @sheet.totals_with(other, order) == @sheet.only_totals(values)
  )
}

pub spec fn Outlook.shows_totals(self) -> Bool {
  every cell in 0..@sheet.cells.size {
    if @sheet.is_total(cell) { @visible.has(cell) }
  }
}
