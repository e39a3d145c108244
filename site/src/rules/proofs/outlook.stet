part of outlook

// An order whose totals part two typos rules out at least one, whatever it shows.
pub proof fn telling_order_helps(ahead: Outlook, order: Order) {
  claim if ahead.shows_totals()
      and not ahead.totals_agree(order)
      and ahead.worst_case(order) returns worst {
    worst < ahead.left.size
  }

  if ahead.shows_totals() and ahead.worst_case(order) returns worst and worst >= ahead.left.size {
    prove every one in ahead.left {
      every other in ahead.left {
        if ahead.sheet.totals_with(one, order) returns first
            and ahead.sheet.totals_with(other, order) returns second {
          first == second
        }
      }
    } by {
      result_has_totals(ahead, one, other, order)
    }
  }
}

proof fn result_has_totals(ahead: Outlook, one: Change, other: Change, order: Order) {
  require ahead.shows_totals()
  require ahead.result_with(one, order) returns _ and ahead.result_with(other, order) returns _
  require ahead.result_with(one, order) == ahead.result_with(other, order)
  claim ahead.sheet.totals_with(one, order) == ahead.sheet.totals_with(other, order)

  // A trial shows the last column, and that's what the totals are.
  plan = ahead.sheet
  sheet.totals_are_last_column(plan, plan.run_with(one, order), plan.run_with(other, order))
}

pub proof fn has_result(ahead: Outlook, change: Change, order: Order) {
  require ahead.left.has(change) and ahead.worst_case(order) returns _
  claim ahead.result_with(change, order) returns _

  // Naming the worst case brings in its claims.
  if ahead.worst_case(order) returns worst { prove worst >= 0 }
}
