part of apprentice

// Whether the order would come out right, if the locked copy had this change.
spec fn overlooks(ahead: Outlook, order: Order, change: Change) -> Bool {
  opaque
  if ahead.sheet.run(order) returns right
      and ahead.only_visible(right) returns shown
      and ahead.result_with(change, order) returns got {
    got == shown
  }
}

// A count in a proof needs a test that can't panic.
spec fn is_known_dormant(change: Change, right: [Value]) -> Bool {
  change.is_dormant(right) returns _ and change.is_dormant(right)
}

// The typos that an order overlooks are all in one group.
proof fn overlooked_are_left(ahead: Outlook, sorted: [Change], order: Order) {
  require is_permutation(sorted, ahead.left)
  require ahead.only_visible(ahead.sheet.run(order)) returns _
  claim if ahead.worst_case(order) returns worst {
    sorted.count(change => overlooks(ahead, order, change)) <= worst
  }

  if ahead.worst_case(order) returns _ {
    shown = ahead.only_visible(ahead.sheet.run(order))
    prove every change in ahead.left {
      overlooks(ahead, order, change) == (ahead.result_with(change, order) == shown)
    }

    prove ahead.left.count(change => overlooks(ahead, order, change))
      == ahead.group_size(order, shown)
  }
}
