part of game

// The typos that an order leaves are all in the real typo's group.
pub proof fn forecast_holds(before: Game, later: Game, order: Order) {
  require later.puzzle == before.puzzle and later.orders == before.orders + [order]
  require later.peeked == before.peeked and later.misses == before.misses
  claim if before.outlook() returns ahead
      and ahead.worst_case(order) returns worst
      and later.outlook() returns next {
    next.left.size <= worst
  }

  if before.outlook() returns ahead
      and ahead.worst_case(order) returns _
      and later.outlook() returns next {
    truth = before.puzzle.planted.change
    prove ahead.left.has(truth)
    outlook.has_result(ahead, truth, order)
    prove later.orders.has(order)
    prove later.trials() returns _
    prove every cell in ahead.visible { ahead.visible.has(cell) and before.is_visible(cell) }
    prove every cell in ahead.visible { later.is_visible(cell) }
    shown = ahead.result_with(truth, order)
    prove every typo in before.puzzle.allowed {
      if later.could_be(typo.change) { before.could_be(typo.change) }
    } by {
      fits_earlier_results(before, later, order, typo.change)
    }

    prove every typo in before.puzzle.allowed {
      if later.could_be(typo.change) { ahead.result_with(typo.change, order) == shown }
    } by {
      prove ahead.left.has(typo.change)
      outlook.has_result(ahead, typo.change, order)
      gives_true_result(later, ahead, order, typo.change)
    }

    allowed = before.puzzle.allowed
    prove every count in 0..=allowed.size {
      allowed[..count].filter(typo => later.could_be(typo.change)).size
        <= allowed[..count]
          .filter(typo => before.could_be(typo.change))
          .map(typo => typo.change)
          .count(change => ahead.result_with(change, order) == shown)
    }

    prove next.left.size == allowed.filter(typo => later.could_be(typo.change)).size
    prove ahead.group_size(order, shown)
      == allowed
        .filter(typo => before.could_be(typo.change))
        .map(typo => typo.change)
        .count(change => ahead.result_with(change, order) == shown)
    prove next.left.size <= ahead.group_size(order, shown)
  }
}

// Every typo left agrees on an order that has been run, so the apprentice never picks one.
pub proof fn repeat_rules_out_nothing(game: Game, order: Order) {
  claim if game.orders.has(order)
      and game.outlook() returns ahead
      and ahead.worst_case(order) returns worst {
    worst >= ahead.left.size
  }

  if game.orders.has(order) and game.outlook() returns ahead and ahead.worst_case(order) returns _ {
    outlook.has_result(ahead, game.puzzle.planted.change, order)
    prove game.trials() returns _
    prove every cell in ahead.visible { ahead.visible.has(cell) and game.is_visible(cell) }
    shown = ahead.result_with(game.puzzle.planted.change, order)
    prove every change in ahead.left { game.could_be(change) }
    prove every change in ahead.left { ahead.result_with(change, order) == shown } by {
      outlook.has_result(ahead, change, order)
      gives_true_result(game, ahead, order, change)
    }

    prove ahead.group_size(order, shown) == ahead.left.size
  }
}

// The real typo is always left, and some order's totals tell it from any typo in another cell.
proof fn settled_typos_solve(game: Game, ahead: Outlook) {
  require game.outlook() returns _
  require ahead == game.outlook()

  spec all_agree = every order: Order {
    if ahead.sheet.is_legal(order) { ahead.totals_agree(order) }
  }

  claim if game.can_work_out_totals() {
    all_agree == every typo in game.puzzle.allowed {
      if game.could_be(typo.change) { is_right(game.puzzle.value, typo.change) }
    }
  }

  if game.can_work_out_totals() {
    prove every typo in game.puzzle.allowed {
      if game.could_be(typo.change) { ahead.left.has(typo.change) }
    }

    prove every change in ahead.left {
      any typo in game.puzzle.allowed { typo.change == change and game.could_be(typo.change) }
    }

    prove every typo in game.puzzle.allowed {
      if all_agree and ahead.left.has(typo.change) { is_right(game.puzzle.value, typo.change) }
    }

    prove if every change in ahead.left { is_right(game.puzzle.value, change) } { all_agree }
  }
}

proof fn fits_earlier_results(before: Game, later: Game, order: Order, change: Change) {
  require later.puzzle == before.puzzle and later.orders == before.orders + [order]
  require later.peeked == before.peeked and later.misses == before.misses
  require before.trials() returns _ and later.trials() returns _
  require evidence.explains_all(before.puzzle.sheet, change, before.trials()) returns _
  require later.could_be(change)
  claim before.could_be(change)

  prove every at, trial in before.trials() { later.trials()[at] == trial }
}

proof fn gives_true_result(game: Game, ahead: Outlook, order: Order, change: Change) {
  require game.orders.has(order) and ahead.sheet == game.puzzle.sheet
  require every cell in ahead.visible { game.is_visible(cell) }
  require game.trials() returns _
  require game.could_be(change)
  require ahead.result_with(change, order) returns _
  require ahead.result_with(game.puzzle.planted.change, order) returns _
  claim ahead.result_with(change, order) == ahead.result_with(game.puzzle.planted.change, order)

  index = game.orders.find(order) else return
  trial = game.trials()[index]
  if ahead.sheet.run_with(change, trial.order) returns got
      and ahead.sheet.run_with(game.puzzle.planted.change, trial.order) returns real {
    prove every cell in ahead.visible { trial.reading(cell) == Reading { cell, value: real[cell] } }
    prove every cell in ahead.visible { got[cell] == real[cell] }
  }
}
