import ./bakery { SheetId, shop }
import ./casebook
import ./helpers { shop_with }

const icing = 5
const packing = 7
const bill = 9
const truth = "MAX(boxes, 5)"

fn after(moves: [Move]) -> Game { replay(shop_with("packing", truth), moves) }

fn trials_of_cupcakes(count: Size) -> List<Move> {
  List.filled_by(count, cupcakes => Move.try_order([cupcakes, 8]))
}

test "a trial costs a coin, and shows only the totals" {
  game = after([:try_order([1, 0])])
  expect game.coins == 19
  expect game.trials().map(trial => trial.readings)
    == [[Reading { cell: 8, value: 1 }, Reading { cell: 9, value: 7 }]]
}

test "an order that's illegal or was already tried is refused" {
  game = after([:try_order([1, 0])])
  expect game.refusal(:try_order([1, 0])) == :already_tried
  expect game.refusal(:try_order([37, 0])) == :illegal_order
  expect game.refusal(:try_order([1])) == :illegal_order
  expect game.refusal(:try_order([36, 8])) is none
}

test "a peek shows one middle cell, for trials before it and after it" {
  game = after([:try_order([1, 0]), :peek(packing), :try_order([0, 7])])
  expect game.coins == 16
  expect game.trials().map(trial => trial.reading(packing)?.value) == [5, 7]
  expect game.refusal(:peek(icing)) == :already_peeked
  expect after([]).refusal(:peek(each(0, bill, 99))) == :not_a_middle_cell
}

test "the slip runs the order that was complained about, once" {
  game = after([:find_slip, :find_slip])
  expect game.coins == 14 and game.orders == [game.puzzle.complaint]
}

test "the slip is refused once a trial gives both of the complaint's figures, and not before" {
  // Both typos make the sugar come to two bags instead of one, but the first slip has one cake on
  // it and the second has none.
  (name, text) =
    each(("batter", "cupcakes * 20 + cakes * 157"), ("icing", "IF(cakes >= 3, cakes * 400, 300)"))
  hidden = shop_with(name, text)
  expect replay(hidden, [:try_order([0, 1])]).refusal(:find_slip) == :already_reproduced

  // Nine cupcakes come to two bags, as they should.
  expect replay(hidden, [:try_order([9, 0])]).refusal(:find_slip) is none
}

test "the right accusation ends the game, and costs nothing" {
  game = after([:try_order([1, 0]), :accuse(packing, truth), :try_order([2, 0]), :give_up])
  expect game.outcome == :solved and game.coins == 19 and game.stars() == 3
}

test "a wrong accusation is fined, and the order that disproves it is run" {
  game = after([:accuse(packing, "MAX(boxes, 4)")])
  expect game.outcome == :open and game.coins == 13 and game.orders == [[0, 0]]
}

test "an accusation that's plainly wrong is turned away for free" {
  from_bill = Move.accuse(bill, "price - discount + MAX(packing, 5)")
  game = after([from_bill, :try_order([1, 0])])
  expect game.misses.map(miss => miss.verdict) == [:wrong_cell]
  expect after([from_bill]).refusal(from_bill) == :called_innocent
  disproved = Move.accuse(packing, "MAX(boxes, 4)")
  expect after([disproved]).refusal(disproved) == :contradicted
  expect game.refusal(:accuse(icing, "100")) == :cleared
  expect game.refusal(:accuse(packing, "MAX(boxes, 4)")) == :contradicted
  expect game.refusal(:accuse(packing, "max((boxes),3)")) == :unchanged
  expect game.refusal(:accuse(packing, "MAX(")) is some(:unreadable(_))
  expect game.refusal(:accuse(each(0, 99), "1")) == :not_a_formula_cell
}

test "with an empty purse, a player can still accuse" {
  spent = trials_of_cupcakes(20)
  expect after(spent).refusal(:try_order([1, 0])) == :too_dear
  expect after(spent + [Move.accuse(packing, truth)]).stars() == 1
}

test "a fine that can't be paid loses the game" {
  miss = Move.accuse(packing, "MAX(boxes, 4)")
  paid = after(trials_of_cupcakes(13) + [miss])
  expect paid.outcome == :open and paid.coins == 0
  unpaid = after(trials_of_cupcakes(14) + [miss])
  expect unpaid.outcome == :out_of_coins and unpaid.coins == 0 and unpaid.stars() == 0
}

test "the stars follow the coins that are left" {
  stars = [5, 6, 12, 13].map(
    count => after(trials_of_cupcakes(count) + [Move.accuse(packing, truth)]).stars()
  )
  expect stars == [3, 2, 2, 1]
}

test "whatever is played, the faulty cell stays a suspect and can be named" (moves: List<Move>) {
  var game = after(moves)
  expect not game.suspicion(packing).is_cleared()
  if game.outcome != :open { return }
  game.play(:accuse(packing, truth))
  expect game.outcome == :solved
}

// Each of the accusations makes up for the typo from another cell.
type Clue = order(cupcakes: u8, cakes: u8) | blame_bill | blame_boxes
type Clues = List<Clue> where it.size <= 6

fn typos_left(game: Game) -> Int {
  shop.formula_cells().sum(cell => game.suspicion(cell).left.size)
}

fn cleared_cells(game: Game) -> List<Size> {
  shop.formula_cells().filter(cell => game.suspicion(cell).is_cleared())
}

test "a trial is credited with just what it changed, whichever verdicts come before or after" (
  clues: Clues,
) {
  set_time_limit(120s)
  var game = after([]), lines = List<Findings>()
  for clue in clues {
    (left, cleared) = (typos_left(game), cleared_cells(game))
    game.play(match clue {
      :order(cupcakes, cakes) => :try_order([25 + Int(cupcakes) % 5, Int(cakes) % 2])
      :blame_bill => :accuse(bill, "price - discount + MAX(packing, 5)")
      :blame_boxes => :accuse(4, "MAX(ROUNDUP(cupcakes / 6) + cakes, 5)")
    })

    if game.orders.size > lines.size {
      lines.push(Findings {
        ruled_out: left - typos_left(game),
        cleared: cleared_cells(game).filter(cell => not cleared.has(cell)),
      })
    }
  }

  expect game.misses.all(miss => cleared_cells(game).has(miss.guess.cell))
  expect List.filled_by(lines.size, index => game.findings(index)) == lines
}

// A generated Move is nearly always refused. Each of these picks from what's on the sheet.
type Step = run(u16) | look(u8) | buy_slip | accuse_suspect(u16)
type Steps = List<Step> where it.size <= 24

fn move_for(game: Game, step: Step, legal: [Order]) -> Move {
  plan = game.puzzle.sheet
  match step {
    :run(pick) => :try_order(legal[Int(pick) * 97 % legal.size])
    :look(pick) => :peek(Int(pick) % plan.cells.size)
    :buy_slip => :find_slip
    :accuse_suspect(pick) => {
      left = plan.formula_cells().flat_map(cell => game.suspicion(cell).left)
      guess = left[Int(pick) % left.size].change
      :accuse(guess.cell, guess.formula.text())
    }
  }
}

// The claims say nothing of a call that panics, so this makes the calls that the page does.
test "on any sheet, the purse adds up and the typo can still be typed in" (
  sheet_id: SheetId,
  roll: u8,
  steps: Steps,
) {
  set_time_limit(120s)
  var game = Game(Frozen.of(casebook.open(casebook.drawn_case(sheet_id, roll)))), spent = 0
  legal = sheet_id.sheet().legal_orders()
  for step in steps {
    move = move_for(game, step, legal)
    is_taken = game.refusal(move) is none
    game.play(move)
    if is_taken and game.outcome != :solved {
      spent += match step {
        :run(_) => 1
        :look(_) => 2
        :buy_slip => 6
        :accuse_suspect(_) => 7
      }
    }

    expect game.coins == max(20 - spent, 0) and (game.outcome == :out_of_coins) == (spent > 20)
    expect Set.of(game.orders).size == game.orders.size
    expect game.trials()
      .all(trial => trial.readings.size == if game.peeked is none { 2 } else { 3 })
  }

  real = game.puzzle.planted.change
  game.play(:accuse(real.cell, real.formula.text()))
  expect (game.outcome == :solved) == (spent <= 20)
}
