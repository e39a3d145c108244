import ./casebook { CaseNumber }
import ./sheet { Change }
import ./verdict

// This counts as the page does, and not by the Outlook.
fn typos_left(played: Game) -> List<Change> {
  cells = played.puzzle.sheet.formula_cells()
  cells.flat_map(cell => played.suspicion(cell).left).map(typo => typo.change)
}

test "advice is followed once, and not at all if the game has moved on" {
  hidden = Frozen.of(casebook.open(3))
  advice = apprentice.advise(Game(hidden).outlook())
  var followed = Attempt(), overtaken = Attempt()
  expect followed.follow(hidden, advice)
  expect not followed.follow(hidden, advice)
  expect followed.replay(hidden).coins == 17
  expect followed.replay(hidden).apprentice_orders == [[32, 7]]

  overtaken.play(hidden, each(Move.try_order([1, 0]), Move.peek(2), Move.give_up))
  expect not overtaken.follow(hidden, advice)
  expect overtaken.moves.size == 1
}

test "she narrows any case down, until the purse runs low or every typo left would solve it" (
  number: CaseNumber,
  peek: u8,
) {
  set_time_limit(120s)
  hidden = Frozen.of(casebook.open(number))
  var kept = Attempt()
  kept.play(hidden, :peek(Int(peek) % hidden.sheet.cells.size))
  loop {
    played = kept.replay(hidden)
    (left, ahead) = (typos_left(played), played.outlook())
    would_all_solve = left.all(change => verdict.judge(hidden.value, change) == :right)
    expect ahead.left == left
    expect (played.apprentice_refusal() == :no_trials_needed) == would_all_solve
    if would_all_solve or played.coins < 3 { break }

    advice = apprentice.advise(ahead)
    expect kept.follow(hidden, advice)
    expect typos_left(kept.replay(hidden)).size <= ahead.worst_case(advice.order) < left.size
  }
}
