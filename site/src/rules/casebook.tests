import /slow/careful_player
import ./game { Game, Move }

test "every story has the typo that it names" {
  number = each(1..=9)
  told = story(number) else panic("no story")
  hidden = open(number)
  expect hidden.planted.change.formula.text() == told.typo
  expect hidden.sheet.cells[hidden.planted.change.cell].name == told.cell
}

// Words that say which way a total was out. A new tale has to use some of them, or add its own.
const too_much: List<Text> = [
  "by camel",
  "left in tears",
  "opened the envelope",
  "charged until three",
  "too much",
  "knows the price list",
  "It isn't the dollar",
  "beginning to wonder why",
]

const too_little: List<Text> = ["ran out", "too little"]

fn first_mention(tale: Str, phrases: [Text]) -> Size {
  phrases.filter_map(phrase => tale.find_bytes(phrase)).min() else tale.size
}

test "every tale opens with a total that's out the same way as its complaint's" {
  number = each(1..=stories.size)
  (tale, symptom) = (stories[number - 1].tale, open(number).symptom())
  (some(got), some(wanted)) = (symptom.got, symptom.wanted) else panic("no figures")
  (over, under) = (first_mention(tale, too_much), first_mention(tale, too_little))
  expect if got > wanted { over < under } else { under < over }
}

test "a drawn case is the same each time, and its complaint exposes its typo" {
  number = each(10, 11, 12, last_case)
  hidden = open(number)
  expect open(number) == hidden
  expect hidden.sheet.totals_with(hidden.planted.change, hidden.complaint)
    != hidden.sheet.totals(hidden.complaint)
}

// Shared links and saved games name a case only by its number.
test "the drawn cases haven't changed" {
  found = [10, 11, 12].map(number => open(number).planted.change.formula.text())
  expect found == [
    "IF(food > 150, 0, MAX(fuel, 8))",
    "MIN(batches * 250, 600)",
    "IF(cakes >= 3, cakes * 400, 120)",
  ]
}

test "any drawn case gets a typo of its own" (number: CaseNumber) {
  set_time_limit(120s)
  if number > stories.size {
    expect draw(sheet_id(number).sheet(), number) == open(number)
  }
}

test "drawn cases use every cell of the shop's sheet" {
  cells = Set.of(List.filled_by(60, roll => open(drawn_case(:shop, roll)).planted.change.cell))
  expect cells.size == bakery.shop.formula_cells().size
}

fn play_carefully(number: CaseNumber) -> Game { careful_player.play(open(number), number) }

test "a careful player solves every story without guessing, peeking or the slip" {
  set_time_limit(120s)
  played = play_carefully(each(1..=9))
  expect played.outcome == :solved and played.misses.is_empty()
}

test "a careful player solves drawn cases on each sheet in the same way" {
  set_time_limit(120s)
  played = play_carefully(drawn_case(each(SheetId.all), each(0..5)))
  expect played.outcome == :solved and played.misses.is_empty()
}

test "a formula with other values wins if no total shows them, unless the peek does" {
  (hidden, minutes) = (Frozen.of(open(8)), 9)
  twin = Move.accuse(minutes, "batches * 25 + loads * 49")
  expect game.replay(hidden, [:find_slip, twin]).outcome == :solved
  expect game.replay(hidden, [:find_slip, :peek(minutes)]).refusal(twin) == :contradicted
}
