// Draws and solves all 99,990 cases that have no story, which takes a few minutes. Run it after a
// change to a sheet, the allowed typos, planting or the draw: stet run slow/every_case.stet
import codec
import parallel
import sha256
import ../site/src/rules/casebook { CaseNumber }
import ../site/src/rules/game
import ./careful_player

// A tenth of what the page allows, so no case comes near that limit.
const tries = 100

// Shared links and saved games name a case only by its number, so its typo and its complaint have
// to stay as they are.
const pinned_digest = "671654aad26d1387a323c63930794f2adc3e6218b9bb34501ceb564da22ccc76"

fn draw_and_solve(number: CaseNumber) -> Text {
  drawn = casebook.draw(casebook.sheet_id(number).sheet(), number, tries)
    else panic("case {number} got no typo")
  hidden = Frozen.of(drawn)
  unlocked = game.replay(hidden, [:find_slip, :give_up])
  typo = unlocked.answer() else panic("case {number} didn't end")
  (cell, text) = (typo.change.cell, typo.change.formula.text())
  if game.replay(hidden, [:find_slip, :accuse(cell, text)]).outcome != :solved {
    panic("case {number} isn't solved by its own typo")
  }

  "{number} {cell} {text} {unlocked.orders[0].map(amount => "{amount}").join(",")}\n"
}

// Many cases share a puzzle. The first case of each is played from its results alone.
fn play_each_puzzle(numbers: [CaseNumber], lines: [Text]) {
  var firsts = Map<(Text, Text), CaseNumber>()
  for at, number in numbers {
    typo_and_slip = lines[at].cut(' ').1 else panic("a line has only its number")
    _ = firsts.get_or_insert((casebook.sheet_id(number).name, typo_and_slip), number)
  }

  purses = parallel.map(firsts.values(), number => {
    played = careful_player.play(casebook.open(number), number)
    if played.outcome != :solved { panic("case {number} isn't solved within the purse") }
    played.coins
  })

  least = purses.min() else panic("there are no puzzles")
  Console.print("A careful player solves all {purses.size} puzzles, with {least} coins or more.")
}

fn main() -> u8 {
  first = casebook.stories.size + 1
  numbers = List.filled_by(casebook.last_case - first + 1, at => CaseNumber(first + at))
  lines = parallel.map(numbers, number => draw_and_solve(number))
  digest = codec.hex(sha256.sha256(lines.join("")))
  if digest != pinned_digest {
    Log.line("The drawn cases have changed, and their digest is now {digest}.")
    return 1
  }

  Console.print("All {lines.size} drawn cases are as they were, and can be solved.")
  play_each_puzzle(numbers, lines)
  0
}
