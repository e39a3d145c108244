// Draws and solves all 99,990 cases that have no story, which takes a few minutes. Run it after a
// change to a sheet, the allowed typos, planting or the draw: stet run slow/every_case.stet
import codec
import parallel
import sha256
import ../site/src/rules/casebook { CaseNumber }
import ../site/src/rules/game

// A tenth of what the page allows, so no case comes near that limit.
const tries = 100

// Shared links and saved games name a case only by its number, so its typo and its complaint have
// to stay as they are.
const pinned_digest = "671654aad26d1387a323c63930794f2adc3e6218b9bb34501ceb564da22ccc76"

fn draw_and_solve(number: CaseNumber) -> Text {
  drawn = casebook.draw(casebook.counter(number).sheet(), number, tries)
    else panic("case {number} got no typo")
  hidden = Frozen.of(drawn)
  unlocked = game.replay(hidden, [:find_slip, :give_up])
  typo = unlocked.answer() else panic("case {number} didn't end")
  (cell, text) = (typo.change.cell, typo.change.formula.text())
  if game.replay(hidden, [:find_slip, :accuse(cell, text)]).outcome != :solved {
    panic("case {number} isn't solved by its own typo")
  }

  "{number} {cell} {text} {unlocked.orders[0].map(amount => "{amount}").join(",")}\n"
}

fn main() -> u8 {
  first = casebook.stories.size + 1
  numbers = List.filled_by(casebook.last_case - first + 1, at => first + at)
  lines = parallel.map(numbers, number => draw_and_solve(number))
  digest = codec.hex(sha256.sha256(lines.join("")))
  if digest != pinned_digest {
    Log.line("The drawn cases have changed, and their digest is now {digest}.")
    return 1
  }

  Console.print("All {lines.size} drawn cases are as they were, and can be solved.")
  0
}
