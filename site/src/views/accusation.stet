// The form in which the player types what a cell really says.
import ../rules/game { Game, Miss, Refusal }
import ../rules/sheet { Change }
import ../wording
import ./working { Working }

pub view Accusation(played: Game, at: Size, edit guess: Text, on.accuse) {
  live refusal = played.refusal(:accuse(at, @guess))
  live change = try_reading(played, at, @guess)
  live miss = played.misses.first_where(earlier => earlier.guess == @change)

  <form aria-label="Accusation" on.submit={on.accuse()}>
    <label>
      <b>"What does it really say?"</b>
      <input
        value={edit @guess}
        autofocus
        autocomplete="off"
        autocapitalize="off"
        spellcheck="false"
        aria-describedby="advice"
      />
    </label>
    <div class="verdict">
      <p id="advice" role="status" class.danger={@miss is not none}>
        if @miss is some(miss) { "{rebuttal(played, miss)}" } else { "{advice(played, @refusal)}" }
      </p>
      <button class="primary" disabled={@refusal is not none}>
        "Accuse {played.puzzle.sheet.cells[at].name}"
      </button>
    </div>
  </form>
  if not played.orders.is_empty() { <Working played={played} at={at} guess={@change}/> }
}

fn try_reading(played: Game, at: Size, text: Str) -> Change? {
  played.puzzle.sheet.read_change(at, text) catch _ { return none }
}

fn advice(played: Game, refusal: Refusal?) -> Text {
  match refusal {
    none => {
      fit = if played.orders.is_empty() {
        "You have no results yet, so this is a guess."
      } else {
        "That fits every result so far."
      }

      risk: Text = if played.coins < game.miss_price {
        "If you're wrong, you can't pay the fine and the case is lost."
      } else {
        "If you're wrong, the fine is {game.miss_price} coins."
      }

      "{fit} {risk}"
    }
    some(:unreadable(reason)) => reason
    some(:unchanged) => "That's what it should say. Edit it to put the typo in."
    some(:contradicted) => "That doesn't fit all of your results. Trying formulas here is free."
    some(:called_innocent) => "The baker has already told you that the typo is in another cell."
    else => "This cell can't be accused."
  }
}

fn rebuttal(played: Game, miss: Miss) -> Text {
  why: Text = match miss.verdict {
    :disproved(order) =>
      "The baker ran {wording.order(played.puzzle.sheet, order)}, and got other totals than yours."
    else => "That gives the same totals as the locked copy, but the typo is in another cell."
  }

  "Wrong, and it cost you {game.miss_price} coins. {why}"
}
