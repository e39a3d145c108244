// The ways forward for a player who's stuck.
import widgets/dialog
import ../progress/errand
import ../progress/games { Case }
import ../rules/game { Game, Move }
import ../rules/orders { Order }
import ./coins { Coins }

// `on.pick` gets an order that the apprentice has run, to be put on the sheet.
pub view Options(case: Case, played: Game, on.move: Move, on.pick: Order) {
  var is_asking = false
  live slip_refusal = played.refusal(:find_slip)

  // A task stops with its view, so the question goes if another tab ends the game.
  task ask_to_give_up {
    run while @is_asking

    if await is_sure() { await on.move(:give_up) }
    @is_asking = false
  }

  <section class="panel options">
    <h2>"Stuck?"</h2>
    <Apprentice case={case} played={played} on.pick={on.pick(value)}/>
    <div>
      <button
        aria-label="Find the lost slip"
        disabled={@slip_refusal is not none}
        on.click={on.move(:find_slip)}
      >
        "Find the lost slip"
        <Coins count={game.slip_price}/>
      </button>
      <p>
        match @slip_refusal {
          some(
            :already_reproduced
          ) => "An order in your notebook already gives the complaint's figures."
          some(:too_dear) => "You haven't enough coins left."
          else => "Runs the order that was complained about. It's sure to come out wrong."
        }
      </p>
    </div>
    <div>
      <button on.click={@is_asking = true}>"Give up"</button>
      <p>"Shows the typo, and unlocks the sheet."</p>
    </div>
    <dialog.ConfirmDialog/>
  </section>
}

const double_press_ms = 500.0

view Apprentice(case: Case, played: Game, on.pick: Order) {
  var is_working = false
  var asked_at: F64? = none
  live refusal = played.apprentice_refusal()

  // She can answer between the halves of a double click. A busy page hears a press late, so this
  // goes by when it was made.
  fn ask(pressed_at: F64) {
    if @asked_at is some(asked_at) and pressed_at - asked_at <= double_press_ms { return }
    @asked_at = pressed_at
    @is_working = true
  }

  // A task stops with its view, so she's called off for free if the game ends or the case is left.
  task work {
    run while @is_working

    if await errand.ask_apprentice(case) is some(order) { await on.pick(order) }
    @is_working = false
  }

  <div class="apprentice">
    <button
      aria-label="Ask the apprentice"
      disabled={@is_working or @refusal is not none}
      on.click={ask(event.time_stamp)}
    >
      "Ask the apprentice"
      <Coins count={game.apprentice_price}/>
    </button>
    <p role="status">
      match @refusal {
        some(:no_trials_needed) => <b>"No more trials are needed. It's time to accuse."</b>
        some(:too_dear) => "She costs {game.apprentice_price} coins, and you haven't enough left."
        _ if @is_working => <b>"She's working on it…"</b>
        else => "She runs the order that leaves the fewest typos at worst."
      }
    </p>
  </div>
}

fn is_sure() -> Bool {
  await dialog.confirm(
    "Give up on this case?",
    detail: "You'll see the typo, and earn no stars.",
    accept: "Show me",
    decline: "Keep looking",
  )
}
