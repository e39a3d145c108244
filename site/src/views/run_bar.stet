// The bar under the sheet, which runs the order and says what came of it.
import icons { Icon }
import ../progress/store
import ../rules/game { Game }
import ../rules/orders { Order }
import ../rules/sheet { Sheet }
import ../wording
import ./coins { Coins }

// `draft` is what's in the fields, and `order` is what that comes to.
pub view RunBar(played: Game, draft: List<Int?>, order: Order) {
  live refusal = played.refusal(:try_order(order))
  live tried_as = played.orders.find(order)

  // A forecast is free, so an empty purse doesn't stop it.
  live has_forecast = store.shows_marks and @refusal is none | some(:too_dear)

  <div class="run-bar">
    <button class="primary" aria-label="Run this order" disabled={@refusal is not none}>
      <Icon name={icons.play}/>
      "Run this order"
      <Coins count={game.trial_price}/>
    </button>
    <div class="news">
      <p role="status">
        if played.is_over() {
          "Change the order as you like, and watch the typo spread."
        } else if @tried_as is some(index) {
          <Result played={played} index={index}/>
        } else {
          match @refusal {
            some(:illegal_order) => "{limits_reminder(played.puzzle.sheet, draft)}"
            some(:too_dear) => "Your purse is empty, but you can still accuse a cell."
            else => {
              if played.orders.is_empty() {
                "The cells show what this order should give. Run it to see what the locked copy says."
              } else {
                "You haven't run this order yet."
              }
            }
          }
        }
      </p>
      if @has_forecast { <Forecast played={played} order={order}/> }
    </div>
    <div class="purse">"Purse " <Coins count={played.coins}/></div>
  </div>
}

view Forecast(played: Game, order: Order) {
  live outlook = played.outlook()

  (worst, left) = (@outlook.worst_case(order), @outlook.left.size)

  <output class="forecast">
    if worst == left {
      "This order can't rule out any typo."
    } else {
      "At worst, {worst} of {left} typos would be left."
    }
  </output>
}

view Result(played: Game, index: Size) {
  plan = played.puzzle.sheet
  trial = played.trials().get(index) else return
  wrong = trial.wrong_cells(plan)
  found = played.findings(index)

  if wrong.is_empty() {
    <b class="success">"Trial {index + 1} came out right."</b>
  } else {
    <b class="danger">"Trial {index + 1} got {wording.names(plan, wrong)} wrong!"</b>
  }
  " It ruled out {found.ruled_out.with_noun("typo", "typos")}"
  match found.cleared.size {
    0 => "."
    1..=3 => ", and cleared {wording.names(plan, found.cleared)}."
    else => ", and cleared {found.cleared.size} cells."
  }
}

fn limits_reminder(plan: Sheet, draft: [Int?]) -> Text {
  for at, limits in plan.limits() {
    if draft[at] is some(amount) and limits.least <= amount <= limits.most { continue }
    return "For {plan.cells[at].name}, enter a whole number from {limits.least} to {limits.most}."
  }

  ""
}
