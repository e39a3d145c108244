// Tells the player that part of the save couldn't be read.
import ../wording

pub view LossNotice(cases: List<Int>, on.dismiss) {
  <div class="loss alert warning" role="alert">
    <p>
      "Some saved play was lost, since it couldn't be read."
      match cases {
        [] => {}
        [only] => " Case {only} has started afresh."
        else => " Cases {wording.listed(cases.map(number => "{number}"))} have started afresh."
      }
    </p>
    <button on.click={on.dismiss()}>"Dismiss"</button>
  </div>
}
