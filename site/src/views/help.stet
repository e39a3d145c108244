import widgets/dialog
import ../rules/game
import ./coins { Coins }
import ./dialog_top { DialogTop }

pub view Help(on.close) {
  <dialog.Dialog class="help" aria-label="How to play" on.close={on.close()}>
    <DialogTop on.close={on.close()}><h2>"How to play"</h2></DialogTop>
    <p>
      "You can read what every formula should say. The bakery's locked copy has one typo, and shows only its totals."
    </p>
    <ol>
      <li>
        <b>"Run trial orders."</b>
        " The lamps show which conditions, minimums, caps and roundings an order switches on. A typo can hide until its part is used, so try both sides of each, and the very edge."
      </li>
      <li>
        <b>"Narrow it down."</b>
        " A cell is cleared only when none of its possible typos could explain your results. Right answers clear cells too, and so does the baker's word that the typo is in another cell."
      </li>
      <li>
        <b>"Name the cell."</b>
        " Click it, and type what it really says. Any spelling counts if it fits your results, and gives the same totals for every legal order."
      </li>
    </ol>
    <div class="columns">
      <section>
        <h3>"The possible typos"</h3>
        <ul>
          <li>
            "A digit is wrong, dropped, doubled or swapped with the next, or there's an extra 0 at the end."
          </li>
          <li>"A + became - or *, or one of those became +."</li>
          <li>"A comparison became another."</li>
          <li>"MIN and MAX were mixed up, or two roundings were."</li>
          <li>"A name became that of the cell above or below it in its column."</li>
        </ul>
        <p>
          "The sheet won't take a division by 0, or one like a + b / 2, so no typo makes those."
        </p>
      </section>
      <section>
        <h3>"Your purse of {game.starting_coins} coins"</h3>
        <dl>
          <dt>"A trial order"</dt> <dd><Coins count={game.trial_price}/></dd>
          <dt>"Your one peek at a middle cell"</dt> <dd><Coins count={game.peek_price}/></dd>
          <dt>"An order from the apprentice"</dt> <dd><Coins count={game.apprentice_price}/></dd>
          <dt>"The lost slip"</dt> <dd><Coins count={game.slip_price}/></dd>
          <dt>"A wrong accusation"</dt> <dd><Coins count={game.miss_price}/></dd>
        </dl>
        <p>
          "Keep {game.coins_for_three_stars} for three stars, or {game.coins_for_two_stars} for two. A fine that you can't pay loses the case."
          " Only a case's first game earns stars, and the rest are practice."
        </p>
      </section>
    </div>
    <h3>"Choosing an order"</h3>
    <p>
      <b>"The forecast"</b>
      " is free, and shows while the marks are on. Each typo that's left would give your order some result: its totals, and the cell that you've peeked at. The worst case is the most typos that share one result. If they all do, the order can't rule out any."
    </p>
    <p>
      <b>"The apprentice"</b>
      " runs the legal order with the smallest worst case, as often as you can pay her. A tie goes to the smallest first input, then the second, and so on. She knows only your results, and like the forecast she ignores the complaint's figures."
    </p>
    <p>
      <b>"No more trials are needed"</b>
      " once no order's totals tell the typos left apart. The page says so beside her button. Any of those typos would solve the case, but working one out is up to you."
    </p>
    <p>
      <b>"Every ending"</b>
      " says how many orders show the typo, and gives the lost slip's order. Click that to put it on the unlocked sheet, for free."
    </p>
    <h3>"Whole numbers only"</h3>
    <p>
      "ROUNDUP goes up to a whole number, ROUNDDOWN goes down, and ROUND goes to the nearest, with a half going up. IF(test, a, b) gives a if the test holds, and b if it doesn't. MAX(a, b) gives the larger, and MIN(a, b) the smaller."
    </p>
  </dialog.Dialog>
}
