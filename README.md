# The Dessert Sheet Typo

A bakery's order sheet has started asking for a desert's worth of sugar. You can read what every formula should say, but the working copy is locked and shows only its totals. Find the one typo.

1. **Run trial orders.** Lamps show which conditions, minimums, caps and roundings an order switches on. Each result rules out some typos, and the dunes of sugar round the bakery sink.
2. **Click a cell** to peek at its real value, or to try formulas against your results for free.
3. **Accuse it,** by typing what it really says.

You start with 20 coins. A trial costs 1, the peek 2, the apprentice 3, the order from the customer's lost slip 6, and a wrong accusation 7. Keep 15 for three stars, or 8 for two. A fine that you can't pay loses the case. Only a case's first game earns stars, and the rest are practice.

There are nine cases with stories, on three sheets. Cases 10 to 99,999 are drawn from their numbers, so a link such as `?case=4242` gives a friend the same one. Two case numbers that share a puzzle stay two cases, each with its own first game. Games are saved in the browser.

## The surprises that you've played

A drawn case is a *surprise*. The list of cases has each one that you've played under its own sheet, between the stories and "A surprise", smallest number first. It's listed from your first move, however you came to it, and Play again doesn't take it off. Its entry shows its stars, is marked if it's the case on the screen, and opens it as you left it. The list follows the save, whichever tab plays, and looking at it changes nothing.

A surprise whose game is over is named after its faulty cell, as in "4242. Trouble in discount". **While its game is open, it's "4242. Another Complaint",** since the cell is half of the answer, and an open case gives away no more than its figures and results. That holds for a practice game too, since Play again hides the answer everywhere else. The name comes back when that game ends.

## Help in choosing an order

An order's *result* is its totals, and the peeked cell once you've peeked, with `#NUM!` as one value. Group the typos left by the result that each would give, and the order's *worst case* is the size of the largest group. The complaint's figures play no part.

- **The forecast** is free. While a game is open and the marks are on, the run bar gives the worst case of any legal order that hasn't been run, or says that it can't rule out any typo.
- **The apprentice** runs the legal order with the smallest worst case, as often as you can pay her. A tie goes to the smallest first input, then the second, and so on. Her order is a trial like any other, and the notebook marks it as hers. A press within half a second of the one that asked her buys nothing, however quickly she answers.
- **No more trials are needed** once no legal order's totals tell the typos left apart. The page then says so, whatever the purse holds, and she can't be asked. It never lists those typos.
- **Every ending** says how many legal orders give a wrong total, and gives the lost slip's order, which a click puts on the unlocked sheet for free.

## Running it

It's written in Stet, whose pages are experimental, and it has only been tried in Chromium.

    stet run --watch    # serves it at http://127.0.0.1:8080 (needs Node 22.15 or later)
    stet prove          # proves the claims
    stet test           # runs the tests, a few of them in Chromium
    stet test --scripts   # also reads the lamps in high contrast (needs Python 3.10 or later)
    stet release        # writes the site to site/dist
    stet run slow/every_case.stet   # draws and solves every numbered case, in about 6 minutes

## The rules that it keeps

Every proof below has two limits:
- It covers the game's rules, and not the page around them. Turning a click or a key into a move, saving the moves, rebuilding a game from them, and all that's drawn are only tested. REVIEWS.md has what reviewers found there.
- It says that an answer is right if one is given. It doesn't rule out a panic, which is a stop with an error.

**All quantities are whole numbers, with stated rounding.** A formula can only divide inside ROUNDUP, ROUNDDOWN or ROUND, which takes a half up.
- Proved: each of the three roundings gives exactly the number that it should.
- Proved: a typo is planted only if every cell of the locked copy is a whole number for every legal order. The player's own guess may go below zero, and then shows `#NUM!`.
- Proved: the locked copy is worked out cell by cell from the sheet's own formulas, with the typo in place of one.
- Only tested: reading a formula, and working one out. The three sheets' totals are compared with a separate plain model for every legal order.

**A typo is planted only if a known legal order exposes it.** That order is the customer's complaint. It may be an order for nothing, since that's legal.
- Proved: in every puzzle, the complaint is a legal order whose totals come out wrong, and the typo is one of the allowed ones. The complaint's two figures are a wrong total for that order, and what it should have been.
- Proved: for each allowed typo in any other cell, some legal order gives different totals, so the totals alone can tell the two apart.
- Each typo is checked against the legal orders as it's planted. It's proved that this check misses no legal order, and accepts every allowed typo that meets these rules.
- Proved: opening a case comes to an end. After 1,000 failed draws it would stop with a panic.
- Only tested: that the nine stories' typos can be planted, and that a drawn case gets one of its own. The tests try a sample, and slow/every_case.stet finds that each of the 99,990 takes at most 100 draws.

**A cell is cleared only when none of its allowed typos could explain the results so far.** The help lists the allowed typos. The results are the trials, the peek, and the baker's verdict that the typo is in another cell. The complaint's figures clear nothing. They're the player's own clue, and counting them would leave case 1 with one typo before any trial.
- Proved: a typo is left exactly when it fits all that the trials and the peek showed, and the baker hasn't said that the typo is in another cell. A cell is cleared exactly when none of its typos is left.
- Proved: the faulty cell is never cleared, whatever is played.
- Only tested: the count of typos that a trial ruled out, whichever verdicts came before or after it.
- Only tested: that the allowed typos are those in the help. The whole list for every cell of each sheet is compared with a separate plain model.

**The locked copy shows only its totals, and one middle cell for a price.**
- Proved: while a game is open, the results have every total and the peeked cell for each order that was run, and nothing else. Each has the locked copy's value. There's one peek, at a middle cell, and it can't be moved.
- Only tested, for every cell of each sheet: which cells are the totals, and which are in the middle.

**An open case gives away no more than the complaint's figures and the results.** The verdict on a wrong accusation counts as a result.
- Proved: take two open games on one sheet, with the same figures, results, peek and purse. Whatever their typos and slips are, they show the same values and suspects, say the same of what each trial ruled out, and refuse the same moves for the same reasons. They give the forecast and the apprentice the same facts to work from, and agree on whether trials are needed. Neither gives out its typo, its slip or how many orders show the typo.
- Checked by the compiler: no view can read the typo or the complaint's order from the puzzle, or play a move that doesn't go through that case's saved game. A new public function in the rules could still hand them over, so add any to `gives_nothing_away` in game.stet.
- Proved: a case's faulty cell is named for the list exactly when its saved game is over. From then on, nothing that's played changes the case's stars.
- Only tested: the page itself. Two pairs of such cases are played side by side, and their screens and lists of cases are compared. The list remembers a name only until that case's saved game changes. If an ending's slip was put on the sheet, Play again takes it off.

**Running an order never leaves more typos than its forecast said, and the apprentice's order always rules out at least one.**
- Proved: both of those, and that the worst case is exactly the size of the largest group.
- Proved: her order is legal, no legal order has a smaller worst case, and a tie goes to the smallest inputs.
- Proved: her order is run exactly when she can still be asked, and neither the typos left nor the peek changed while she worked.
- Her order is saved with the move, so a reload never searches. A replay checks that it's legal, new and paid for, and not that it was the best.
- If the saved game moves on while she works, she starts again from there. If it ends, or you leave the case, she's called off and costs nothing.
- Only tested: starting again and being called off, that pressing again while she works buys nothing, and that the forecast counts the same typos as the rest of the page.
- Measured by hand: in Chromium she takes about 0.6 s on the hotel's sheet with every typo left. She searches in a worker, or on the page's own thread if that can't be loaded.

**The page says that no more trials are needed exactly when every typo left would solve the case.**
- Proved: that holds in any open game, with any purse. While trials are still needed, the apprentice can be asked exactly when there are at least 3 coins.
- Only tested: that no allowed typo makes a legal order panic, which that proof supposes. Every typo is run on every order.

**The player finishes by naming the cell and typing what it really says.** A formula in the faulty cell wins if it fits the results and no order's totals tell it from the real one.
- Proved: an open case is solved exactly when an accusation names the faulty cell, with a formula that fits the results and gives the locked copy's totals for every legal order. So `> 60` and `>= 61` both count, and so does a formula with other values that no total shows: case 8 says `loads * 48`, and `loads * 49` solves it too.
- Proved: text that reads as the true formula solves an open case for free, whatever was played before, and even with an empty purse.
- Only tested: that each allowed typo can be typed in, which is tried for all of them. A player who uses only the results solves the nine stories and fifteen drawn cases within the purse. In slow/every_case.stet it solves each of the 1,269 puzzles that are drawn, with at least 7 coins left.

**The prices are those above.**
- Proved: the purse starts at 20 and never goes below zero. A trial costs exactly 1, the peek 2, the apprentice 3 and the slip 6, and no order is sold twice. A move that's refused changes nothing.
- Proved: an accusation is turned away for free exactly when the game is over, its cell is cleared or has no formula, or its formula can't be read, is unchanged, contradicts a result or was already tried there.
- Proved: the baker says that the typo is in another cell only when it is, and nobody is then fined for that cell again.
- Proved: every wrong accusation that isn't turned away costs exactly 7, including one that gets that verdict. With fewer than 7 coins it empties the purse and loses the case. The only other way to lose is to give up.
- Proved: a solved first game earns three stars from 15 coins, two from 8, and otherwise one.
- Only tested: that presses within half a second of the first are charged once, for each thing that has a price, by mouse and by key.
- Only tested: that Enter in an amount runs the order, and that Enter or Space costs nothing on the other controls of a case's screen that show no price. On the marks switch, either turns it.

**Only a case's first game earns stars.** It ends when it's solved, lost or given up, since each of those shows the typo. Every later game is practice, with the same purse, prices and rules. With no case number, the page opens the first case whose first game hasn't ended.
- Proved: once a case's typo has been shown, no run of moves and Play agains changes its stars.
- Proved: the move that ends a first game gives the case that game's stars, even none. Play again after an ending starts a practice game, and leaves an open game alone. No move turns practice into a first game, or the other way round.
- In an old save, the first game has ended if the case has stars or its saved game is over. A finished game there is shown as the first, unless its case has more stars than it earned.
- Only tested: which case opens with no number, that each tab plays on the newest save, and what the page calls practice.
- This rests on the save. A first game is forgotten if the browser has no room for its ending, or if its case is damaged.

**Each surprise that's been played is listed once, under its own sheet, and its entry opens it as it was left. Looking at the list changes no game, purse or stars.**
- Proved: a sheet's surprises are exactly the saved cases from 10 to 99,999 that are on that sheet, each once, smallest first.
- Only tested: that a case is saved from its first move and not before, that Play again keeps it, what an entry shows and opens, and that looking saves nothing.
- A saved case with no moves and no stars is listed, since that's all that Play again left in an old save. A case that starts afresh after damage isn't listed until it's played again.
- Names are worked out in workers, only while the list is open, and an entry reads "4242. …" until its own comes. If the worker can't be loaded, the page waits for them.
- Measured by hand: in Chromium on four cores, a list of 60 shows in 0.05 s and has every name in about 0.6 s, or 1 s if they're all solved hotel cases. With no worker those take about 1 s and 2 s.

**Each move is saved, or the page says that it wasn't. No tab wipes out what another has already saved.**
- Each move that isn't saved shows the warning, even if it was dismissed before. It goes when it's dismissed, or once a save works.
- Once there's room, a tab's next move is saved, along with its play that couldn't be. **If another tab saves in between, that unsaved play is lost,** whichever case it was in, and the tab follows the save again.
- If two tabs save at the same instant, one's move can be lost with no warning.
- Only tested: all of this. The tests make every kind of press after a failed save, and have three tabs take drawn turns while storage fills and empties.

**Damage to one saved case never costs another.** Only a case that can't be read starts afresh, and it then has a first game again. The other cases and the marks switch are kept, even if the save has lost a bracket or been cut short.
- A notice says that play was lost. It stays, through reloads and in every tab, until it's dismissed.
- It names a number only where that still stands as a case's number, and when in doubt names none. It never takes one from within a move. So a case that has lost its opening bracket or brace goes unnamed.
- Before damaged text is written over, it's copied to `dessert-sheet-typo.unread`, if the browser has room.
- Damage that leaves a readable save, such as one changed digit, isn't noticed.
- There's one exception to the rule. If damage gives a case the number of another saved case, only the one that was saved first is kept, even if that's the damaged one. The notice is shown, but names neither.
- Only tested: all of this. The tests change each character of each case, put drawn junk in its place, cut out every stretch of the save, and cut it short at every length.

The lamps and an ending's count of orders are only tested. A lit lamp is a filled dot and an unlit one an empty ring, with high contrast too, which test/high_contrast.py reads from pictures in Chromium's emulation. Page tests read the figures back, and cover two tabs, a tab that's out of date, damaged saves and a phone's width.

## Where the brief was silent

- "One middle cell" is taken as one peek a case. It then shows that cell for every trial, past and future.
- The slip isn't sold once a trial has given both of the complaint's figures, even by another order. To refuse it only for its own order would give that order away.
- Play again never wipes a game that another tab has begun.
- The answers are in the page's code, so the lock won't stop someone with a debugger.

## The code

site/src/rules has the rules, with no vars or views. Read `formula`, `sheet`, `typos`, `puzzle`, `evidence`, `outlook`, `apprentice`, `game` and `attempt` in that order. Their longer lemmas are in site/src/rules/proofs. site/src/progress.stet saves each game as its moves, site/src/save.stet reads them back, and site/src/views draws the game, starting from `desk`. A change to a sheet or to the allowed typos changes the drawn cases, and so what old links and saves mean. A test pins three of them, and slow/every_case.stet pins them all.

It uses Stet's look, dialogs and icons, extra/data_table for both tables, and a toast for the warning of a failed save. These parts were left out:
- data_table and its grid, for the sheet itself, which is a diagram of cards and wires and has no rows to sort or edit.
- code_view and its CodeField, since a formula is one line, needs marks on single tokens, and is sent by Enter.
- diff_view, since the ending compares just one token.
- toasts, for a trial's result, which should stay on the screen. The notice of lost play isn't one either, since it follows the save, through reloads and other tabs.
