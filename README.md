# The Dessert Sheet Typo

This is a detective game about a spreadsheet, for anyone who likes to corner a bug with well-chosen tests. A bakery's order sheet has started asking for a desert's worth of sugar. You can read what every formula should say, but the working copy is locked and shows only its totals. Your job is to find its one typo, for as few coins as you can.

## How to start it and play

The game is a web page, written in Stet. With Node 22.15 or later, run this and open http://127.0.0.1:8080.

    stet run --watch

Each case opens with a customer's complaint, which gives a wrong total and what it should have been. The slip with that customer's order is lost, so you run orders of your own, which are called *trials*. Lamps show which conditions, minimums, caps and roundings an order switches on. Each result rules out some typos, and the dunes of sugar round the bakery sink. The *marks* show where in each formula a typo still fits, and you can switch them off for a harder game.

Click a cell to peek at its real value, or to try formulas against your results for free. When you're sure, accuse it by typing what it really says. If you're stuck, you can ask the apprentice for an order, buy the lost slip or give up.

### A short game

**This spoils case 2.** It goes as shown if you haven't played that case.

1. Open http://127.0.0.1:8080/?case=2. The complaint is that a bill came to $5 instead of $3.
2. Enter 1 cupcake and 0 cakes, and press "Run this order". The bill is $7, not $5, and the bar says "Trial 1 got bill wrong! It ruled out 314 typos, and cleared 6 cells." Only price and packing are left.
3. Run 2 cupcakes and 0 cakes. The bill is $9, not $7, so the second cupcake cost what it should. The bar says "Trial 2 got bill wrong! It ruled out 1 typo, and cleared price."
4. Packing should say `MAX(boxes, 3)`, but one box costs $2 too much. Click packing, type `MAX(boxes, 5)` and press "Accuse packing". The page says "Solved, with 18 coins left. The typo was in packing." You've earned three stars.

## The rules that always hold

The proofs cover the game's rules, and not the page around them. Turning a click or a key into a move, saving the moves, rebuilding a game from them and all that's drawn are only tested. A proof also says only that an answer is right if one is given. It doesn't rule out a panic, which is a stop with an error.

### All quantities are whole numbers, with stated rounding

A formula can only divide inside ROUNDUP, ROUNDDOWN or ROUND, which takes a half up. Every cell of the locked copy is a whole number for every legal order, though your own guess may go below zero and show `#NUM!`.

It's proved that the roundings are exact, that the locked copy stays whole, and that it's worked out cell by cell from the sheet's own formulas, with the typo in place of one. Reading a formula and working one out are only tested, against a separate model of each sheet for every legal order.

### A typo is planted only if a known legal order exposes it

That order is the one on the lost slip, and it may be an order for nothing. The typo is one of the *allowed* ones, which the help lists. Some legal order's totals tell it from each allowed typo in any other cell.

All of that is proved, and so are the complaint's two figures. It's also proved that planting accepts every typo that meets these rules, and that opening a case comes to an end, if only by a panic after 1,000 failed draws. It's only tested that every case gets a typo, which never takes over 100 draws, and that the allowed typos are those in the help.

### A cell is cleared only when none of its allowed typos could explain the results

The *results* are the trials, the peek, and any verdict from the baker that the typo is in another cell. The complaint's figures are your own clue and clear nothing, since counting them would leave case 1 with one typo before any trial.

It's proved that a typo is left exactly when it fits the results, that a cell is cleared exactly when none of its typos is left, and that the faulty cell is never cleared. The count of typos that a trial ruled out is only tested.

### An open case shows only the complaint's figures and the results

For each order that was run, the locked copy shows every total. You get one peek a case, at a middle cell, and it can't be moved. That cell then shows for every trial, past and future. It's proved that the results have just those cells, with the locked copy's values. Which cells are totals and which are in the middle is only tested.

It's also proved that two open games on one sheet can't be told apart if they have the same figures, results, wrong accusations and purse. They show the same values, suspects and counts, refuse the same moves for the same reasons, agree on whether trials are needed, and give the forecast and the apprentice the same facts. Neither gives out its typo, its slip or how many orders show the typo. The compiler checks that no view reads the typo or the slip from the puzzle, or plays a move outside that case's saved game. That the screens themselves look alike is only tested.

### You finish by naming the cell and typing what it really says

An open case is solved exactly when you accuse the faulty cell with a formula that fits the results and gives the locked copy's totals for every legal order. So `> 60` and `>= 61` both count, and so does a formula whose other values never reach a total. The true formula always solves it for free, even with an empty purse.

An accusation is turned away for free exactly when the game is over, its cell is cleared or has no formula, or its formula can't be read, is unchanged, contradicts a result or was already tried there. Every other wrong one is fined. The baker says that the typo is in another cell only when it is, and you're never fined for that cell again.

All of that is proved. It's only tested that each allowed typo can be typed in, and that a player who goes by the results alone can solve every case within the purse. Such a player keeps at least 7 coins in each of the 1,269 puzzles that are drawn.

### The prices never change

Every game starts with 20 coins, and the purse never goes below zero.

| For | Coins |
|-|-|
| A trial | 1 |
| The peek | 2 |
| An order from the apprentice | 3 |
| The order on the lost slip | 6 |
| A wrong accusation | 7 |

A fine that you can't pay empties the purse and loses the case, and the only other way to lose is to give up. No order is sold twice, and a move that's refused changes nothing. The slip isn't sold once any trial has given both of the complaint's figures, since refusing it only for its own order would give that order away.

All of that is proved. It's only tested that presses within half a second of the first are charged once, however quickly the apprentice answers. The keys are only tested too. Enter in an amount runs the order, and Enter or Space costs nothing on the other controls of a case's screen that show no price. Either one turns the marks switch.

### Only a case's first game earns stars

Solving it earns three stars with 15 coins or more, two with 8, and otherwise one. It ends when it's solved, lost or given up, since each of those shows the typo. "Play again" then starts a *practice* game, with the same purse, prices and rules, but never wipes an open game that another tab has begun.

It's proved that the case gets just those stars from its first game, even none, and that nothing played afterward changes them. No move turns practice into a first game, or the other way round. What the page calls practice is only tested. The rule also rests on the save, so a first game is forgotten if its case is damaged, or if the browser has no room for its ending.

### The forecast never promises too much, and the apprentice always helps

Group the typos left by what each would show for an order, in its totals and any peeked cell, with `#NUM!` as one value. The order's *worst case* is the size of the largest group, and running it never leaves more typos than that.

The *forecast* is free. While a game is open and the marks are on, the run bar gives the worst case of any legal order that hasn't been run, or says that it can't rule out any typo.

The *apprentice* runs the legal order with the smallest worst case, which always rules out a typo. A tie goes to the smallest first input, then the second, and so on. Her order is a trial like any other, and the notebook marks it as hers. You can ask her whenever you can pay, until no legal order's totals tell the typos left apart. That's exactly when each of them would solve the case. The page then says that no more trials are needed, whatever the purse holds, but never lists those typos.

Her order is run exactly when she can still be asked, and neither the typos left nor the peek changed while she worked. If they did, she starts again from there. If the game ends or you leave the case, she's called off and costs nothing. Pressing again while she works buys nothing.

It's proved that the worst case is exact and is never exceeded, that her order is the best one and rules out a typo, and that she can be asked and her order is run just when this says. The proof that no more trials are needed supposes that no allowed typo makes a legal order panic, which is only tested, for every typo and order. Starting again, being called off, pressing again, and that the forecast counts the same typos as the rest of the page are only tested too.

### Each surprise that you've played is listed once

Cases 1 to 9 have stories, on three sheets. Cases 10 to 99,999 are *surprises*, which are drawn from their numbers. The list of cases has each one that you've played under its own sheet, between the stories and "A surprise", smallest number first. It's listed from your first move, however you came to it, and "Play again" doesn't take it off.

An entry shows its stars, is marked if it's the case on the screen, and opens it as you left it. The list follows the save, whichever tab plays, and looking at it changes nothing. A surprise whose game is over is named after its faulty cell, as in "4242. Trouble in discount". That's half of the answer, so while any game of it is open, even a practice game, it's "4242. Another Complaint".

It's proved that each sheet's surprises are exactly its saved ones, in order, and that a cell is named exactly when its saved game is over, after which the stars can't change. The rest is only tested.

### Each move is saved, or the page says that it wasn't

Games are saved in the browser. Every tab plays on the newest save, and none wipes out what another has already saved. Each move that isn't saved shows a warning, even if you dismissed it before, and it stays until it's dismissed or a save works. Once there's room, a tab's next move is saved along with its play that couldn't be.

There are two limits. **If another tab saves in between, the unsaved play is lost,** whichever case it was in. If two tabs save at the same instant, one's move can be lost with no warning. All of this is only tested.

### Damage to one saved case never costs another

Only a case that can't be read starts afresh, with a new first game, and it isn't listed until it's played again. The other cases and the marks switch are kept, even if the save has lost a bracket or been cut short. Before damaged text is written over, it's copied to `dessert-sheet-typo.unread`, if the browser has room.

A notice says that play was lost, and stays through reloads and in every tab until it's dismissed. It names a number only where that still stands as a case's, and never takes one from within a move. So a case that has lost its opening bracket or brace goes unnamed.

There's one exception. If damage gives a case the number of another saved case, only the one that was saved first is kept, even if that's the damaged one, and the notice names neither. All of this is only tested.

## Other rules and limits

These are at most tested, and not proved.

**Cases and endings**
- With no case number, the page opens the first case whose first game hasn't ended.
- A link such as `?case=4242` gives a friend the same case. Two numbers that share a puzzle stay two cases, each with its own first game.
- "A surprise" draws from 3,000 numbers a sheet, so it can open a case that you've finished, with its answer showing.
- Every ending says how many legal orders give a wrong total. It also gives the lost slip's order, which a click puts on the unlocked sheet for free, and "Play again" takes off.
- A peek changes how many typos the earlier trials are said to have ruled out, but a later verdict doesn't.
- The answers are in the page's code, so the lock won't stop someone with a debugger.

**Saves**
- In an old save, a case's first game has ended if it has stars or its saved game is over. A finished game there is shown as the first, unless its case has more stars than it earned. A surprise with no moves and no stars is still listed, since that's all that "Play again" used to leave.
- The apprentice's order is saved with its move, so a reload never searches. A replay checks that it's legal, new and paid for, but not that it was the best.
- Damage that leaves a readable save, such as one changed digit, isn't noticed. So a garbled name for the field `stage` can turn practice into a first game, with no notice.
- The notice can say that play was lost when none was, as when only the comma between two cases is gone.

**Waiting**
- The apprentice searches in a worker, and the list's names are worked out in workers too, only while it's open. An entry reads "4242. …" until its name comes, and the name is remembered until that case's saved game changes.
- She waits for as long as her worker's script takes to arrive. If that can't be loaded, her search and the names hold up the page.
- Timed by hand in Chromium on four cores, she takes about 0.6 s on the hotel's sheet with every typo left. A list of 60 shows in 0.05 s, and has every name in 0.6 to 1 s, or in 1 to 2 s with no worker.

**The screen**
- Stet's pages are experimental, and this one has only been tried in Chromium.
- A lit lamp is a filled dot and an unlit one is an empty ring, with high contrast too.
- The page fits a phone's width. But in a window of 320 × 200, as at 400% zoom, the run bar covers four fifths of the sheet and the foot of the field that has the focus.

## Where to begin in the code

Begin with `Game.play` in site/src/rules/game.stet, which makes each move. The files in the game/ folder beside it say which moves are refused, what the player is shown, and that nothing else leaks.

- site/src/rules has the rules and their claims, with no vars or views. To read it all, take `formula`, `sheet`, `typos`, `puzzle`, `evidence`, `outlook`, `apprentice`, `game` and `attempt` in that order. The longer lemmas are in its proofs/ folder.
- site/src/progress has what the browser remembers. `store` keeps the save, `save` reads its text, and `games` rebuilds each game from its moves. `errand` runs the apprentice, and `faulty_cells` finds the list's names.
- site/src/views draws the game, starting from `desk`. The page tests share site/src/helpers.tests.

These commands check it and build it.

    stet prove                      # proves the claims
    stet test                       # runs the tests, a few of them in Chromium
    stet test --scripts             # also reads the lamps in high contrast (needs Python 3.10 or later)
    stet run slow/every_case.stet   # draws and solves every surprise, in about 6 minutes
    stet release                    # writes the site to site/dist

Two kinds of change need care. A new public function in the rules could hand over the typo, so add it to `gives_nothing_away` in game/secrecy.stet. A change to a sheet or to the allowed typos changes the surprises, and so what old links and saves mean. A test pins three of them, and slow/every_case.stet pins them all.

The page uses Stet's look, dialogs and icons, extra/data_table for both tables, and a toast for the warning of a failed save. It leaves out these parts:
- The sheet isn't a data_table or its grid, since it's a diagram of cards and wires, with no rows to sort or edit.
- A formula isn't a code_view or its CodeField, since it's one line, needs marks on single tokens, and is sent by Enter.
- The ending has no diff_view, since it compares just one token.
- A trial's result isn't a toast, since it should stay on the screen. Nor is the notice of lost play, which follows the save through reloads and other tabs.
