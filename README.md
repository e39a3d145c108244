# The Dessert Sheet Typo

A bakery's order sheet has started asking for a desert's worth of sugar. You can read what every formula should say, but the working copy is locked and shows only its totals. Find the one typo.

1. **Run trial orders.** Lamps show which conditions, minimums, caps and roundings an order switches on. Each result rules out some typos, and the dunes of sugar round the bakery sink.
2. **Click a cell** to peek at its real value, or to try formulas against your results for free.
3. **Accuse it,** by typing what it really says.

You start with 20 coins. A trial costs 1, the peek 2, the order from the customer's lost slip 6, and a wrong accusation 7. Keep 15 for three stars, or 8 for two. A fine that you can't pay loses the case.

There are nine cases with stories, on three sheets. Cases 10 to 99,999 are drawn from their numbers, so a link such as `?case=4242` gives a friend the same one. Games are saved in the browser.

It's written in Stet, whose pages are experimental, and it has only been tried in Chromium.

    stet run --watch    # serves it at http://127.0.0.1:8080 (needs Node 22.15 or later)
    stet prove          # proves the claims
    stet test           # runs the tests, a few of them in Chromium
    stet release        # writes the site to site/dist

## The rules that it keeps

**All quantities are whole numbers, with stated rounding.** A formula can only divide inside ROUNDUP, ROUNDDOWN or ROUND, which takes a half up.
- Proved: each of the three roundings gives exactly the number that it should.
- Proved: a typo is planted only if every cell of the locked copy is a whole number for every legal order. The player's own guess may go below zero, and then shows `#NUM!`.

**A typo is planted only if a known legal order exposes it.** That order is the customer's complaint.
- Proved: in every puzzle, the complaint is a legal order whose totals come out wrong, and the typo is one of the allowed ones.
- Proved: for each allowed typo in any other cell, some legal order gives different totals, so the totals alone can tell the two apart.
- These hold because each typo is checked against the legal orders as it's planted, and is turned down if it fails. It's proved that the check misses no legal order. That a case does get a typo is only tested, for the nine stories and some sixty drawn cases.

**A cell is cleared only when none of its allowed typos could explain the results so far.** The help lists the allowed typos.
- Proved: a cell is cleared exactly when each of its allowed typos contradicts something that a trial or the peek showed.
- Proved: the faulty cell is never cleared, whatever is played.

**The locked copy shows only its totals, and one middle cell for a price.**
- Proved: while a game is open, its results hold nothing but totals and the peeked cell, for legal orders that were run. There's one peek, at a middle cell, and it can't be moved.
- Proved: the purse never goes below zero, and a move that's refused changes nothing.

**The player finishes by naming the cell and typing what it really says.**
- Proved: an accusation is judged right exactly when it names the faulty cell and gives the same totals for every legal order. So `> 60` and `>= 61` both count. Before it's judged, one that contradicts a result is turned away for free, and that step is only tested.

### Only tested

The proofs are about calls that return, and they take these on trust.
- Reading a formula, working it out, and listing the allowed typos. The three sheets' totals are compared with a separate plain model for every legal order.
- That a player who uses only the results can solve each story within the purse.
- The stars, the lamps, saving, and all that the page draws. Page tests read the figures back, and cover two tabs, damaged saves and a phone's width.

## Where the brief was silent

- "One middle cell" is taken as one peek a case. It then shows that cell for every trial, past and future.
- The complaint is a clue for the player, and doesn't count as a result until its slip is bought.
- The answers are in the page's code, so the lock won't stop someone with a debugger.

## The code

site/src/rules has the rules, with no vars or views. Read `formula`, `sheet`, `typos`, `puzzle`, `evidence` and `game` in that order. site/src/progress.stet saves each game as its moves, and site/src/views draws it, starting from `desk`. A change to a sheet or to the allowed typos changes the drawn cases, and so what old links and saves mean. A test pins three of them.

It uses Stet's look, dialogs and icons, and extra/data_table for both tables. These parts were left out:
- data_table and its grid, for the sheet itself, which is a diagram of cards and wires and has no rows to sort or edit.
- code_view and its CodeField, since a formula is one line, needs marks on single tokens, and is sent by Enter.
- diff_view, since the ending compares just one token.
- toasts, since a trial's result should stay on the screen.
