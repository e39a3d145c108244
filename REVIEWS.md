# Reviews

The first review's bugs 1 and 2, and all three of the second's, have since been fixed. The first's bug 3 is now a limit that README.md gives, and the owner has settled that a surprise has no cell's name during practice. The other points stand.

## 2027-01-09, of commit 48b5eee

All of this was seen on the released page in Chromium, with real mouse and key events. Each input starts with nothing saved.

### Bugs, worst first

1. **A double click on "Ask the apprentice" buys two orders, which costs the third star for good.**
   - Input: in case 2, in a window of 1366 × 768, double-click her button, with 150 ms between the clicks. Then accuse packing with `MAX(boxes, 5)`.
   - Right: one order, 17 coins and three stars, as after a single click. The player asked once, and had no time to see her first result. A double click buys only one order in case 8, and only one slip or accusation.
   - Seen: she runs both 32 cupcakes with 7 cakes and 5 cupcakes with 2 cakes. The case is solved with 14 coins and two stars, and no later game can earn the third. It happened at each gap tried from 100 to 300 ms in cases 2 and 3, and at 250 or 300 ms in cases 4 and 5, though not every time. It didn't happen at a phone's width.
2. **Enter on the marks switch spends a coin on a trial.**
   - Input: in case 3, press Tab from "How to play" to reach "Mark where a typo still fits", and press Enter.
   - Right: the switch turns off, or nothing happens. It's a free setting, and the player hasn't asked to run an order.
   - Seen: the marks stay on, 9 cupcakes with 2 cakes is run and saved, and the purse drops to 19. In case 4242, that also lists the case as played. Space works as it should.
3. **The notice of lost play can leave out a case whose number can be read.**
   - Input: give up case 1, and solve case 2 with `MAX(boxes, 5)`. In the save, drop the brace from `[2,{"moves"`, and reload.
   - Right: "Case 2 has started afresh." README.md says that the notice names each case whose number can be read, and `[2,` is untouched.
   - Seen: case 2's three stars are gone, and the notice says only "Some saved play was lost, since it couldn't be read." Dropping either quote of `"moves"` does the same. A stray quote after its stars does get the case named.

### For the owner to decide

- **One changed digit can cost a second, undamaged case.** In bug 3's save, change `[[1,` to `[[2,`. Case 2 loses its three stars and says "You gave up", case 1 starts afresh, and the notice names neither. README.md does say that the first of two cases with one number is kept, but its rule is that damage to one case never costs another. Should this exception stand?
- **A garbled field name can turn practice into a first game, with no notice.** Give up case 3, press Play again, and change `stage` to `stagf` in the save. Typing the answer that was just shown then earns three stars. Should that count as damage?
- **Two tabs that save at the same instant lose one move, with no notice,** even in different cases. With timers pressing "Run this order" in cases 3 and 4 in the same millisecond, one trial was undone and its coin returned, in all 11 tries. At 5 ms apart or more, none was. No hand is that quick, so it would take something like the apprentice finishing in another tab just then.
- **With the browser's storage full, a game that was given up is a first game again after a reload.** The page does say "Your changes couldn't be saved on this device."
- **A surprise isn't named after its faulty cell while a game is open,** even a practice game of a solved case, though the ticket names every entry. This is deliberate, and README.md already asks about practice.

### Tried, with nothing wrong

- A separate model of the sheets and the help's typos, against the page, in the nine stories and 51 drawn cases with random trials and peeks. They agreed on the typos left in each cell, forecasts, "no more trials", 33 of the apprentice's orders, verdicts, fines, stars and each ending's count of orders.
- The list: a second tab playing, a cleared save, widths of 390 and 320, and a worker that can't be loaded. It has every name in about 1 s with 60 surprises, 3 s with 300 and 11 s with 1,000, and shows within 0.5 s. Closing a long list doesn't hold up the apprentice.
- Odd case numbers, amounts and formulas, including 49 nested brackets, overflow and markup.
- Double clicks on cells, Accuse, the slip, Give up and Play again. A held Enter. Back with a dialog open, and back to a game that another tab had ended.
- Saves that are empty, cut short, doubled or missing a bracket.
- A view that reads the typo or the slip, or replays a copy of the game. The compiler refuses each.

## 2027-01-09, a second review, of commit 71caf33

The code hasn't changed since the review above, so its bugs are still open, and these are new. All were seen on the released page in Chromium. Each input starts with nothing saved.

### Bugs, worst first

1. **After one failed save, a tab can stop saving, though there's room again, and lose every later star with no new warning.**
   - Input: open case 3, and fill the site's storage under another key. Run the order, and dismiss "Your changes couldn't be saved on this device." Remove that key. In a second tab, solve case 2 with packing's `MAX(boxes, 5)`. Back in the first, solve case 3 with discount's `IF(price > 60, ROUNDDOWN(price / 10), 0)`, go by the list to case 1, and solve it with icing's `IF(cakes >= 3, cakes * 4000, 100)`. Reload.
   - Right: cases 1, 2 and 3 have three stars each, or the page says at each ending that it wasn't saved. There was room for both endings, and README.md says that each tab plays on the newest save and that the list follows it. Without the second tab, both are saved.
   - Seen: before the reload, the first tab's list gives three stars to cases 1 and 3, and none to case 2. The warning never comes back. After it, cases 1 and 3 have no stars, and there's no notice of lost play.
2. **The notice of lost play can name a case that was never played, in place of the one that was lost.**
   - Input: in case 1, run 9 cupcakes and 2 cakes. Solve case 2 with `MAX(boxes, 5)`. In the save, drop the bracket from `[2,{"moves"`, and reload.
   - Right: "Case 2 has started afresh", or at least no case named. README.md says that the notice names the lost cases.
   - Seen: case 2's three stars are gone, and the notice says "Case 9 has started afresh." In a longer save, the same damage to case 3 named case 7, and to case 4242 named case 32. A letter, a space, a quote or `]` in place of that bracket does the same. The earlier review's bug 3 only left a name out.
3. **With high contrast on, every lamp looks off.**
   - Input: turn on forced colors, as Windows' contrast themes do. I used Chromium's emulation, both light and dark. In case 3, with 9 cupcakes, change the cakes from 2 to 3.
   - Right: icing's "if" lamp lights, since `cakes >= 3` now holds. The help says that the lamps show what an order switches on, and SPEC.md makes that the point of a trial.
   - Seen: the lamp is the same empty ring, pixel for pixel. So are discount's two lamps and the two other roundings, which are all on for that order. The marks and figures can still be read.

### For the owner to decide

- **A peek rewrites what earlier trials are said to have ruled out.** In case 8, run 36, 12, 0, 3 and then 0, 5, 5, 0. They "ruled out" 366 and 46 typos. After a peek at minutes, the same lines say 586 and 0, so the second looks like a wasted coin. A later verdict leaves those counts alone. Should a later peek?
- **"A surprise" can open a case that's already finished,** with its answer showing. With 300 of the shop's surprises given up, the third press did. It draws from 3,000 numbers a sheet, so with 20 of those played it's 1 press in 150.
- **The apprentice waits as long as her worker's script takes to arrive.** With the server holding that file for 40 s, she took 40 s in case 3, where 3 s was asked for. If the file is broken, she answers in 0.2 s without it.
- **The notice can say that play was lost when none was.** Drop the comma between two saved cases. Both are kept whole, and it says "Some saved play was lost".
- **In a window of 320 × 200, as at 400% zoom, the run bar covers four fifths of the sheet,** and the foot of the field that has the focus.

### Tried, with nothing wrong

- A separate model against what the last review didn't read back: each cell's value, lamps, marks and locked reading, the notebook, each trial's count, and the table that tries a formula. They agreed in 142 games of random trials, peeks, slips and guesses, half of them practice, with no reload between cases.
- 2,215 one-character changes to a save of four cases. Whenever the save was no longer JSON, the notice came. None that brought the notice cost two cases, and none in a case cost the marks switch.
- Double clicks and double taps where the second lands on Peek, Accuse, Run or the apprentice, once a dialog has opened or closed. A held Enter on a cell that has a guess waiting. None spent a coin.
- Back from another site, with and without the browser's page cache, after another tab had played. Storage that's blocked. A reload, and buying the slip, while the apprentice works.
- The site in a subfolder, a whole game by keyboard, dark mode, and a phone on its side. On a processor slowed four times, no step of a 19-trial hotel game held the page for over 0.4 s.
- slow/every_case.stet passes.
