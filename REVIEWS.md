# Reviews

## 2027-01-09, of commit 48b5eee

All of this was seen on the released page in Chromium, with real mouse and key events. Each input starts with nothing saved.

### Bugs, worst first

1. **A double click on "Ask the apprentice" buys two orders, which costs the third star for good.**
   - Input: in case 2, in a window of 1366 × 768, double-click her button, with 150 ms between the clicks. Then accuse packing with `MAX(boxes, 5)`.
   - Right: one order, 17 coins and three stars, as after a single click. The player asked once, and had no time to see her first result. A double click buys only one order in case 8, and only one slip or accusation.
   - Seen: she runs both 32 cupcakes with 7 cakes and 5 cupcakes with 2 cakes. The case is solved with 14 coins and two stars, and no later game can earn the third. It happened at each gap tried from 100 to 300 ms in cases 2 and 3, and at 250 or 300 ms in cases 4 and 5, though not every time. It didn't happen at a phone's width.
2. **Enter on the marks switch spends a coin on a trial.**
   - Input: in case 3, press Tab from "How to play" to reach "Mark where a typo still fits", and press Enter.
   - Right: the switch turns off, or nothing happens. It's a free setting, and the player hasn't asked to run an order.
   - Seen: the marks stay on, 9 cupcakes with 2 cakes is run and saved, and the purse drops to 19. In case 4242, that also lists the case as played. Space works as it should.
3. **The notice of lost play can leave out a case whose number can be read.**
   - Input: give up case 1, and solve case 2 with `MAX(boxes, 5)`. In the save, drop the brace from `[2,{"moves"`, and reload.
   - Right: "Case 2 has started afresh." README.md says that the notice names each case whose number can be read, and `[2,` is untouched.
   - Seen: case 2's three stars are gone, and the notice says only "Some saved play was lost, since it couldn't be read." Dropping either quote of `"moves"` does the same. A stray quote after its stars does get the case named.

### For the owner to decide

- **One changed digit can cost a second, undamaged case.** In bug 3's save, change `[[1,` to `[[2,`. Case 2 loses its three stars and says "You gave up", case 1 starts afresh, and the notice names neither. README.md does say that the first of two cases with one number is kept, but its rule is that damage to one case never costs another. Should this exception stand?
- **A garbled field name can turn practice into a first game, with no notice.** Give up case 3, press Play again, and change `stage` to `stagf` in the save. Typing the answer that was just shown then earns three stars. Should that count as damage?
- **Two tabs that save at the same instant lose one move, with no notice,** even in different cases. With timers pressing "Run this order" in cases 3 and 4 in the same millisecond, one trial was undone and its coin returned, in all 11 tries. At 5 ms apart or more, none was. No hand is that quick, so it would take something like the apprentice finishing in another tab just then.
- **With the browser's storage full, a game that was given up is a first game again after a reload.** The page does say "Your changes couldn't be saved on this device."
- **A surprise isn't named after its faulty cell while a game is open,** even a practice game of a solved case, though the ticket names every entry. This is deliberate, and README.md already asks about practice.

### Tried, with nothing wrong

- A separate model of the sheets and the help's typos, against the page, in the nine stories and 51 drawn cases with random trials and peeks. They agreed on the typos left in each cell, forecasts, "no more trials", 33 of the apprentice's orders, verdicts, fines, stars and each ending's count of orders.
- The list: a second tab playing, a cleared save, widths of 390 and 320, and a worker that can't be loaded. It has every name in about 1 s with 60 surprises, 3 s with 300 and 11 s with 1,000, and shows within 0.5 s. Closing a long list doesn't hold up the apprentice.
- Odd case numbers, amounts and formulas, including 49 nested brackets, overflow and markup.
- Double clicks on cells, Accuse, the slip, Give up and Play again. A held Enter. Back with a dialog open, and back to a game that another tab had ended.
- Saves that are empty, cut short, doubled or missing a bracket.
- A view that reads the typo or the slip, or replays a copy of the game. The compiler refuses each.
