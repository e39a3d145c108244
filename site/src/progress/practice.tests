// Only a case's first game earns stars, and the rest are practice.
import test_tabs { css, open_tab }
import ../helpers {
  Press, accuse, give_up, is_called_practice, listed_stars, make_press, open_with_save, purse,
  save_of, saved_case, storage_key, store_unheard,
}
import ../rules/game { Move }

with test_tabs

test "an answer that was shown on giving up earns no stars" {
  tab = open_tab("/?case=2")
  give_up(tab)
  tab.click("Play again")
  make_press(tab, :solve)
  expect listed_stars(tab, 2) == 0
  expect tab.texts(css(".result")) == ["Solved, with 20 coins left. The typo was in packing."]
  expect tab.count(css(".hero .stars")) == 0
  expect tab.texts(css(".practice"))
    == ["Practice earns no stars, since this case's first game showed you the typo."]
}

test "a later game is called practice from before its first move, and after a reload" {
  tab = open_tab("/?case=2")
  expect not is_called_practice(tab)
  give_up(tab)
  expect not is_called_practice(tab) and tab.count(css(".practice")) == 0
  tab.click("Play again")
  expect is_called_practice(tab) and tab.count(css(".practice")) == 1
  tab.reload()
  expect is_called_practice(tab) and purse(tab) == "20 coins"
}

test "a case keeps the stars of its first game" {
  tab = open_tab("/?case=2")
  make_press(tab, :slip)
  make_press(tab, :solve)
  expect purse(tab) == "14 coins" and tab.count(css(".result .earned")) == 2
  tab.click("Play again")
  make_press(tab, :solve)
  expect listed_stars(tab, 2) == 2
}

test "a player who comes back starts at the first case that they haven't finished" {
  tab = open_tab("/")
  accuse(tab, "icing", "IF(cakes >= 3, cakes * 4000, 100)")
  expect open_tab("/").texts(css("h1")) == ["Pocket Money"]
}

test "with no case number, the page passes over a case that was given up" {
  tab = open_tab("/?case=1")
  give_up(tab)
  if each(false, true) { tab.click("Play again") }
  tab.visit("/")
  expect tab.texts(css("h1")) == ["Pocket Money"] and not is_called_practice(tab)
  make_press(tab, :solve)
  expect tab.count(css(".result .earned")) == 3 and listed_stars(tab, 2) == 3
}

test "in an old save, an open game is practice if its case has stars" {
  moves: List<Move> = [:try_order([1, 0])]
  save = save_of([saved_case(2, moves: moves, stars: 1), saved_case(1, moves: moves)])
  tab = open_with_save("/?case=2", save)
  expect purse(tab) == "19 coins" and is_called_practice(tab)
  make_press(tab, :solve)
  expect listed_stars(tab, 2) == 1 and tab.count(css(".hero .stars")) == 0

  tab.visit("/")
  expect tab.texts(css("h1")) == ["A Desert's Worth"]
  expect purse(tab) == "19 coins" and not is_called_practice(tab)
  accuse(tab, "icing", "IF(cakes >= 3, cakes * 4000, 100)")
  expect listed_stars(tab, 1) == 3
}

test "in an old save, a first game that was given up or lost has ended" {
  miss = Move.accuse(3, "cupcakes * 2 + cakes * 16")
  spent = List.filled_by(14, cupcakes => Move.try_order([cupcakes, 0]))
  moves: List<Move> = if each(true, false) { [:give_up] } else { spent + [miss] }
  tab = open_with_save("/", save_of([saved_case(1, moves: moves)]))
  expect tab.texts(css("h1")) == ["Pocket Money"]
  tab.visit("/?case=1")
  expect not is_called_practice(tab)
  tab.click("Play again")
  expect is_called_practice(tab)
  accuse(tab, "icing", "IF(cakes >= 3, cakes * 4000, 100)")
  expect listed_stars(tab, 1) == 0
}

test "in an old save, an ending with fewer stars than its case has was practice" {
  stars = each(2, 3)
  moves: List<Move> = [:find_slip, :accuse(7, "MAX(boxes, 5)")]
  tab = open_with_save("/?case=2", save_of([saved_case(2, moves: moves, stars: stars)]))
  expect is_called_practice(tab) == (stars == 3) and listed_stars(tab, 2) == stars
  expect tab.count(css(".result .earned")) == if stars == 3 { 0 } else { 2 }
}

test "once one tab has shown the typo, no press in a tab that missed that changes the stars" {
  set_time_limit(120s)
  (ending, stars) = each((Press.give_up, 0), (Press.solve, 2))
  other = open_tab("/?case=2", browser: "other")
  make_press(other, :slip)
  make_press(other, ending)
  if each(false, true) { make_press(other, :play_again) }

  stale = open_tab("/?case=2")
  store_unheard(stale, other.stored(:local, storage_key) else panic("nothing was saved"))
  make_press(stale, each(Press.all.filter(press => press != :play_again)))
  if stale.is_visible("Close") { stale.click("Close") }
  if stale.is_visible("Play again") { make_press(stale, :play_again) }
  expect is_called_practice(stale)
  make_press(stale, :solve)
  expect listed_stars(stale, 2) == stars
}

test "a game that's restarted in one tab is practice in the other" {
  (first, second) = (open_tab("/?case=2"), open_tab("/?case=2"))
  give_up(first)
  first.click("Play again")
  expect is_called_practice(second)
  make_press(second, :solve)
  expect listed_stars(first, 2) == 0 and first.count(css(".hero .stars")) == 0
}
