// A game is saved as it's played, and every tab plays on the same save.
import json
import test_tabs { css, open_tab }
import ../helpers {
  Press, give_up, make_press, open_with_save, purse, run_order, save_of, saved_case, storage_key,
  store_unheard, type_order,
}
import ../rules/game { Move }
import ./save { Progress }

with test_tabs

test "a game outlasts a reload, and each case has its own" {
  tab = open_tab("/?case=1")
  run_order(tab, 13, 3)
  tab.visit("/?case=2")
  expect purse(tab) == "20 coins"
  tab.visit("/?case=1")
  tab.reload()
  expect purse(tab) == "19 coins" and tab.texts(css(".readout b")) == ["51 bags", "$70"]
}

test "two tabs play one game, from one purse" {
  (first, second) = (open_tab("/"), open_tab("/"))
  run_order(first, 1, 0)
  run_order(second, 2, 0)
  run_order(first, 3, 0)
  expect purse(first) == "17 coins" and purse(second) == "17 coins"
}

test "an order that two tabs both send is saved and charged once" {
  (first, second) = (open_tab("/"), open_tab("/"))
  type_order(second, 1, 0)
  run_order(first, 1, 0)

  // This is a press that comes before the second tab has turned its button off.
  second.fire_event(css("#sheet"), "submit")
  expect purse(first) == "19 coins" and purse(second) == "19 coins"
  saved = first.stored(:local, storage_key) else ""
  expect saved.contains(`"moves":[{"try_order":[1,0]}]`)
}

test "no press in a tab that's out of date loses a star, or a move of an open game" {
  set_time_limit(120s)
  (press, trials, best) = (each(Press.all), each(1, 20), each(0, 3))
  tab = open_tab("/?case=2")
  if press == :play_again { give_up(tab) }

  moves = List.filled_by(trials, cupcakes => Move.try_order([cupcakes, 8]))
  newer = save_of([1, 2].map(number => saved_case(number, moves: moves, stars: best)))
  store_unheard(tab, newer)
  make_press(tab, press)

  kept = json.decode<Progress>(tab.stored(:local, storage_key) else "").attempts
  expect kept.get(1) == json.decode<Progress>(newer).attempts.get(1)
  expect kept.get(2) is some(played) and played.stars >= best and played.moves.starts_with(moves)
}

test "saved moves that break the rules are skipped" {
  moves: List<Move> = [
    :try_order([99, 0]),
    :peek(0),
    :accuse(99, "1"),
    :try_order([1, 0]),
    :try_order([1, 0]),
  ]
  tab = open_with_save("/?case=2", save_of([saved_case(2, moves: moves)]))
  expect purse(tab) == "19 coins" and tab.texts(css(".reading")) == ["1 bag", "$7, not $5"]
}

test "a save that drops a later version's field keeps the old text" {
  later = `{"attempts":[[3,{"moves":[],"stars":2,"hints":1}]],"shows_marks":true}`
  tab = open_with_save("/?case=3", later)
  run_order(tab, 1, 0)
  expect tab.stored(:local, "{storage_key}.replaced") == later
}

test "a tab follows another that puts the save back just as it was" {
  (first, second) = (open_with_save("/", save_of([])), open_tab("/"))
  for _ in 0..2 {
    make_press(first, :marks)
    expect not second.is_checked(Press.marks.button)
    make_press(second, :marks)
    expect first.is_checked(Press.marks.button)
  }
}

test "a tab follows a save that's cleared before its first move" {
  tab = open_with_save("/?case=2", save_of([saved_case(2, moves: [:find_slip])]))
  expect purse(tab) == "14 coins"
  tab.store(:local, storage_key, none)
  expect purse(tab) == "20 coins"
}
