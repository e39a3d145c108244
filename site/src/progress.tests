import json
import random
import test_tabs { BrowserTab, css, open_tab }
import ./helpers {
  Press, accuse, give_up, listed_stars, make_press, open_with_save, orders, purse, run_order,
  save_of, saved_case, store_unheard,
}

with test_tabs

test "no press in a tab that's out of date loses a star, or a move of an open game" {
  set_time_limit(120s)
  (press, trials, best) = (each(Press.all), each(1, 20), each(0, 3))
  tab = open_tab("/?case=2")
  if press == :play_again { give_up(tab) }

  moves = List.filled_by(trials, cupcakes => Move.try_order([cupcakes, 8]))
  newer = save_of([1, 2].map(number => saved_case(number, moves: moves, stars: best)))
  store_unheard(tab, newer)
  make_press(tab, press)

  kept = json.decode<Progress>(tab.stored(:local, storage_key) else "").attempts
  expect kept.get(1) == json.decode<Progress>(newer).attempts.get(1)
  expect kept.get(2) is some(played) and played.stars >= best and played.moves.starts_with(moves)
}

fn is_called_practice(tab: BrowserTab) -> Bool { tab.has_text(css(".eyebrow"), "Practice") }

test "an answer that was shown on giving up earns no stars" {
  tab = open_tab("/?case=2")
  give_up(tab)
  tab.click("Play again")
  make_press(tab, :solve)
  expect listed_stars(tab, 2) == 0
  expect tab.texts(css(".result")) == ["Solved, with 20 coins left. The typo was in packing."]
  expect tab.count(css(".hero .stars")) == 0
  expect tab.texts(css(".practice"))
    == ["Practice earns no stars, since this case's first game showed you the typo."]
}

test "a later game is called practice from before its first move, and after a reload" {
  tab = open_tab("/?case=2")
  expect not is_called_practice(tab)
  give_up(tab)
  expect not is_called_practice(tab) and tab.count(css(".practice")) == 0
  tab.click("Play again")
  expect is_called_practice(tab) and tab.count(css(".practice")) == 1
  tab.reload()
  expect is_called_practice(tab) and purse(tab) == "20 coins"
}

test "a case keeps the stars of its first game" {
  tab = open_tab("/?case=2")
  make_press(tab, :slip)
  make_press(tab, :solve)
  expect purse(tab) == "14 coins" and tab.count(css(".result .earned")) == 2
  tab.click("Play again")
  make_press(tab, :solve)
  expect listed_stars(tab, 2) == 2
}

test "with no case number, the page passes over a case that was given up" {
  tab = open_tab("/?case=1")
  give_up(tab)
  if each(false, true) { tab.click("Play again") }
  tab.visit("/")
  expect tab.texts(css("h1")) == ["Pocket Money"] and not is_called_practice(tab)
  make_press(tab, :solve)
  expect tab.count(css(".result .earned")) == 3 and listed_stars(tab, 2) == 3
}

test "in an old save, an open game is practice if its case has stars" {
  moves: List<Move> = [:try_order([1, 0])]
  save = save_of([saved_case(2, moves: moves, stars: 1), saved_case(1, moves: moves)])
  tab = open_with_save("/?case=2", save)
  expect purse(tab) == "19 coins" and is_called_practice(tab)
  make_press(tab, :solve)
  expect listed_stars(tab, 2) == 1 and tab.count(css(".hero .stars")) == 0

  tab.visit("/")
  expect tab.texts(css("h1")) == ["A Desert's Worth"]
  expect purse(tab) == "19 coins" and not is_called_practice(tab)
  accuse(tab, "icing", "IF(cakes >= 3, cakes * 4000, 100)")
  expect listed_stars(tab, 1) == 3
}

test "in an old save, a first game that was given up or lost has ended" {
  miss = Move.accuse(3, "cupcakes * 2 + cakes * 16")
  spent = List.filled_by(14, cupcakes => Move.try_order([cupcakes, 0]))
  moves: List<Move> = if each(true, false) { [:give_up] } else { spent + [miss] }
  tab = open_with_save("/", save_of([saved_case(1, moves: moves)]))
  expect tab.texts(css("h1")) == ["Pocket Money"]
  tab.visit("/?case=1")
  expect not is_called_practice(tab)
  tab.click("Play again")
  expect is_called_practice(tab)
  accuse(tab, "icing", "IF(cakes >= 3, cakes * 4000, 100)")
  expect listed_stars(tab, 1) == 0
}

test "in an old save, an ending with fewer stars than its case has was practice" {
  stars = each(2, 3)
  moves: List<Move> = [:find_slip, :accuse(7, "MAX(boxes, 5)")]
  tab = open_with_save("/?case=2", save_of([saved_case(2, moves: moves, stars: stars)]))
  expect is_called_practice(tab) == (stars == 3) and listed_stars(tab, 2) == stars
  expect tab.count(css(".result .earned")) == if stars == 3 { 0 } else { 2 }
}

test "once one tab has shown the typo, no press in a tab that missed that changes the stars" {
  set_time_limit(120s)
  (ending, stars) = each((Press.give_up, 0), (Press.solve, 2))
  other = open_tab("/?case=2", browser: "other")
  make_press(other, :slip)
  make_press(other, ending)
  if each(false, true) { make_press(other, :play_again) }

  stale = open_tab("/?case=2")
  store_unheard(stale, other.stored(:local, storage_key) else panic("nothing was saved"))
  make_press(stale, each(Press.all.filter(press => press != :play_again)))
  if stale.is_visible("Close") { stale.click("Close") }
  if stale.is_visible("Play again") { make_press(stale, :play_again) }
  expect is_called_practice(stale)
  make_press(stale, :solve)
  expect listed_stars(stale, 2) == stars
}

test "a game that's restarted in one tab is practice in the other" {
  (first, second) = (open_tab("/?case=2"), open_tab("/?case=2"))
  give_up(first)
  first.click("Play again")
  expect is_called_practice(second)
  make_press(second, :solve)
  expect listed_stars(first, 2) == 0 and first.count(css(".hero .stars")) == 0
}

// Case 1 has three stars, case 2 has one trial, and the marks are off.
fn save_around(case_3: Text) -> Text {
  cases = [saved_case(1, stars: 3), saved_case(2, moves: [:try_order([1, 0])]), case_3]
  save_of(cases, shows_marks: false)
}

const damaged_in_case_3 = save_around(`[3,{"moves":[{"juggle":1}],"stars":2}]`)

const lost_play = "Some saved play was lost, since it couldn't be read."

fn notice(tab: BrowserTab) -> Text { tab.texts(css(".loss p")).join("") }

fn expect_only_case_3_is_new(tab: BrowserTab) {
  tab.visit("/?case=3")
  expect purse(tab) == "20 coins" and not is_called_practice(tab) and listed_stars(tab, 3) == 0
  tab.visit("/?case=2")
  expect listed_stars(tab, 1) == 3
  expect purse(tab) == "19 coins" and tab.texts(css(".outcome")) == ["1 bag", "$7, not $5"]
  expect not tab.is_checked("Mark where a typo still fits")
}

test "only the damaged case starts afresh, and a notice names it until it's dismissed" {
  tab = open_with_save("/", damaged_in_case_3)
  expect_only_case_3_is_new(tab)
  expect notice(tab) == "{lost_play} Case 3 has started afresh."
  tab.click("Dismiss")
  expect notice(tab) == ""
  tab.reload()
  expect notice(tab) == ""
  expect_only_case_3_is_new(tab)
  expect tab.stored(:local, "{storage_key}.unread") == damaged_in_case_3
}

test "the notice names several cases in order, and the page opens at the first of them" {
  save =
    `{"attempts":[[1,{"moves":[],"stars":3}],[4242,null],[2,null],[30,null]],"shows_marks":true}`
  tab = open_with_save("/", save)
  expect tab.texts(css(".eyebrow")) == ["Case 2 · Shop counter"] and listed_stars(tab, 1) == 3
  expect notice(tab) == "{lost_play} Cases 2, 30 and 4242 have started afresh."
}

test "a save that's unreadable throughout starts every case afresh, and says so" {
  save = each(`{"attempts":[[1,`, "crumbs", "", "[]")
  tab = open_with_save("/", save)
  expect notice(tab) == lost_play
  expect tab.texts(css("h1")) == ["A Desert's Worth"] and purse(tab) == "20 coins"
  tab.click("Dismiss")
  tab.reload()
  expect notice(tab) == "" and tab.stored(:local, "{storage_key}.unread") == save
}

test "with nothing saved, or a sound save, there's no notice" {
  expect notice(open_tab("/", browser: "new")) == ""
  tab = open_with_save("/", save_around(saved_case(3, moves: [:give_up], stars: 2)))
  run_order(tab, 2, 0)
  expect notice(tab) == "" and tab.stored_keys(:local) == [storage_key]
}

test "the notice outlasts play and a reload, and is dismissed for every tab" {
  first = open_with_save("/?case=3", damaged_in_case_3)
  run_order(first, 1, 0)
  first.reload()
  second = open_tab("/")
  expect notice(first) == "{lost_play} Case 3 has started afresh."
    and notice(second) == notice(first)
  second.click("Dismiss")
  expect notice(first) == "" and purse(first) == "19 coins"
  expect first.stored(:local, "{storage_key}.unread") == damaged_in_case_3
}

test "a tab that missed the damage keeps the other cases and the old text, whatever is pressed" {
  set_time_limit(120s)
  press = each(Press.all)
  tab = open_tab("/?case=2")
  if press == :play_again { give_up(tab) }
  store_unheard(tab, damaged_in_case_3)
  make_press(tab, press)
  tab.reload()
  expect listed_stars(tab, 1) == 3 and notice(tab) == "{lost_play} Case 3 has started afresh."
  expect tab.stored(:local, "{storage_key}.unread") == damaged_in_case_3
}

test "dismissing a notice doesn't dismiss newer damage that it didn't show" {
  tab = open_with_save("/", damaged_in_case_3)
  store_unheard(tab, damaged_in_case_3.replace("try_order", "fry_order"))
  tab.click("Dismiss")
  expect notice(tab) == "{lost_play} Cases 2 and 3 have started afresh."
}

// Runs a trial in case 1 and solves case 2, and then goes back to case 1 with the save damaged.
fn play_and_damage(sound: Str, damaged: Str) -> BrowserTab {
  tab = open_tab("/?case=1")
  run_order(tab, 9, 2)
  tab.visit("/?case=2")
  make_press(tab, :solve)
  text = tab.stored(:local, storage_key) else ""
  expect text.contains(sound)
  tab.store(:local, storage_key, text.replace(sound, damaged))
  tab.visit("/?case=1")
  expect purse(tab) == "19 coins" and listed_stars(tab, 2) == 0
  expect orders(tab) == ["9 cupcakes, 2 cakes"]
  tab
}

test "a case that has lost its opening bracket or brace isn't named after an order before it" {
  put = each("", "x", " ", "\"", "]")
  damaged = each(put + `2,{"moves"`, `[2,` + put + `"moves"`)
  expect notice(play_and_damage(`[2,{"moves"`, damaged)) == lost_play
}

test "a case with a stray quote after its stars is named" {
  tab = play_and_damage(`"stars":3`, `"stars":3"`)
  expect notice(tab) == "{lost_play} Case 2 has started afresh."
}

fn is_warning(tab: BrowserTab) -> Bool {
  tab.screen().contains("Your changes couldn't be saved on this device.")
}

// Runs an order that can't be saved, and dismisses the warning.
fn fail_to_save(tab: BrowserTab, cakes: Int = 2) {
  tab.set_storage_full(true)
  run_order(tab, 9, cakes)
  expect is_warning(tab)
  tab.click("Dismiss")
  expect not is_warning(tab)
}

test "after a failed save, a tab saves again, along with what another tab has saved since" {
  first = open_tab("/?case=3")
  fail_to_save(first)
  first.set_storage_full(false)
  second = open_tab("/?case=2")
  make_press(second, :solve)
  accuse(first, "discount", "IF(price > 60, ROUNDDOWN(price / 10), 0)")
  for tab in [first, second] {
    expect not is_warning(tab) and listed_stars(tab, 2) == 3 and listed_stars(tab, 3) == 3
    tab.reload()
    expect listed_stars(tab, 2) == 3 and listed_stars(tab, 3) == 3
  }
}

test "a dismissed warning comes back, and what couldn't be saved is saved once there's room" {
  tab = open_tab("/?case=3")
  fail_to_save(tab)
  run_order(tab, 1, 0)
  expect purse(tab) == "18 coins" and is_warning(tab)
  tab.set_storage_full(false)
  run_order(tab, 2, 0)
  expect not is_warning(tab)
  tab.reload()
  expect orders(tab) == ["2 cupcakes, 0 cakes", "1 cupcake, 0 cakes", "9 cupcakes, 2 cakes"]
  expect purse(tab) == "17 coins"
}

test "the warning follows the player to the next case, until a move there saves both" {
  tab = open_tab("/?case=3")
  tab.set_storage_full(true)
  accuse(tab, "discount", "IF(price > 60, ROUNDDOWN(price / 10), 0)")
  tab.click("Next case")
  expect tab.texts(css(".eyebrow")) == ["Case 4 · Party van"] and is_warning(tab)
  tab.set_storage_full(false)
  tab.click("Run this order")
  expect not is_warning(tab)
  tab.reload()
  expect listed_stars(tab, 3) == 3 and purse(tab) == "19 coins"
}

// Leaves a tab in case 2 with play that isn't saved, where this press can be made.
fn unsaved_before(press: Press) -> BrowserTab {
  tab = open_tab("/?case=2")

  // With fewer cakes the trial would contradict the wrong accusation, which then couldn't be made.
  fail_to_save(tab, cakes: 8)
  if press == :play_again {
    give_up(tab)
    tab.click("Dismiss")
  }

  tab
}

test "every press that isn't saved brings the warning back, where it can be dismissed" {
  set_time_limit(120s)
  press = each(Press.all)
  tab = unsaved_before(press)
  make_press(tab, press)
  expect is_warning(tab)
  tab.click("Dismiss")
  expect not is_warning(tab)
}

test "after a failed save, every press is made on a save that the tab hadn't heard of" {
  set_time_limit(120s)
  press = each(Press.all)
  (tab, control) = (unsaved_before(press), open_tab("/?case=2", browser: "never full"))
  if press == :play_again { give_up(control) }
  tab.set_storage_full(false)
  move: Move = if press == :play_again { :give_up } else { :try_order([0, 8]) }
  newer = save_of([saved_case(1, stars: 3), saved_case(2, moves: [move])])
  for it in [tab, control] {
    store_unheard(it, newer)
    make_press(it, press)
  }

  expect tab.stored(:local, storage_key) == control.stored(:local, storage_key)
  expect tab.stored(:local, storage_key) != newer and not is_warning(tab)
}

// Two tabs share a case, and the third has another.
table Seat | number: CaseNumber {
  left     | 3
  middle   | 3
  right    | 2
}

type Step = run(Seat, is_full: Bool) | reload(Seat)

// Each step takes a third of a second, which is too slow for the usual hundreds of drawn runs.
fn draw_steps(seed: u64) -> List<Step> {
  var rng = random.new(seed)
  List.filled_by(16, _ => {
    seat = Seat.all[rng.below(Seat.all.size)]
    if rng.below(7) == 0 { Step.reload(seat) } else { :run(seat, rng.below(2) == 0) }
  })
}

// The cupcakes in each trial of a case, oldest first.
fn saved_trials(tab: BrowserTab, number: Int) -> List<Int> {
  stored = json.decode<Progress>(tab.stored(:local, storage_key) else "\{}")
  moves = stored.attempts.get(number)?.moves else return []
  moves.filter_map(move => if move is :try_order(order) { order[0] } else { none })
}

test "however tabs take turns and storage fills, each move is saved or warned of" {
  set_time_limit(120s)
  steps = draw_steps(u64(each(1..=8)))
  tabs = Seat.all.map(seat => open_tab("/?case={seat.number}"))
  var by_case = Map.of([2, 3], number => (number, List<Int>()))
  var unsaved = Seat.all.map(_ => List<Int>())
  for cupcakes, step in steps {
    match step {
      :reload(seat) => {
        tabs[Int(seat)].reload()
        unsaved[Int(seat)].clear()
      }
      :run(seat, is_full) => {
        tab = tabs[Int(seat)]
        tab.set_storage_full(is_full)
        run_order(tab, cupcakes, 0)
        unsaved[Int(seat)].push(cupcakes)
        expect is_warning(tab) == is_full

        // Every other warning is left on the screen.
        if is_full and cupcakes % 2 == 0 { tab.click("Dismiss") }
        if not is_full {
          by_case.get_or_insert(seat.number, []).extend(unsaved[Int(seat)])
          for edit trials in unsaved { trials.clear() }
        }
      }
    }

    for seat in Seat.all {
      (tab, kept) = (tabs[Int(seat)], by_case.get(seat.number) else [])
      expect saved_trials(tab, seat.number) == kept
      expect purse(tab) == "{20 - kept.size - unsaved[Int(seat)].size} coins"
    }
  }
}

test "after a failed save, a tab follows a save that's cleared or damaged, and saves again" {
  tab = open_with_save("/?case=3", save_of([saved_case(4, stars: 3)]))
  fail_to_save(tab)
  text: Str? = each(none, some(damaged_in_case_3))
  tab.store(:local, storage_key, text)
  expect purse(tab) == "20 coins" and listed_stars(tab, 4) == 0
  run_order(tab, 1, 0)
  expect is_warning(tab)
  tab.set_storage_full(false)
  run_order(tab, 2, 0)
  expect saved_trials(tab, 3) == [1, 2] and tab.stored(:local, "{storage_key}.unread") == text
}

test "a save that drops a later version's field keeps the old text" {
  later = `{"attempts":[[3,{"moves":[],"stars":2,"hints":1}]],"shows_marks":true}`
  tab = open_with_save("/?case=3", later)
  run_order(tab, 1, 0)
  expect tab.stored(:local, "{storage_key}.replaced") == later
}
