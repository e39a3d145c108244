// What the page does when the browser has no room for a save.
import json
import random
import test_tabs { BrowserTab, css, open_tab }
import ../helpers {
  Press, accuse, give_up, listed_stars, make_press, open_with_save, orders, purse, run_order,
  save_of, saved_case, storage_key, store_unheard,
}
import ../rules/casebook { CaseNumber }
import ../rules/game { Move }
import ./save { Progress }
import ./damage { damaged_in_case_3 }

with test_tabs

fn is_warning(tab: BrowserTab) -> Bool {
  tab.screen().contains("Your changes couldn't be saved on this device.")
}

// Runs an order that can't be saved, and dismisses the warning.
fn fail_to_save(tab: BrowserTab, cakes: Int = 2) {
  tab.set_storage_full(true)
  run_order(tab, 9, cakes)
  expect is_warning(tab)
  tab.click("Dismiss")
  expect not is_warning(tab)
}

test "after a failed save, a tab saves again, along with what another tab has saved since" {
  first = open_tab("/?case=3")
  fail_to_save(first)
  first.set_storage_full(false)
  second = open_tab("/?case=2")
  make_press(second, :solve)
  accuse(first, "discount", "IF(price > 60, ROUNDDOWN(price / 10), 0)")
  for tab in [first, second] {
    expect not is_warning(tab) and listed_stars(tab, 2) == 3 and listed_stars(tab, 3) == 3
    tab.reload()
    expect listed_stars(tab, 2) == 3 and listed_stars(tab, 3) == 3
  }
}

test "a dismissed warning comes back, and what couldn't be saved is saved once there's room" {
  tab = open_tab("/?case=3")
  fail_to_save(tab)
  run_order(tab, 1, 0)
  expect purse(tab) == "18 coins" and is_warning(tab)
  tab.set_storage_full(false)
  run_order(tab, 2, 0)
  expect not is_warning(tab)
  tab.reload()
  expect orders(tab) == ["2 cupcakes, 0 cakes", "1 cupcake, 0 cakes", "9 cupcakes, 2 cakes"]
  expect purse(tab) == "17 coins"
}

test "the warning follows the player to the next case, until a move there saves both" {
  tab = open_tab("/?case=3")
  tab.set_storage_full(true)
  accuse(tab, "discount", "IF(price > 60, ROUNDDOWN(price / 10), 0)")
  tab.click("Next case")
  expect tab.texts(css(".eyebrow")) == ["Case 4 · Party van"] and is_warning(tab)
  tab.set_storage_full(false)
  tab.click("Run this order")
  expect not is_warning(tab)
  tab.reload()
  expect listed_stars(tab, 3) == 3 and purse(tab) == "19 coins"
}

// Leaves a tab in case 2 with play that isn't saved, where this press can be made.
fn unsaved_before(press: Press) -> BrowserTab {
  tab = open_tab("/?case=2")

  // With fewer cakes the trial would contradict the wrong accusation, which then couldn't be made.
  fail_to_save(tab, cakes: 8)
  if press == :play_again {
    give_up(tab)
    tab.click("Dismiss")
  }

  tab
}

test "every press that isn't saved brings the warning back, where it can be dismissed" {
  set_time_limit(120s)
  press = each(Press.all)
  tab = unsaved_before(press)
  make_press(tab, press)
  expect is_warning(tab)
  tab.click("Dismiss")
  expect not is_warning(tab)
}

test "after a failed save, every press is made on a save that the tab hadn't heard of" {
  set_time_limit(120s)
  press = each(Press.all)
  (tab, control) = (unsaved_before(press), open_tab("/?case=2", browser: "never full"))
  if press == :play_again { give_up(control) }
  tab.set_storage_full(false)
  move: Move = if press == :play_again { :give_up } else { :try_order([0, 8]) }
  newer = save_of([saved_case(1, stars: 3), saved_case(2, moves: [move])])
  for it in [tab, control] {
    store_unheard(it, newer)
    make_press(it, press)
  }

  expect tab.stored(:local, storage_key) == control.stored(:local, storage_key)
  expect tab.stored(:local, storage_key) != newer and not is_warning(tab)
}

// Two tabs share a case, and the third has another.
table Seat | number: CaseNumber {
  left     | 3
  middle   | 3
  right    | 2
}

type Step = run(Seat, is_full: Bool) | reload(Seat)

// Each step takes a third of a second, which is too slow for the usual hundreds of drawn runs.
fn draw_steps(seed: u64) -> List<Step> {
  var rng = random.new(seed)
  List.filled_by(16, _ => {
    seat = Seat.all[rng.below(Seat.all.size)]
    if rng.below(7) == 0 { Step.reload(seat) } else { :run(seat, rng.below(2) == 0) }
  })
}

// The cupcakes in each trial of a case, oldest first.
fn saved_trials(tab: BrowserTab, number: Int) -> List<Int> {
  stored = json.decode<Progress>(tab.stored(:local, storage_key) else "\{}")
  moves = stored.attempts.get(number)?.moves else return []
  moves.filter_map(move => if move is :try_order(order) { order[0] } else { none })
}

test "however tabs take turns and storage fills, each move is saved or warned of" {
  set_time_limit(120s)
  steps = draw_steps(u64(each(1..=8)))
  tabs = Seat.all.map(seat => open_tab("/?case={seat.number}"))
  var by_case = Map.of([2, 3], number => (number, List<Int>()))
  var unsaved = Seat.all.map(_ => List<Int>())
  for cupcakes, step in steps {
    match step {
      :reload(seat) => {
        tabs[Int(seat)].reload()
        unsaved[Int(seat)].clear()
      }
      :run(seat, is_full) => {
        tab = tabs[Int(seat)]
        tab.set_storage_full(is_full)
        run_order(tab, cupcakes, 0)
        unsaved[Int(seat)].push(cupcakes)
        expect is_warning(tab) == is_full

        // Every other warning is left on the screen.
        if is_full and cupcakes % 2 == 0 { tab.click("Dismiss") }
        if not is_full {
          by_case.get_or_insert(seat.number, []).extend(unsaved[Int(seat)])
          for edit trials in unsaved { trials.clear() }
        }
      }
    }

    for seat in Seat.all {
      (tab, kept) = (tabs[Int(seat)], by_case.get(seat.number) else [])
      expect saved_trials(tab, seat.number) == kept
      expect purse(tab) == "{20 - kept.size - unsaved[Int(seat)].size} coins"
    }
  }
}

test "after a failed save, a tab follows a save that's cleared or damaged, and saves again" {
  tab = open_with_save("/?case=3", save_of([saved_case(4, stars: 3)]))
  fail_to_save(tab)
  text: Str? = each(none, some(damaged_in_case_3))
  tab.store(:local, storage_key, text)
  expect purse(tab) == "20 coins" and listed_stars(tab, 4) == 0
  run_order(tab, 1, 0)
  expect is_warning(tab)
  tab.set_storage_full(false)
  run_order(tab, 2, 0)
  expect saved_trials(tab, 3) == [1, 2] and tab.stored(:local, "{storage_key}.unread") == text
}
