import test_tabs { BrowserTab, becomes_true, css, open_tab, wait }
import ../helpers {
  accuse, ask_apprentice, give_up, orders, peek, purse, run_order, save_of, saved_case, status,
  store_unheard, typos_left,
}

with test_tabs

const ask = "Ask the apprentice"
const time_to_accuse = "No more trials are needed. It's time to accuse."

fn note(tab: BrowserTab) -> Text { tab.texts(css(".apprentice p")).join("") }

fn on_sheet(tab: BrowserTab) -> Text { "{tab.value("cupcakes")} and {tab.value("cakes")}" }

test "six of her orders narrow case 3 down to the typos that solve it" {
  tab = open_tab("/?case=3")
  for asked, (order, left) in [
    ("32 and 7", 94), ("5 and 2", 39), ("3 and 4", 17), ("0 and 4", 7), ("1 and 4", 3),
    ("8 and 3", 2),
  ] {
    expect tab.is_visible("An order in your notebook already gives the complaint's figures.")
      == (asked >= 4)
    ask_apprentice(tab)
    expect on_sheet(tab) == order and typos_left(tab) == left
  }

  expect purse(tab) == "2 coins" and note(tab) == time_to_accuse
  accuse(tab, "discount", "IF(price >= 61, ROUNDDOWN(price / 10), 0)")
  expect tab.attribute(css(".result .stars"), "aria-label") == "1 of 3 stars"
}

test "with one typo left she can't be asked, and it isn't given away, even with the marks off" {
  tab = open_tab("/?case=1")
  if each(false, true) { tab.click("Mark where a typo still fits") }
  ask_apprentice(tab)
  expect on_sheet(tab) == "32 and 7" and purse(tab) == "17 coins" and typos_left(tab) == 1
  expect status(tab) == "Trial 1 got sugar wrong! It ruled out 315 typos, and cleared 7 cells."
  expect note(tab) == time_to_accuse and tab.is_disabled(ask)
  expect not tab.screen().contains("4000")
}

test "the notebook marks her trial alone as hers, also after a reload" {
  tab = open_tab("/?case=2")
  run_order(tab, 1, 0)
  run_order(tab, 0, 8)
  ask_apprentice(tab)
  expect on_sheet(tab) == "0 and 0" and purse(tab) == "15 coins" and typos_left(tab) == 1
  tab.reload()
  expect orders(tab)
    == ["0 cupcakes, 0 cakes by the apprentice", "0 cupcakes, 8 cakes", "1 cupcake, 0 cakes"]
}

test "she uses the peek" {
  tab = open_tab("/?case=2")
  peek(tab, "batter")
  ask_apprentice(tab)
  expect on_sheet(tab) == "2 and 4" and tab.texts(css(".readout b")).first() == "640 g"
  expect purse(tab) == "15 coins" and typos_left(tab) == 88
}

test "she takes the last three coins, but can't be asked with two" {
  tab = open_tab("/?case=3")
  for cupcakes in 0..=16 { run_order(tab, cupcakes, 8) }
  expect purse(tab) == "3 coins" and typos_left(tab) == 78
  if each(true, false) {
    ask_apprentice(tab)
    expect on_sheet(tab) == "5 and 2" and purse(tab) == "0 coins" and typos_left(tab) == 26
    expect tab.is_visible("Give up")
  } else {
    run_order(tab, 17, 8)
    expect purse(tab) == "2 coins"
  }

  expect tab.is_disabled(ask) and note(tab) == "She costs 3 coins, and you haven't enough left."
}

test "on the hotel's sheet she's shown working, and pressing again meanwhile buys nothing" {
  set_time_limit(120s)
  tab = open_tab("/?case=9")
  tab.double_click(ask)
  expect note(tab) == "She's working on it…" and tab.is_disabled(ask) and purse(tab) == "20 coins"
  wait(3s)
  expect orders(tab) == ["9 éclairs, 11 pies, 1 day, 3 years by the apprentice"]
  expect tab.texts(css(".reading")).last() == "$231, not $222"
  expect purse(tab) == "17 coins" and typos_left(tab) == 31 and tab.is_enabled(ask)
}

test "a second press within half a second buys nothing, though she has already answered" {
  tab = open_tab("/?case=2")
  tab.click(ask)
  wait(each(100ms, 150ms, 300ms, 450ms))
  expect purse(tab) == "17 coins"
  tab.click(ask)
  wait(3s)
  expect orders(tab) == ["32 cupcakes, 7 cakes by the apprentice"] and purse(tab) == "17 coins"
  accuse(tab, "packing", "MAX(boxes, 5)")
  expect tab.count(css(".result .earned")) == 3
}

test "a press one second after she has answered buys another order" {
  tab = open_tab("/?case=3")
  tab.click(ask)
  expect becomes_true(3s, () => purse(tab) == "17 coins")
  wait(1s)
  ask_apprentice(tab)
  expect orders(tab)
    == ["5 cupcakes, 2 cakes by the apprentice", "32 cupcakes, 7 cakes by the apprentice"]
  expect purse(tab) == "14 coins"
}

test "the half second runs from the press that asked her, and not from one that bought nothing" {
  tab = open_tab("/?case=3")
  for coins in [17, 17, 14, 14, 11] {
    tab.click(ask)
    wait(260ms)
    expect purse(tab) == "{coins} coins"
  }
}

test "after a peek at minutes, one order of hers leaves case 8 one typo" {
  set_time_limit(120s)
  tab = open_tab("/?case=8")
  peek(tab, "minutes")
  ask_apprentice(tab)
  expect orders(tab) == ["36 éclairs, 5 pies, 1 day, 3 years by the apprentice"]
  expect purse(tab) == "15 coins" and typos_left(tab) == 1
}

// Presses her button in case 2, just before or just after another tab saves these moves unheard.
fn ask_while_out_of_date(moves: List<Move>) -> BrowserTab {
  tab = open_tab("/?case=2")
  is_pressed_first = each(false, true)
  if is_pressed_first { tab.click(ask) }
  store_unheard(tab, save_of([saved_case(2, moves: moves)]))
  if not is_pressed_first { tab.click(ask) }
  wait(3s)
  tab
}

test "she works from the newest saved game" {
  tab = ask_while_out_of_date([:try_order([1, 0])])
  expect orders(tab) == ["0 cupcakes, 0 cakes by the apprentice", "1 cupcake, 0 cakes"]
  expect on_sheet(tab) == "0 and 0" and purse(tab) == "16 coins"
}

test "she takes nothing if the newest saved game is over, or needs no more trials" {
  if each(true, false) {
    expect purse(ask_while_out_of_date([:give_up])) == "20 coins"
  } else {
    expect purse(ask_while_out_of_date([:try_order([1, 0]), :try_order([2, 0])])) == "18 coins"
  }
}

test "two tabs that ask at once get one order each, the second from the first's result" {
  (first, second) = (open_tab("/?case=3"), open_tab("/?case=3"))
  first.click(ask)
  second.click(ask)
  wait(3s)
  expect orders(first)
    == ["5 cupcakes, 2 cakes by the apprentice", "32 cupcakes, 7 cakes by the apprentice"]
  expect purse(first) == "14 coins" and purse(second) == "14 coins"
}

test "a game that ends while she works calls her off, so the next one isn't charged" {
  (first, second) = (open_tab("/?case=3"), open_tab("/?case=3"))
  first.click(ask)
  give_up(second)
  expect purse(second) == "20 coins"
  second.click("Play again")
  wait(3s)
  expect purse(first) == "20 coins" and first.is_enabled(ask)
}

test "leaving a case while she works calls her off, and neither case is charged" {
  tab = open_tab("/?case=3")
  tab.click(ask)
  tab.click("Cases")
  tab.click(css("dialog a span", text: "2. Pocket Money"))
  wait(3s)
  expect purse(tab) == "20 coins" and on_sheet(tab) == "9 and 2"
  tab.back()
  expect purse(tab) == "20 coins" and tab.is_enabled(ask)
}

test "she can still be asked when nothing can be saved" {
  tab = open_tab("/?case=2")
  if each(false, true) { tab.click("Mark where a typo still fits") }
  tab.set_storage_full(true)
  run_order(tab, 1, 0)
  ask_apprentice(tab)
  expect on_sheet(tab) == "0 and 0" and purse(tab) == "16 coins"
}

test "the slip can be bought with six coins, but not with five" {
  tab = open_tab("/?case=2")
  for cupcakes in 0..=13 { run_order(tab, cupcakes, 8) }
  expect purse(tab) == "6 coins" and tab.is_enabled("Find the lost slip")
  run_order(tab, 14, 8)
  expect tab.is_disabled("Find the lost slip") and tab.is_visible("You haven't enough coins left.")
}
