import test_tabs { css, open_tab }
import ../helpers {
  accuse, give_up, purse, run_order, save_of, saved_case, store_unheard, type_order,
}
import ../rules/game { Outcome }

with test_tabs

test "naming the typo solves the case, however it's spelled" {
  tab = open_tab("/?case=3")
  run_order(tab, 30, 0)
  accuse(tab, "discount", "if(price>=61, rounddown(price/10), 0)")
  expect tab.texts(css(".result")) == ["Solved, with 19 coins left. The typo was in discount."]
  expect tab.attribute(css(".result .stars"), "aria-label") == "3 of 3 stars"
  expect tab.texts(css(".hero dd"))
    == ["IF(price >= 60, ROUNDDOWN(price / 10), 0)", "IF(price > 60, ROUNDDOWN(price / 10), 0)"]
  expect tab.texts(css(".hero mark")) == [">=", ">"]
  expect tab.count(css("dialog")) == 0
  tab.click("Next case")
  expect tab.texts(css("h1")) == ["The Lighthouse Party"] and purse(tab) == "20 coins"
}

test "a drawn case is solved by typing its typo, on each sheet" {
  (number, cell, text) = each(
    (10, "delivery", "IF(food > 150, 0, MAX(fuel, 8))"),
    (11, "glaze", "MIN(batches * 250, 600)"),
    (12, "icing", "IF(cakes >= 3, cakes * 400, 120)"),
  )
  tab = open_tab("/?case={number}")
  tab.click("Find the lost slip")
  accuse(tab, cell, text)
  expect tab.texts(css(".result")) == ["Solved, with 14 coins left. The typo was in {cell}."]
  expect tab.attribute(css(".result .stars"), "aria-label") == "2 of 3 stars"
}

test "a finished case unlocks every cell, for any order, and takes no more moves" {
  tab = open_tab("/?case=2")
  accuse(tab, "packing", "MAX(boxes, 5)")
  tab.type("cupcakes", "1")
  tab.type("cakes", "0")
  expect tab.texts(css(".readout b")) == ["20 g", "$2", "1 box", "100 g", "$0", "$5", "1 bag", "$7"]
  expect tab.texts(css(".readout.wrong b")) == ["$5", "$7"]
  expect tab.texts(css(".culprit .heading b")) == ["packing"]
  expect tab.texts(css(".culprit code")) == ["MAX(boxes, 5)"]
  expect tab.is_disabled("Run this order") and not tab.is_visible("Examine price")
}

test "giving up asks first, and playing again starts afresh" {
  tab = open_tab("/?case=2")
  run_order(tab, 1, 0)
  tab.click("Give up")
  tab.click("Keep looking")
  expect tab.count(css(".result")) == 0
  give_up(tab)
  expect tab.texts(css(".result")) == ["You gave up. The typo was in packing."]
  tab.click("Play again")
  expect purse(tab) == "20 coins" and tab.texts(css(".readout b")) == ["?", "?"]
}

test "playing again doesn't leave the answer typed in" {
  tab = open_tab("/?case=2")
  accuse(tab, "packing", "MAX(boxes, 5)")
  tab.click("Play again")
  tab.click("Examine packing")
  expect tab.value("What does it really say?") == "MAX(boxes, 3)"
}

test "a fine that can't be paid loses the case, after a warning" {
  tab = open_tab("/?case=2")
  for cupcakes in 0..14 { run_order(tab, cupcakes, 8) }
  tab.click("Examine packing")
  tab.type("What does it really say?", "MAX(boxes, 4)")
  expect tab.has_text(css("#advice"), "you can't pay the fine and the case is lost")
  tab.click("Accuse packing")
  expect tab.has_text(css(".result"), "That was wrong, and you couldn't pay the fine.")
  expect purse(tab) == "0 coins"

  // These have under five boxes: 25 orders with no cake, then 19, 13, 7 and 1.
  expect tab.texts(css(".hindsight"))
    == ["65 of 333 orders show this typo. The lost slip was for 0 cupcakes, 0 cakes."]
}

test "a case that's solved in another tab closes the dialog in this one" {
  (first, second) = (open_tab("/?case=2"), open_tab("/?case=2"))
  first.click("Examine price")
  accuse(second, "packing", "MAX(boxes, 5)")
  expect first.count(css("dialog")) == 0 and first.count(css(".result")) == 1
  first.click("Play again")
  expect first.count(css("dialog")) == 0
}

test "playing again in a tab that's out of date keeps the game that another tab has begun" {
  tab = open_tab("/?case=2")
  accuse(tab, "packing", "MAX(boxes, 5)")
  store_unheard(tab, save_of([saved_case(2, moves: [:try_order([1, 0])], stars: 3)]))
  tab.click("Play again")
  expect purse(tab) == "19 coins" and tab.texts(css(".reading")) == ["1 bag", "$7, not $5"]
}

test "the question about giving up goes for good when another tab ends the game" {
  (first, second) = (open_tab("/?case=2"), open_tab("/?case=2"))
  first.click("Give up")
  expect first.is_visible("Show me")
  accuse(second, "packing", "MAX(boxes, 5)")
  first.click("Play again")
  expect not first.is_visible("Show me")
}

test "whatever was open when a game ended, the next one starts like any practice game" {
  set_time_limit(120s)
  (first, second) = (open_tab("/?case=2"), open_tab("/?case=2"))
  first.click(each("Give up", "Examine price", "Examine bill"))
  expect first.count(css("dialog")) == 1
  match each(Outcome.solved, Outcome.gave_up, Outcome.out_of_coins) {
    :solved => accuse(second, "packing", "MAX(boxes, 5)")
    :gave_up => give_up(second)
    else => {
      for cupcakes in 0..14 { run_order(second, cupcakes, 8) }
      accuse(second, "packing", "MAX(boxes, 4)")
    }
  }

  expect first.count(css("dialog")) == 0
  each(first, second).click("Play again")
  other = open_tab("/?case=2", browser: "other")
  give_up(other)
  other.click("Play again")
  other.reload()
  expect first.screen() == other.screen()
}

test "an ending counts the orders that show the typo, and puts the slip's on the sheet for free" {
  (tab, other) = (open_tab("/?case=3"), open_tab("/?case=3"))
  expect tab.count(css(".hindsight")) == 0
  give_up(tab)
  expect tab.texts(css(".hindsight"))
    == ["3 of 333 orders show this typo. The lost slip was for 0 cupcakes, 4 cakes."]
  tab.click("0 cupcakes, 4 cakes")
  expect (tab.value("cupcakes"), tab.value("cakes")) == ("0", "4")
  expect tab.texts(css(".readout b")).last() == "$64" and tab.texts(css(".should")).last() == "$58"
  expect purse(tab) == "20 coins" and tab.count(css(".notebook table")) == 0

  each(tab, other).click("Play again")
  expect tab.count(css(".hindsight")) == 0
  expect (tab.value("cupcakes"), tab.value("cakes")) == ("9", "2")
}

test "a solved case looks back too" {
  tab = open_tab("/?case=8")
  accuse(tab, "minutes", "batches * 25 + loads * 48")
  expect tab.texts(css(".hindsight")).join("").starts_with("2,304 of 11,544 orders show this typo.")
}

test "the last story leads on to the surprises, and the last case back to the first" {
  tab = open_tab("/?case=9")
  give_up(tab)
  tab.click("Next case")
  expect tab.texts(css(".eyebrow")) == ["Case 10 · Party van"]
  expect tab.texts(css("h1")) == ["Another Complaint"] and purse(tab) == "20 coins"
  tab.visit("/?case=99999")
  give_up(tab)
  tab.click("Next case")
  expect tab.texts(css(".eyebrow")) == ["Case 1 · Shop counter"]
}

test "an ending takes the focus, and an order that the player typed stays for the next game" {
  tab = open_tab("/?case=2")
  give_up(tab)
  expect tab.is_focused(css("h1"))
  type_order(tab, 5, 1)
  tab.click("Play again")
  expect (tab.value("cupcakes"), tab.value("cakes")) == ("5", "1")
}
