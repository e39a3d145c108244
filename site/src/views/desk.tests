import test_tabs { css, open_tab }
import ../helpers { purse, run_order, status }

with test_tabs

test "a trial costs a coin, and shows the locked copy's totals and nothing else" {
  tab = open_tab("/?case=1")
  expect tab.texts(css(".readout b")) == ["?", "?"]
  run_order(tab, 13, 3)

  // The icing takes 12,000 g and the batter 710 g, which makes 50.84 bags.
  expect tab.texts(css(".readout b")) == ["51 bags", "$70"]
  expect tab.texts(css(".readout.wrong b")) == ["51 bags"]
  expect purse(tab) == "19 coins"
  tab.type("cakes", "4")
  expect tab.texts(css(".readout b")) == ["?", "?"]
}

test "the cells that can't explain a result are cleared, and the rest keep their marks" {
  tab = open_tab("/?case=2")
  expect tab.count(css(".cleared")) == 0
  run_order(tab, 1, 0)

  // The bill is $2 too high, so either a cupcake costs $4 or packing costs at least $5.
  expect tab.texts(css(".cell:not(.cleared) .heading b")) == ["price", "packing"]
  expect tab.texts(css(".cell:not(.cleared) .tag")) == ["1 typo fits", "1 typo fits"]
  expect tab.texts(css(".cell mark")) == ["2", "3"]
  expect status(tab) == "Trial 1 got bill wrong! It ruled out 314 typos, and cleared 6 cells."
  run_order(tab, 0, 5)
  expect status(tab) == "Trial 2 came out right. It ruled out 0 typos."

  // Two cupcakes would cost $11 if the price were wrong, and they cost $9.
  run_order(tab, 2, 0)
  expect status(tab) == "Trial 3 got bill wrong! It ruled out 1 typo, and cleared price."
}

test "the player is told how many suspects are left" {
  tab = open_tab("/?case=1")
  expect tab.texts(css(".sheet-bar b")) == ["8 cells are suspects."]
  run_order(tab, 13, 3)
  expect tab.texts(css(".sheet-bar b")) == ["Only icing is still a suspect."]
}

test "the marks can be turned off, on the sheet and in a cell's dialog" {
  tab = open_tab("/?case=2")
  run_order(tab, 1, 0)
  tab.click("Examine packing")
  expect tab.texts(css("code mark")) == ["2", "3", "3"]
  tab.click("Close")
  tab.click("Mark where a typo still fits")
  tab.reload()
  tab.click("Examine packing")
  expect tab.count(css("code mark")) == 0 and purse(tab) == "19 coins"
}

test "the same order isn't charged twice" {
  tab = open_tab("/")
  run_order(tab, 1, 0)
  expect tab.is_disabled("Run this order")
  tab.press_in("cakes", "enter")
  expect purse(tab) == "19 coins"
}

test "an order that's blank, fractional or too large can't be run" {
  tab = open_tab("/")
  tab.type("cakes", each("", "2.5", "9", "-1"))
  expect tab.is_disabled("Run this order")
  expect status(tab) == "For cakes, enter a whole number from 0 to 8."
  expect tab.texts(css(".should")).all(text => text == "–")
  tab.type("cakes", "8")
  tab.press("enter")
  expect purse(tab) == "19 coins"
}

test "a game outlasts a reload, and each case has its own" {
  tab = open_tab("/?case=1")
  run_order(tab, 13, 3)
  tab.visit("/?case=2")
  expect purse(tab) == "20 coins"
  tab.visit("/?case=1")
  tab.reload()
  expect purse(tab) == "19 coins" and tab.texts(css(".readout b")) == ["51 bags", "$70"]
}

test "two tabs play one game, from one purse" {
  (first, second) = (open_tab("/"), open_tab("/"))
  run_order(first, 1, 0)
  run_order(second, 2, 0)
  run_order(first, 3, 0)
  expect purse(first) == "17 coins" and purse(second) == "17 coins"
}
