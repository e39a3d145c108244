import test_tabs { BrowserTab, css, open_tab }
import ../helpers { accuse, give_up, peek, purse, run_order, type_order, typos_left }

with test_tabs

const no_use = "This order can't rule out any typo."

fn forecast(tab: BrowserTab) -> Text { tab.texts(css(".run-bar .forecast")).join("") }

fn forecast_for(tab: BrowserTab, cupcakes: Int, cakes: Int) -> Text {
  type_order(tab, cupcakes, cakes)
  forecast(tab)
}

test "the forecast gives a legal order's worst case for free, unless the marks are off" {
  tab = open_tab("/?case=3")
  expect forecast_for(tab, 9, 2) == "At worst, 157 of 316 typos would be left."
  expect forecast_for(tab, 32, 7) == "At worst, 94 of 316 typos would be left."
  expect forecast_for(tab, 37, 0) == ""
  expect forecast_for(tab, 0, 0) == "At worst, 267 of 316 typos would be left."
  tab.click("Mark where a typo still fits")
  expect forecast(tab) == "" and purse(tab) == "20 coins"
}

test "the forecast keeps up with a slider that's still held" {
  tab = open_tab("/?case=3")
  type_order(tab, 36, 0)
  slider = tab.bounding_box("Slide cupcakes")
  tab.point_at("Slide cupcakes", slider.width - 4.0, slider.height / 2.0)
  tab.pointer_down()
  tab.point_at("Slide cupcakes", 0.0, slider.height / 2.0)
  expect forecast(tab) == "At worst, 267 of 316 typos would be left."
}

test "an order that can't rule out any typo says so, and can still be run" {
  tab = open_tab("/?case=2")
  run_order(tab, 1, 0)
  expect typos_left(tab) == 2 and forecast(tab) == ""
  expect forecast_for(tab, 2, 0) == "At worst, 1 of 2 typos would be left."
  expect forecast_for(tab, 0, 8) == no_use
  tab.click("Run this order")
  expect purse(tab) == "18 coins" and typos_left(tab) == 2
}

test "the forecast counts the peeked cell" {
  tab = open_tab("/?case=2")
  peek(tab, "batter")
  expect forecast_for(tab, 9, 2) == "At worst, 131 of 316 typos would be left."
}

test "the forecast leaves out a cell that the baker has called innocent" {
  tab = open_tab("/?case=2")
  accuse(tab, "bill", "price - discount + MAX(packing, 5)")
  tab.click("Close")
  expect forecast_for(tab, 9, 2) == "At worst, 156 of 308 typos would be left."
}

test "the forecast outlasts the purse, but not the game" {
  tab = open_tab("/?case=1")
  for cupcakes in 0..20 { run_order(tab, cupcakes, 8) }
  expect purse(tab) == "0 coins" and forecast_for(tab, 0, 0) == no_use
  give_up(tab)
  expect forecast(tab) == ""
}
