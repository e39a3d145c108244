import test_tabs { BrowserTab, css, open_tab }
import ../helpers { accuse, give_up, peek, purse, run_order, status, type_order, typos_left }

with test_tabs

const no_use = "This order can't rule out any typo."

fn forecast(tab: BrowserTab) -> Text { tab.texts(css(".run-bar .forecast")).join("") }

fn forecast_for(tab: BrowserTab, cupcakes: Int, cakes: Int) -> Text {
  type_order(tab, cupcakes, cakes)
  forecast(tab)
}

test "the forecast gives a legal order's worst case for free, unless the marks are off" {
  tab = open_tab("/?case=3")
  expect forecast_for(tab, 9, 2) == "At worst, 157 of 316 typos would be left."
  expect forecast_for(tab, 32, 7) == "At worst, 94 of 316 typos would be left."
  expect forecast_for(tab, 37, 0) == ""
  expect forecast_for(tab, 0, 0) == "At worst, 267 of 316 typos would be left."
  tab.click("Mark where a typo still fits")
  expect forecast(tab) == "" and purse(tab) == "20 coins"
}

test "the forecast keeps up with a slider that's still held" {
  tab = open_tab("/?case=3")
  type_order(tab, 36, 0)
  slider = tab.bounding_box("Slide cupcakes")
  tab.point_at("Slide cupcakes", slider.width - 4.0, slider.height / 2.0)
  tab.pointer_down()
  tab.point_at("Slide cupcakes", 0.0, slider.height / 2.0)
  expect forecast(tab) == "At worst, 267 of 316 typos would be left."
}

test "an order that can't rule out any typo says so, and can still be run" {
  tab = open_tab("/?case=2")
  run_order(tab, 1, 0)
  expect typos_left(tab) == 2 and forecast(tab) == ""
  expect forecast_for(tab, 2, 0) == "At worst, 1 of 2 typos would be left."
  expect forecast_for(tab, 0, 8) == no_use
  tab.click("Run this order")
  expect purse(tab) == "18 coins" and typos_left(tab) == 2
}

test "the forecast counts the peeked cell" {
  tab = open_tab("/?case=2")
  peek(tab, "batter")
  expect forecast_for(tab, 9, 2) == "At worst, 131 of 316 typos would be left."
}

test "the forecast leaves out a cell that the baker has called innocent" {
  tab = open_tab("/?case=2")
  accuse(tab, "bill", "price - discount + MAX(packing, 5)")
  tab.click("Close")
  expect forecast_for(tab, 9, 2) == "At worst, 156 of 308 typos would be left."
}

test "the forecast outlasts the purse, but not the game" {
  tab = open_tab("/?case=1")
  for cupcakes in 0..20 { run_order(tab, cupcakes, 8) }
  expect purse(tab) == "0 coins" and forecast_for(tab, 0, 0) == no_use
  give_up(tab)
  expect forecast(tab) == ""
}

test "the bar follows a game on the party's sheet, from its first forecast to its ending" {
  tab = open_tab("/?case=4")
  expect ["guests", "tiers", "miles"].map(name => tab.value(name)) == ["15", "1", "5"]
  expect forecast(tab) == "At worst, 257 of 456 typos would be left."
  tab.click("Run this order")
  expect status(tab) == "Trial 1 came out right. It ruled out 199 typos, and cleared food."
  tab.type("miles", "20")
  expect status(tab) == "You haven't run this order yet."
  expect forecast(tab) == "At worst, 229 of 257 typos would be left."
  tab.click("Run this order")
  expect tab.texts(css(".reading"))[1] == "$136, not $126"
  accuse(tab, "fuel", "MIN(detour * 3, 40)")
  expect tab.texts(css(".result")) == ["Solved, with 18 coins left. The typo was in fuel."]
  expect tab.texts(css(".hindsight"))
    == ["1,020 of 5,040 orders show this typo. The lost slip was for 1 guest, 1 tier, 19 miles."]
}

test "the hotel's sheet opens with a small order, and the bar says what came of it" {
  tab = open_tab("/?case=7")
  expect ["eclairs", "pies", "notice", "years"].map(name => tab.value(name)) == ["9", "3", "1", "0"]
  tab.click("Run this order")
  expect tab.texts(css(".readout b")) == ["4 bags", "$108"]
  expect status(tab)
    == "Trial 1 came out right. It ruled out 253 typos, and cleared price and bill."
}

test "the bar names the first amount that's out of range" {
  tab = open_tab("/?case=4")
  tab.type("guests", "0")
  tab.type("tiers", "5")
  expect status(tab) == "For guests, enter a whole number from 1 to 60."
  tab.type("guests", "15")
  expect status(tab) == "For tiers, enter a whole number from 1 to 4."
}
