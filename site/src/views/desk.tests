import test_tabs { BrowserTab, css, open_tab, wait }
import ../helpers {
  accuse, ask_apprentice, give_up, lead_up_to, open_list, peek, purchases, purse, run_order, status,
  type_guess,
}

with test_tabs

test "a trial costs a coin, and shows the locked copy's totals and nothing else" {
  tab = open_tab("/?case=1")
  expect tab.texts(css(".readout b")) == ["?", "?"]
  run_order(tab, 13, 3)

  // The icing takes 12,000 g and the batter 710 g, which makes 50.84 bags.
  expect tab.texts(css(".readout b")) == ["51 bags", "$70"]
  expect tab.texts(css(".readout.wrong b")) == ["51 bags"]
  expect purse(tab) == "19 coins"
  tab.type("cakes", "4")
  expect tab.texts(css(".readout b")) == ["?", "?"]
}

test "the cells that can't explain a result are cleared, and the rest keep their marks" {
  tab = open_tab("/?case=2")
  expect tab.count(css(".cleared")) == 0
  run_order(tab, 1, 0)

  // The bill is $2 too high, so either a cupcake costs $4 or packing costs at least $5.
  expect tab.texts(css(".cell:not(.cleared) .heading b")) == ["price", "packing"]
  expect tab.texts(css(".cell:not(.cleared) .tag")) == ["1 typo fits", "1 typo fits"]
  expect tab.texts(css(".cell mark")) == ["2", "3"]
  expect status(tab) == "Trial 1 got bill wrong! It ruled out 314 typos, and cleared 6 cells."
  run_order(tab, 0, 5)
  expect status(tab) == "Trial 2 came out right. It ruled out 0 typos."

  // Two cupcakes would cost $11 if the price were wrong, and they cost $9.
  run_order(tab, 2, 0)
  expect status(tab) == "Trial 3 got bill wrong! It ruled out 1 typo, and cleared price."
}

test "the player is told how many suspects are left" {
  tab = open_tab("/?case=1")
  expect tab.texts(css(".sheet-bar b")) == ["8 cells are suspects."]
  run_order(tab, 13, 3)
  expect tab.texts(css(".sheet-bar b")) == ["Only icing is still a suspect."]
}

test "the marks can be turned off, on the sheet and in a cell's dialog" {
  tab = open_tab("/?case=2")
  run_order(tab, 1, 0)
  tab.click("Examine packing")
  expect tab.texts(css("code mark")) == ["2", "3", "3"]
  tab.click("Close")
  tab.click("Mark where a typo still fits")
  tab.reload()
  tab.click("Examine packing")
  expect tab.count(css("code mark")) == 0 and purse(tab) == "19 coins"
}

const marks = "Mark where a typo still fits"

test "Enter turns the marks switch and runs nothing, but in an amount it runs the order" {
  tab = open_tab("/?case=4242")
  tab.press_in(marks, "enter")
  expect not tab.is_checked(marks) and purse(tab) == "20 coins"
  open_list(tab)
  expect tab.count(css("dialog a[href$='case=4242']")) == 0
  tab.click("Close")
  tab.press_in(marks, "enter")
  expect tab.is_checked(marks) and purse(tab) == "20 coins"
  tab.press_in("cakes", "enter")
  expect purse(tab) == "19 coins"
  open_list(tab)
  expect tab.count(css("dialog a[href$='case=4242']")) == 1
}

test "a key that's held on the marks switch turns it once" {
  key = each("enter", "space")
  tab = open_tab("/?case=3")
  tab.focus(marks)
  tab.key_down(key)
  tab.key_repeat(key)
  tab.key_up(key)
  expect not tab.is_checked(marks) and purse(tab) == "20 coins"
}

// Everything that Tab stops at, but for the amounts and the buttons that show a price.
const free_controls =
  "main :is(a, button, input, select):not([type=number], [tabindex='-1'], :has(.coins))"

test "no key spends a coin on a control that has no price" {
  set_time_limit(120s)
  key = each("enter", "shift+enter", "ctrl+enter", "space")
  tab = open_tab("/?case=3")
  run_order(tab, 1, 0)

  // This order hasn't been run, so sending the form would cost a coin.
  tab.type("cakes", "1")
  var tried = 0
  tab.focus("How to play")
  while not tab.is_focused("Give up") {
    tab.press("tab")
    if tab.count(css("{free_controls}:focus")) == 0 { continue }
    tried += 1
    tab.press(key)
    expect purse(tab) == "19 coins"
    if tab.count(css("dialog")) > 0 { tab.press("escape") }
  }

  expect tried == tab.texts(css(free_controls)).size
}

test "the same order isn't charged twice" {
  tab = open_tab("/")
  run_order(tab, 1, 0)
  expect tab.is_disabled("Run this order")
  tab.press_in("cakes", "enter")
  expect purse(tab) == "19 coins"
}

test "whatever is bought, presses within half a second of the first are charged once" {
  set_time_limit(120s)
  (purchase, is_by_key) = (each(purchases), each(false, true))
  (gap, repeats) = each((5ms, 3), (160ms, 3), (495ms, 1))
  tab = open_tab("/?case=3")
  lead_up_to(tab, purchase)
  for _ in 0..=repeats {
    if tab.is_visible(purchase.button) and tab.is_enabled(purchase.button) {
      if is_by_key { tab.press_in(purchase.button, "enter") } else { tab.click(purchase.button) }
    }

    wait(gap)
  }

  wait(3s)
  expect purse(tab) == "{20 - purchase.price} coins"
}

test "an order that's blank, fractional or too large can't be run" {
  tab = open_tab("/")
  tab.type("cakes", each("", "2.5", "9", "-1"))
  expect tab.is_disabled("Run this order")
  expect status(tab) == "For cakes, enter a whole number from 0 to 8."
  expect tab.texts(css(".should")).all(text => text == "–")
  tab.type("cakes", "8")
  tab.press("enter")
  expect purse(tab) == "19 coins"
}

// All that a tab shows but its case's number, with the marks and colors that screen() leaves out.
fn everything_on(tab: BrowserTab, number: Int) -> Text {
  var seen =
    tab.screen().replace("case={number}", "").replace("Case {number}", "").replace("{number}. ", "")
  for selector in [
    "mark", ".cleared", ".culprit", ".wrong", ".right", ".danger", ".success", ".on",
  ] {
    seen.add("\n{selector}: {tab.texts(css(selector)).join(" | ")}")
  }

  seen
}

fn sightings(number: Int, first_move: fn(BrowserTab)) -> List<Text> {
  tab = open_tab("/?case={number}", browser: "{number}")
  var seen: List<Text> = [everything_on(tab, number)]
  first_move(tab)
  seen.push(everything_on(tab, number))
  open_list(tab)
  seen.push(everything_on(tab, number))
  tab.click("Close")
  for cell in ["batter", "icing", "bill"] {
    tab.click("Examine {cell}")
    seen.push(everything_on(tab, number))
    tab.click("Close")
  }

  // This is what the batter really says in case 516.
  type_guess(tab, "batter", "cupcakes * 20 + cakes * 157")
  seen.push(everything_on(tab, number))
  tab.click("Close")
  peek(tab, "price")
  run_order(tab, 0, 3)
  seen.push(everything_on(tab, number))
  give_up(tab)
  seen + [everything_on(tab, number)]
}

fn expect_alike_until_the_end(one: [Text], other: [Text]) {
  for at in 0..one.size - 1 { expect one[at] == other[at] }
  expect one.last() != other.last()
}

test "two cases with the same figures look alike, though their faulty cells and slips differ" {
  // One cake is the order on the slip in case 516, and happens to give the same totals in 534.
  expect_alike_until_the_end(
    sightings(516, tab => run_order(tab, 0, 1)),
    sightings(534, tab => run_order(tab, 0, 1)),
  )
}

test "two typos in one cell look alike after the slip and a wrong accusation" {
  expect_alike_until_the_end(sightings(516, miss_and_buy_slip), sightings(576, miss_and_buy_slip))
}

test "the apprentice does the same in two cases that look alike" {
  expect_alike_until_the_end(sightings(516, ask_apprentice), sightings(576, ask_apprentice))
}

fn miss_and_buy_slip(tab: BrowserTab) {
  accuse(tab, "packing", "MAX(boxes, 4)")
  tab.click("Close")
  tab.click("Find the lost slip")
}

test "case 9's tale opens with the undercharge that its figures show" {
  tab = open_tab("/?case=9")
  expect tab.texts(css(".complaint")) == [
    "One order's bill came to $171 instead of $180, and its slip is lost. One formula has a typo. Find it.",
  ]
  expect tab.texts(css(".tale"))
    == ["One hotel has owned up to paying too little. Another is sure that it paid too much."]
}
