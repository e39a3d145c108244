import test_tabs { BrowserTab, css, open_tab }
import ../helpers { accuse, peek, purse, run_order, status }

with test_tabs

const field = "What does it really say?"

// In case 2, this gives the locked copy's totals from the wrong cell.
const from_bill = "price - discount + MAX(packing, 5)"

fn advice_on(tab: BrowserTab) -> Text { tab.texts(css("#advice")).join("") }

test "a guess is checked against each trial as it's typed, for free" {
  tab = open_tab("/?case=2")
  run_order(tab, 1, 0)
  run_order(tab, 0, 7)
  tab.click("Examine packing")
  expect tab.value(field) == "MAX(boxes, 3)" and tab.is_disabled("Accuse packing")
  expect tab.texts(css(".standing"))
    == ["1 of its 13 possible typos could explain your results so far."]
  expect tab.texts(css(".reads")) == ["boxes 7", "boxes 1"]

  tab.type(field, "MAX(boxes, 4)")
  expect tab.texts(css(".gives")) == ["$7", "$4"]
  expect tab.texts(css(".yours")) == ["✓ 16 bags, $102", "✗ 1 bag, $6"]
  expect tab.texts(css(".locked")) == ["16 bags, $102", "1 bag, $7"]
  expect tab.is_disabled("Accuse packing")

  tab.type(field, "MAX(boxes, 5")
  expect advice_on(tab) == "The formula stops where it needs “)”."
  tab.press("enter")
  tab.type(field, "MAX(boxes, 5)")
  expect advice_on(tab) == "That fits every result so far. If you're wrong, the fine is 7 coins."
  expect purse(tab) == "18 coins"
}

test "a wrong accusation is fined once, and the order that disproves it is shown" {
  tab = open_tab("/?case=2")
  accuse(tab, "packing", "MAX(boxes, 4)")
  tab.press_in(field, "enter")
  expect advice_on(tab)
    == "Wrong, and it cost you 7 coins. The baker ran 0 cupcakes, 0 cakes, and got other totals than yours."
  tab.click("Close")
  expect purse(tab) == "13 coins" and tab.value("cupcakes") == "0"
  expect tab.texts(css(".reading")) == ["1 bag", "$5, not $3"]
}

test "a wrong accusation that clears its own cell is still explained" {
  tab = open_tab("/?case=2")
  accuse(tab, "batter", "cupcakes * 21 + cakes * 150")
  expect tab.has_text(css(".standing"), "Cleared.")
  expect advice_on(tab).starts_with("Wrong, and it cost you 7 coins.")
  expect tab.is_disabled("Accuse batter")
}

test "the right totals from the wrong cell are fined, and run no order" {
  tab = open_tab("/?case=2")
  accuse(tab, "bill", from_bill)
  expect advice_on(tab)
    == "Wrong, and it cost you 7 coins. That gives the same totals as the locked copy, but the typo is in another cell."
  tab.click("Close")
  expect purse(tab) == "13 coins" and tab.count(css(".reading")) == 0
}

test "a cell that the baker has called innocent can't cost a second fine" {
  tab = open_tab("/?case=2")
  accuse(tab, "bill", from_bill)
  tab.type(field, each("(price - discount) + MAX(packing, 5)", "price + discount + packing"))
  tab.press("enter")
  expect purse(tab) == "13 coins" and tab.is_disabled("Accuse bill")
  expect advice_on(tab) == "The baker has already told you that the typo is in another cell."
}

test "a guess that goes below zero shows an error, and so does the total that reads it" {
  tab = open_tab("/?case=2")
  run_order(tab, 1, 0)
  tab.click("Examine packing")
  tab.type(field, "boxes - 2")
  expect tab.texts(css(".gives")) == ["#NUM!"] and tab.texts(css(".yours")) == ["✗ 1 bag, #NUM!"]
  expect tab.is_disabled("Accuse packing")
}

test "a half-typed guess is still there when its cell is opened again" {
  tab = open_tab("/?case=2")
  tab.click("Examine packing")
  tab.type(field, "MAX(bo")
  tab.press("escape")
  tab.click("Examine price")
  expect tab.value(field) == "cupcakes * 2 + cakes * 15"
  tab.click("Close")
  tab.click("Examine packing")
  expect tab.value(field) == "MAX(bo"
}

test "a cleared cell can't be accused, and a total can't be peeked at" {
  tab = open_tab("/?case=2")
  run_order(tab, 1, 0)
  tab.click("Examine bill")
  expect tab.texts(css(".standing"))
    == ["Cleared. None of its 8 possible typos explains your results."]
  expect not tab.is_visible(field) and not tab.is_visible("Peek")
}

test "the one peek shows a middle cell for every trial, and counts as a result" {
  tab = open_tab("/?case=2")
  run_order(tab, 1, 0)
  peek(tab, "price")
  expect purse(tab) == "17 coins"
  expect tab.texts(css(".cell:not(.cleared) .heading b")) == ["packing"]
  run_order(tab, 0, 7)
  expect tab.texts(css(".readout b")) == ["$105", "16 bags", "$102"]
  expect tab.texts(css(".reading")) == ["$105", "16 bags", "$102", "$2", "1 bag", "$7, not $5"]
  tab.click("Examine packing")
  expect tab.is_visible(field) and not tab.is_visible("Peek")
}

test "a cell's dialog gives its address, warns of a guess, and says where the peek went" {
  tab = open_tab("/?case=2")
  tab.click("Examine packing")
  expect tab.texts(css("dialog h2 small")) == ["C3"]
  tab.type(field, "MAX(boxes, 4)")
  expect advice_on(tab)
    == "You have no results yet, so this is a guess. If you're wrong, the fine is 7 coins."
  tab.click("Close")
  peek(tab, "price")
  tab.click("Examine packing")
  expect tab.texts(css(".peek p"))
    == ["You've spent your peek on price. Its values are on the sheet and in the notebook."]
}

test "with an empty purse there are no more trials or peeks, but the case can be solved" {
  tab = open_tab("/?case=2")
  for cupcakes in 0..20 { run_order(tab, cupcakes, 8) }
  tab.type("cakes", "0")
  expect tab.is_disabled("Run this order") and tab.is_disabled("Find the lost slip")
  expect status(tab) == "Your purse is empty, but you can still accuse a cell."
  tab.click("Examine packing")
  expect tab.has_text(css(".peek"), "more than you have left") and not tab.is_visible("Peek")
  tab.type(field, "MAX(boxes, 5)")
  tab.press("enter")
  expect tab.attribute(css(".result .stars"), "aria-label") == "1 of 3 stars"
}

test "a cell that the baker has called innocent is cleared, and leaves every count" {
  tab = open_tab("/?case=2")
  accuse(tab, "bill", from_bill)
  expect tab.texts(css(".sheet-bar b")) == ["7 cells are suspects."]
  expect tab.texts(css(".standing"))
    == ["The baker cleared this cell, so none of its 8 possible typos is left."]
  expect tab.count(css("dialog code mark")) == 0
  tab.click("Close")
  tab.reload()
  expect purse(tab) == "13 coins" and tab.texts(css(".cleared .heading b")) == ["bill"]
  expect tab.texts(css(".cleared .tag")) == ["Cleared"] and tab.count(css(".cleared mark")) == 0
  expect tab.texts(css(".tally")) == ["308 of 316 possible typos left"]

  run_order(tab, 1, 0)
  expect status(tab) == "Trial 1 got bill wrong! It ruled out 306 typos, and cleared 5 cells."
  expect tab.texts(css(".cell:not(.cleared) .heading b")) == ["price", "packing"]
}

test "a trial's line stays as it was when the baker clears a cell afterwards" {
  tab = open_tab("/?case=2")

  // With no discount, the bill could still be adding it on.
  run_order(tab, 25, 0)
  line = status(tab)
  expect not tab.texts(css(".cleared .heading b")).has("bill")
  accuse(tab, "bill", from_bill)
  tab.click("Close")
  expect tab.texts(css(".cleared .heading b")).has("bill") and purse(tab) == "12 coins"
  expect status(tab) == line
}

test "an accusation that an order disproves clears only what that order clears" {
  (accuser, tester) = (open_tab("/?case=2"), open_tab("/?case=2", browser: "other"))
  accuse(accuser, "packing", "MAX(boxes, 4)")
  accuser.click("Close")
  run_order(tester, 0, 0)
  expect purse(accuser) == "13 coins" and status(accuser) == status(tester)
  expect accuser.texts(css(".tag")) == tester.texts(css(".tag"))
}
