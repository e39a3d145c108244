// The steps and questions that the page tests share.
import json
import test_tabs { BrowserTab, css, open_blank_tab, wait }
import ./rules/game { Move }

pub const storage_key = "dessert-sheet-typo"

// Types an order into the shop's sheet.
pub fn type_order(tab: BrowserTab, cupcakes: Int, cakes: Int) {
  tab.type("cupcakes", "{cupcakes}")
  tab.type("cakes", "{cakes}")
}

pub fn run_order(tab: BrowserTab, cupcakes: Int, cakes: Int) {
  type_order(tab, cupcakes, cakes)
  tab.click("Run this order")
}

pub fn peek(tab: BrowserTab, cell: Str) {
  tab.click("Examine {cell}")
  tab.click("Peek")
  tab.click("Close")
}

// Presses her button, and gives her the time that she's allowed.
pub fn ask_apprentice(tab: BrowserTab) {
  tab.click("Ask the apprentice")
  wait(3s)
}

pub fn type_guess(tab: BrowserTab, cell: Str, text: Str) {
  tab.click("Examine {cell}")
  tab.type("What does it really say?", text)
}

pub fn accuse(tab: BrowserTab, cell: Str, text: Str) {
  type_guess(tab, cell, text)
  tab.click("Accuse {cell}")
}

pub fn give_up(tab: BrowserTab) { make_press(tab, :give_up) }

// Everything that a player can press to change the save, on the shop's sheet. Only case 2 is solved
// by `solve`.
pub table Press | button: Str                    | price: Int {
  run           | "Run this order"               | 1
  peek          | "Peek"                         | 2
  ask           | "Ask the apprentice"           | 3
  slip          | "Find the lost slip"           | 6
  miss          | "Accuse packing"               | 7
  solve         | "Accuse packing"               | 0
  give_up       | "Show me"                      | 0
  marks         | "Mark where a typo still fits" | 0
  play_again    | "Play again"                   | 0
}

pub const purchases = Press.all.filter(press => press.price > 0)

// Does all that comes before this press's button.
pub fn lead_up_to(tab: BrowserTab, press: Press) {
  match press {
    :run => type_order(tab, 1, 0)
    :peek => tab.click("Examine price")
    :miss => type_guess(tab, "packing", "MAX(boxes, 4)")
    :solve => type_guess(tab, "packing", "MAX(boxes, 5)")
    :give_up => tab.click("Give up")
    :ask | :slip | :marks | :play_again => {}
  }
}

// A cell's dialog is left open.
pub fn make_press(tab: BrowserTab, press: Press) {
  lead_up_to(tab, press)
  if press == :ask { ask_apprentice(tab) } else { tab.click(press.button) }
}

pub fn typos_left(tab: BrowserTab) -> Int? { tab.texts(css(".tally b")).join("").to_int() }

pub fn purse(tab: BrowserTab) -> Text { tab.texts(css(".purse .coins")).join("") }

pub fn status(tab: BrowserTab) -> Text { tab.texts(css(".run-bar p")).join("") }

pub fn is_called_practice(tab: BrowserTab) -> Bool { tab.has_text(css(".eyebrow"), "Practice") }

// The notebook's orders, newest first.
pub fn orders(tab: BrowserTab) -> List<Text> { tab.texts(css(".notebook td:has(button)")) }

// Opens the list of cases, and gives it the time that it's allowed.
pub fn open_list(tab: BrowserTab) {
  tab.click("Cases")
  wait(2s)
}

// The stars that the list of cases gives this one. The list is left open or closed, as it was.
pub fn listed_stars(tab: BrowserTab, number: Int) -> Int {
  was_closed = tab.count(css("dialog.shelf")) == 0
  if was_closed { tab.click("Cases") }
  entry = "dialog a[href$='case={number}']"
  expect tab.count(css(entry)) == 1
  stars = tab.count(css("{entry} .earned"))
  if was_closed { tab.click("Close") }
  stars
}

// One case of a save. It has no stage, so it's also what an old save holds.
pub fn saved_case(number: Int, moves: List<Move> = [], stars: Int = 0) -> Text {
  json.fill(`[?, {"moves": ?, "stars": ?}]`, number, moves, stars)
}

// The cases are text, so that a damaged one can be put among them.
pub fn save_of(cases: [Text], shows_marks: Bool = true) -> Text {
  "\{\"attempts\":[{cases.join(",")}],\"shows_marks\":{shows_marks}}"
}

pub fn open_with_save(address: Str, save: Str) -> BrowserTab {
  tab = open_blank_tab()
  tab.store(:local, storage_key, save)
  tab.visit(address)
  tab
}

// Saves as another tab would. A tab that's frozen doesn't hear of that, and so is out of date.
pub fn store_unheard(tab: BrowserTab, save: Str) {
  tab.store(:local, storage_key, save, is_heard: false)
}
