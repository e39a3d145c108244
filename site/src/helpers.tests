// Steps that the page tests share.
import test_tabs { BrowserTab, css, open_blank_tab, wait }

pub const storage_key = "dessert-sheet-typo"

// Types an order into the shop's sheet.
pub fn type_order(tab: BrowserTab, cupcakes: Int, cakes: Int) {
  tab.type("cupcakes", "{cupcakes}")
  tab.type("cakes", "{cakes}")
}

pub fn run_order(tab: BrowserTab, cupcakes: Int, cakes: Int) {
  type_order(tab, cupcakes, cakes)
  tab.click("Run this order")
}

pub fn peek(tab: BrowserTab, cell: Str) {
  tab.click("Examine {cell}")
  tab.click("Peek")
  tab.click("Close")
}

// Presses her button, and gives her the time that she's allowed.
pub fn ask_apprentice(tab: BrowserTab) {
  tab.click("Ask the apprentice")
  wait(3s)
}

pub fn typos_left(tab: BrowserTab) -> Int? { tab.texts(css(".tally b")).join("").to_int() }

pub fn purse(tab: BrowserTab) -> Text { tab.texts(css(".purse .coins")).join("") }

pub fn status(tab: BrowserTab) -> Text { tab.texts(css(".run-bar p")).join("") }

pub fn accuse(tab: BrowserTab, cell: Str, text: Str) {
  tab.click("Examine {cell}")
  tab.type("What does it really say?", text)
  tab.click("Accuse {cell}")
}

pub fn give_up(tab: BrowserTab) {
  tab.click("Give up")
  tab.click("Show me")
}

pub fn open_with_save(address: Str, save: Str) -> BrowserTab {
  tab = open_blank_tab()
  tab.store(:local, storage_key, save)
  tab.visit(address)
  tab
}

// Opens the list of cases, and gives it the time that it's allowed.
pub fn open_list(tab: BrowserTab) {
  tab.click("Cases")
  wait(2s)
}

// The stars that the list of cases gives this one.
pub fn listed_stars(tab: BrowserTab, number: Int) -> Int {
  tab.click("Cases")
  expect tab.count(css("dialog a[href$='case={number}']")) == 1
  stars = tab.count(css("dialog a[href$='case={number}'] .earned"))
  tab.click("Close")
  stars
}
