// Steps that the page tests share.
import test_tabs { BrowserTab, css }

// Types an order into the shop's sheet, and runs it.
pub fn run_order(tab: BrowserTab, cupcakes: Int, cakes: Int) {
  tab.type("cupcakes", "{cupcakes}")
  tab.type("cakes", "{cakes}")
  tab.click("Run this order")
}

pub fn purse(tab: BrowserTab) -> Text { tab.texts(css(".purse .coins")).join("") }

pub fn status(tab: BrowserTab) -> Text { tab.texts(css(".run-bar p")).join("") }

pub fn accuse(tab: BrowserTab, cell: Str, text: Str) {
  tab.click("Examine {cell}")
  tab.type("What does it really say?", text)
  tab.click("Accuse {cell}")
}
