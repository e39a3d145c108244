import test_tabs { BrowserTab, css, open_tab }

with test_tabs

fn unlocked_at_the_slip(number: Int) -> BrowserTab {
  tab = open_tab("/?case={number}")
  tab.click("Find the lost slip")
  tab.click("Give up")
  tab.click("Show me")
  tab
}

test "once the typo is shown, its cell's lamps follow it" {
  // The slip's price is exactly $60.
  tab = unlocked_at_the_slip(3)
  expect tab.texts(css(".culprit code")) == ["IF(price > 60, ROUNDDOWN(price / 10), 0)"]
  expect tab.texts(css(".culprit .lamp")) == ["if off", "rounding off"]
}
