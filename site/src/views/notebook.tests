import test_tabs { css, open_tab }
import ../helpers { purse, run_order }

with test_tabs

test "the notebook lists the trials, newest first, with what was wrong in each" {
  tab = open_tab("/?case=1")
  expect tab.count(css(".notebook table")) == 0
  run_order(tab, 1, 0)
  run_order(tab, 13, 3)
  expect tab.texts(css(".notebook td button")) == ["13 cupcakes, 3 cakes", "1 cupcake, 0 cakes"]
  expect tab.texts(css(".reading")) == ["51 bags, not 8 bags", "$70", "1 bag", "$5"]
  tab.click("1 cupcake, 0 cakes")
  expect tab.value("cupcakes") == "1" and tab.texts(css(".readout b")) == ["1 bag", "$5"]
}

test "the lost slip has the order in the complaint" {
  tab = open_tab("/?case=3")
  expect tab.has_text(css(".complaint"), "One order's bill came to $64 instead of $58,")
  tab.click("Find the lost slip")
  expect (tab.value("cupcakes"), tab.value("cakes")) == ("0", "4")
  expect tab.texts(css(".reading")) == ["9 bags", "$64, not $58"]
  expect purse(tab) == "14 coins" and tab.is_disabled("Find the lost slip")
  expect tab.is_visible("An order in your notebook already gives the complaint's figures.")
}
