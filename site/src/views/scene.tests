import test_tabs { css, open_tab }
import ../helpers { accuse, run_order }

test "the dunes sink as the typos are ruled out" with test_tabs {
  tab = open_tab("/?case=2")
  dunes = css(".dunes")
  expect tab.texts(css(".tally")) == ["316 of 316 possible typos left"]
  expect (tab.attribute(dunes, "style") else "").contains("0px")
  run_order(tab, 1, 0)
  expect tab.texts(css(".tally")) == ["2 of 316 possible typos left"]
  expect (tab.attribute(dunes, "style") else "").contains(" 58px")
  accuse(tab, "packing", "MAX(boxes, 5)")
  expect tab.attribute(css(".scene svg"), "aria-label") == "The bakery, swept clean of sugar"
}
