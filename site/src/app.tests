import test_tabs { css, open_tab }

with test_tabs

test "the sheet shows what each cell should come to, for the order that's typed" {
  tab = open_tab("/")
  tab.type("cupcakes", "13")
  tab.type("Slide cakes", "3")
  expect tab.value("cakes") == "3"
  expect tab.texts(css(".should"))
    == ["710 g", "$71", "6 boxes", "1,200 g", "$7", "$6", "8 bags", "$70"]
}

test "the lamps show which switches the order turns on" {
  tab = open_tab("/")
  tab.type("cupcakes", "13")
  tab.type("cakes", "3")
  expect tab.texts(css(".lamp"))
    == ["rounding on", "if on", "if on", "rounding on", "minimum off", "rounding on"]
  tab.type("cupcakes", "12")
  tab.type("cakes", "0")
  expect tab.texts(css(".lamp"))
    == ["rounding off", "if off", "if off", "rounding off", "minimum on", "rounding on"]
}

test "a link to a case that doesn't exist says so" {
  tab = open_tab(each("/?case=0", "/?case=100000", "/?case=pie"))
  expect tab.is_visible("There's no such case")
  tab.click("Go to the first one")
  expect tab.is_visible("cupcakes")
}
