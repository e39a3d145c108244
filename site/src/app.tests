import test_tabs { css, open_tab }

with test_tabs

test "the sheet shows what each cell should come to, for the order that's typed" {
  tab = open_tab("/")
  tab.type("cupcakes", "13")
  tab.type("Slide cakes", "3")
  expect tab.value("cakes") == "3"
  expect tab.texts(css("output"))
    == ["710 g", "$71", "6 boxes", "1,200 g", "$7", "$6", "8 bags", "$70"]
}

test "a link to a case that doesn't exist says so" {
  tab = open_tab(each("/?case=0", "/?case=100000", "/?case=pie"))
  expect tab.is_visible("There's no such case")
  tab.click("Go to the first one")
  expect tab.is_visible("cupcakes")
}
