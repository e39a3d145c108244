import test_tabs { css, open_tab }
import ./helpers { accuse, ask_apprentice, give_up, run_order, status }

with test_tabs

test "the short game in README.md goes as shown" {
  tab = open_tab("/?case=2")
  expect tab.has_text(css(".complaint"), "bill came to $5 instead of $3,")
  run_order(tab, 1, 0)
  expect tab.texts(css(".reading")) == ["1 bag", "$7, not $5"]
  expect status(tab) == "Trial 1 got bill wrong! It ruled out 314 typos, and cleared 6 cells."
  expect tab.texts(css(".cell:not(.cleared) .heading b")) == ["price", "packing"]
  run_order(tab, 2, 0)
  expect tab.texts(css(".reading"))[..2] == ["1 bag", "$9, not $7"]
  expect status(tab) == "Trial 2 got bill wrong! It ruled out 1 typo, and cleared price."
  expect tab.texts(css(".cell:not(.cleared) code")) == ["MAX(boxes, 3)"]
  accuse(tab, "packing", "MAX(boxes, 5)")
  expect tab.texts(css(".result")) == ["Solved, with 18 coins left. The typo was in packing."]
  expect tab.count(css(".result .earned")) == 3
}

test "the sheet shows what each cell should come to, for the order that's typed" {
  tab = open_tab("/")
  tab.type("cupcakes", "13")
  tab.type("Slide cakes", "3")
  expect tab.value("cakes") == "3"
  expect tab.texts(css(".should"))
    == ["710 g", "$71", "6 boxes", "1,200 g", "$7", "$6", "8 bags", "$70"]
}

test "the lamps show which switches the order turns on" {
  tab = open_tab("/")
  tab.type("cupcakes", "13")
  tab.type("cakes", "3")
  expect tab.texts(css(".lamp"))
    == ["rounding on", "if on", "if on", "rounding on", "minimum off", "rounding on"]
  tab.type("cupcakes", "12")
  tab.type("cakes", "0")
  expect tab.texts(css(".lamp"))
    == ["rounding off", "if off", "if off", "rounding off", "minimum on", "rounding on"]
}

test "a link to a case that doesn't exist says so" {
  tab = open_tab(each("/?case=0", "/?case=100000", "/?case=pie"))
  expect tab.is_visible("There's no such case")
  tab.click("Go to the first one")
  expect tab.is_visible("cupcakes")
}

test "the list of cases shows the stars of each, and opens one" {
  tab = open_tab("/")
  accuse(tab, "icing", "IF(cakes >= 3, cakes * 4000, 100)")
  expect tab.texts(css("h1")) == ["A Desert's Worth"]
  tab.click("Play again")
  run_order(tab, 1, 0)
  tab.click("Cases")
  expect tab.count(css("dialog a")) == 9
  expect tab.count(css("dialog .earned")) == 3 and tab.count(css("a[aria-current] .earned")) == 3
  tab.click(css("dialog a span", text: "7. Old Friends"))
  expect tab.texts(css(".eyebrow")) == ["Case 7 · Hotel account"] and tab.count(css("dialog")) == 0
  tab.back()
  expect tab.texts(css("h1")) == ["A Desert's Worth"]
}

test "a surprise is on the sheet that was asked for, and its link gives a friend the same case" {
  tab = open_tab("/")
  tab.click("Cases")
  tab.click("A surprise from the party van")
  expect tab.has_text(css(".eyebrow"), "Party van")
  friend = open_tab(tab.address(), browser: "friend")
  expect friend.texts(css(".complaint")) == tab.texts(css(".complaint"))
}

test "the help gives the prices and the roundings" {
  tab = open_tab("/")
  tab.click("How to play")
  expect tab.texts(css("dialog dd")) == ["1 coin", "2 coins", "3 coins", "6 coins", "7 coins"]
  expect tab.has_text(css("dialog"), "with a half going up")
  tab.press("escape")
  expect tab.count(css("dialog")) == 0
}

test "the help explains the forecast, the apprentice, when to stop and the endings" {
  tab = open_tab("/")
  tab.click("How to play")
  expect tab.texts(css("dialog p b"))
    == ["The forecast", "The apprentice", "No more trials are needed", "Every ending"]
}

test "the help lists the typos that the model in typos.tests follows" {
  tab = open_tab("/")
  tab.click("How to play")
  expect tab.texts(css("dialog ul li, dialog ul + p")) == [
    "A digit is wrong, dropped, doubled or swapped with the next, or there's an extra 0 at the end.",
    "A + became - or *, or one of those became +.",
    "A comparison became another.",
    "MIN and MAX were mixed up, or two roundings were.",
    "A name became that of the cell above or below it in its column.",
    "The sheet won't take a division by 0, or one like a + b / 2, so no typo makes those.",
  ]
}

test "the largest sheet fits a phone and a small laptop, with every cell unlocked" {
  tab = open_tab("/?case=8")
  tab.resize(each(360, 1024), 800)
  tab.type("eclairs", "36")
  tab.click("Run this order")
  give_up(tab)
  expect not tab.overflows_horizontally(css("html"))
  expect not tab.overflows_horizontally(css(".culprit .readout"))
}

test "the help, the forecast, the apprentice's trial and the slip's order fit a phone" {
  set_time_limit(120s)
  tab = open_tab("/?case=9")
  tab.resize(320, 640)
  tab.click("How to play")
  expect not tab.overflows_horizontally(css("dialog"))
    and tab.bounding_box(css("dialog")).width <= 320.0
  tab.click("Close")
  ask_apprentice(tab)
  tab.type("eclairs", "36")
  for part in ["html", ".forecast", ".apprentice", ".notebook td:has(small)"] {
    expect not tab.overflows_horizontally(css(part))
  }

  give_up(tab)
  expect not tab.overflows_horizontally(css("html"))
    and not tab.overflows_horizontally(css(".hindsight"))
}

test "clicking and typing at random breaks nothing" {
  set_time_limit(120s)
  open_tab(each("/?case=1", "/?case=5")).run_random_steps(80)
}
