// What the page does with a save that it can't read in full.
import test_tabs { BrowserTab, css, open_tab }
import ../helpers {
  Press, give_up, is_called_practice, listed_stars, make_press, open_with_save, orders, purse,
  run_order, save_of, saved_case, storage_key, store_unheard,
}

with test_tabs

// Case 1 has three stars, case 2 has one trial, and the marks are off.
fn save_around(case_3: Text) -> Text {
  cases = [saved_case(1, stars: 3), saved_case(2, moves: [:try_order([1, 0])]), case_3]
  save_of(cases, shows_marks: false)
}

pub const damaged_in_case_3 = save_around(`[3,{"moves":[{"juggle":1}],"stars":2}]`)

const lost_play = "Some saved play was lost, since it couldn't be read."

fn notice(tab: BrowserTab) -> Text { tab.texts(css(".loss p")).join("") }

fn expect_only_case_3_is_new(tab: BrowserTab) {
  tab.visit("/?case=3")
  expect purse(tab) == "20 coins" and not is_called_practice(tab) and listed_stars(tab, 3) == 0
  tab.visit("/?case=2")
  expect listed_stars(tab, 1) == 3
  expect purse(tab) == "19 coins" and tab.texts(css(".reading")) == ["1 bag", "$7, not $5"]
  expect not tab.is_checked("Mark where a typo still fits")
}

test "only the damaged case starts afresh, and a notice names it until it's dismissed" {
  tab = open_with_save("/", damaged_in_case_3)
  expect_only_case_3_is_new(tab)
  expect notice(tab) == "{lost_play} Case 3 has started afresh."
  tab.click("Dismiss")
  expect notice(tab) == ""
  tab.reload()
  expect notice(tab) == ""
  expect_only_case_3_is_new(tab)
  expect tab.stored(:local, "{storage_key}.unread") == damaged_in_case_3
}

test "the notice names several cases in order, and the page opens at the first of them" {
  save =
    `{"attempts":[[1,{"moves":[],"stars":3}],[4242,null],[2,null],[30,null]],"shows_marks":true}`
  tab = open_with_save("/", save)
  expect tab.texts(css(".eyebrow")) == ["Case 2 · Shop counter"] and listed_stars(tab, 1) == 3
  expect notice(tab) == "{lost_play} Cases 2, 30 and 4242 have started afresh."
}

test "a save that's unreadable throughout starts every case afresh, and says so" {
  save = each(`{"attempts":[[1,`, "crumbs", "", "[]")
  tab = open_with_save("/", save)
  expect notice(tab) == lost_play
  expect tab.texts(css("h1")) == ["A Desert's Worth"] and purse(tab) == "20 coins"
  if each(false, true) {
    run_order(tab, 1, 0)
    expect purse(tab) == "19 coins"
  }

  tab.click("Dismiss")
  tab.reload()
  expect notice(tab) == "" and tab.stored(:local, "{storage_key}.unread") == save
}

test "with nothing saved, or a sound save, there's no notice" {
  expect notice(open_tab("/", browser: "new")) == ""
  tab = open_with_save("/", save_around(saved_case(3, moves: [:give_up], stars: 2)))
  run_order(tab, 2, 0)
  expect notice(tab) == "" and tab.stored_keys(:local) == [storage_key]
}

test "the notice outlasts play and a reload, and is dismissed for every tab" {
  first = open_with_save("/?case=3", damaged_in_case_3)
  run_order(first, 1, 0)
  first.reload()
  second = open_tab("/")
  expect notice(first) == "{lost_play} Case 3 has started afresh."
    and notice(second) == notice(first)
  second.click("Dismiss")
  expect notice(first) == "" and purse(first) == "19 coins"
  expect first.stored(:local, "{storage_key}.unread") == damaged_in_case_3
}

test "a tab that missed the damage keeps the other cases and the old text, whatever is pressed" {
  set_time_limit(120s)
  press = each(Press.all)
  tab = open_tab("/?case=2")
  if press == :play_again { give_up(tab) }
  store_unheard(tab, damaged_in_case_3)
  make_press(tab, press)
  tab.reload()
  expect listed_stars(tab, 1) == 3 and notice(tab) == "{lost_play} Case 3 has started afresh."
  expect tab.stored(:local, "{storage_key}.unread") == damaged_in_case_3
}

test "dismissing a notice doesn't dismiss newer damage that it didn't show" {
  tab = open_with_save("/", damaged_in_case_3)
  store_unheard(tab, damaged_in_case_3.replace("try_order", "fry_order"))
  tab.click("Dismiss")
  expect notice(tab) == "{lost_play} Cases 2 and 3 have started afresh."
}

// Runs a trial in case 1 and solves case 2, and then goes back to case 1 with the save damaged.
fn play_and_damage(sound: Str, damaged: Str) -> BrowserTab {
  tab = open_tab("/?case=1")
  run_order(tab, 9, 2)
  tab.visit("/?case=2")
  make_press(tab, :solve)
  text = tab.stored(:local, storage_key) else ""
  expect text.contains(sound)
  tab.store(:local, storage_key, text.replace(sound, damaged))
  tab.visit("/?case=1")
  expect purse(tab) == "19 coins" and listed_stars(tab, 2) == 0
  expect orders(tab) == ["9 cupcakes, 2 cakes"]
  tab
}

test "a case that has lost its opening bracket or brace isn't named after an order before it" {
  put = each("", "x", " ", "\"", "]")
  damaged = each(put + `2,{"moves"`, `[2,` + put + `"moves"`)
  expect notice(play_and_damage(`[2,{"moves"`, damaged)) == lost_play
}

test "a case with a stray quote after its stars is named" {
  tab = play_and_damage(`"stars":3`, `"stars":3"`)
  expect notice(tab) == "{lost_play} Case 2 has started afresh."
}
