import test_tabs { BrowserTab, css, open_tab, wait }
import ../helpers {
  accuse, give_up, listed_stars, make_press, open_list, open_with_save, purchases, purse, run_order,
  save_of, saved_case, storage_key,
}
import ../rules/game { Move }

with test_tabs

const discount_in_4242 = "IF(price >= 60, ROUNDDOWN(price / 17), 0)"

// The entries that follow a sheet's three stories, in the open list.
fn listed(tab: BrowserTab, sheet_id: SheetId) -> List<Text> {
  tab.texts(css("dialog section:nth-of-type({Int(sheet_id) + 1}) a"))[3..]
}

fn go_to(tab: BrowserTab, entry: Str) {
  open_list(tab)
  tab.click(css("dialog a span", text: entry))
}

fn expect_no_surprises(tab: BrowserTab) {
  open_list(tab)
  expect tab.count(css("dialog a")) == 9
  tab.click("Close")
}

test "a surprise that was only opened isn't listed" {
  tab = open_tab("/?case=4242")
  tab.type("Slide cakes", "3")
  go_to(tab, "1. A Desert's Worth")
  expect_no_surprises(tab)
  tab.reload()
  expect_no_surprises(tab)
}

test "a move that's refused doesn't list a surprise" {
  tab = open_tab("/?case=4242")
  tab.type("cakes", "9")
  tab.fire_event(css("#sheet"), "submit")
  expect_no_surprises(tab)
}

test "a surprise is listed from its first move, between its sheet's stories and its button" {
  set_time_limit(120s)
  tab = open_tab("/?case=4242")
  make_press(tab, each(purchases))
  if tab.is_visible("Close") { tab.click("Close") }
  open_list(tab)
  expect tab.texts(css("dialog section:first-of-type :is(a, button)")) == [
    "1. A Desert's Worth",
    "2. Pocket Money",
    "3. The Regular's Grudge",
    "4242. Another Complaint",
    "A surprise",
  ]
  expect tab.count(css("dialog a")) == 10
}

test "an entry opens its game as it was left, and is then marked" {
  tab = open_tab("/?case=4242")
  run_order(tab, 1, 0)
  left = tab.screen()
  go_to(tab, "1. A Desert's Worth")
  go_to(tab, "4242. Another Complaint")
  expect tab.screen() == left and purse(tab) == "19 coins"
  open_list(tab)
  expect tab.texts(css("a[aria-current]")) == ["4242. Another Complaint"]
}

test "Play again leaves a surprise listed, with its stars" {
  tab = open_tab("/?case=4242")
  stars = each(0, 3)
  if stars == 0 { give_up(tab) } else { accuse(tab, "discount", discount_in_4242) }
  tab.click("Play again")
  tab.reload()
  expect listed_stars(tab, 4242) == stars
}

test "surprises are sorted by number, and a saved number that's no case is passed over" {
  // In an old save, this is all that was left of a case after giving up and Play again.
  cases = [99999, 1002, 0, 12, 100000, 9, 10, -3].map(number => saved_case(number))
  tab = open_with_save("/", save_of(cases))
  open_list(tab)
  expect listed(tab, :shop)
    == ["12. Another Complaint", "1002. Another Complaint", "99999. Another Complaint"]
  expect listed(tab, :party) == ["10. Another Complaint"] and listed(tab, :hotel).is_empty()
}

test "a solved surprise is named after its faulty cell, in the list alone" {
  tab = open_tab("/?case=4242")
  accuse(tab, "discount", discount_in_4242)
  open_list(tab)
  expect listed(tab, :shop) == ["4242. Trouble in discount"] and listed_stars(tab, 4242) == 3
  expect tab.texts(css("a[aria-current]")) == ["4242. Trouble in discount"]
  tab.click("Close")
  go_to(tab, "1. A Desert's Worth")
  go_to(tab, "4242. Trouble in discount")
  expect tab.has_text(css(".result"), "Solved, with 20 coins left.")
  expect tab.texts(css("h1")) == ["Another Complaint"]
}

test "each surprise is under its own sheet, with its own name and stars" {
  tab = open_tab("/?case=99999")
  give_up(tab)
  tab.visit("/?case=1002")
  tab.click("Find the lost slip")
  accuse(tab, "batter", "cupcakes * 20 + cakes * 50")
  tab.visit("/?case=4243")
  give_up(tab)
  open_list(tab)
  expect listed(tab, :shop) == ["1002. Trouble in batter", "99999. Trouble in packing"]
  expect listed(tab, :party) == ["4243. Trouble in discount"] and listed(tab, :hotel).is_empty()
  expect [1002, 99999, 4243].map(number => listed_stars(tab, number)) == [2, 0, 0]
}

test "a lost surprise is named after its faulty cell, and not the one that was accused" {
  tab = open_tab("/?case=12")
  for cupcakes in 0..=13 { run_order(tab, cupcakes, 8) }
  accuse(tab, "packing", "MAX(boxes, 5)")
  open_list(tab)
  expect listed(tab, :shop) == ["12. Trouble in icing"] and listed_stars(tab, 12) == 0
}

test "a surprise that's played again is listed once, and has no name while that game is open" {
  set_time_limit(120s)
  tab = open_tab("/?case=4244")
  give_up(tab)
  open_list(tab)
  expect listed(tab, :hotel) == ["4244. Trouble in rush"]
  tab.click("Close")
  tab.click("Play again")
  always(() => not tab.has_text(css("body"), "Trouble in"), () => open_list(tab))
  expect listed(tab, :hotel) == ["4244. Another Complaint"]
  tab.click("Close")
  accuse(tab, "rush", "IF(notice < 2, MIN(ROUND(price / 5), 10), 0)")
  open_list(tab)
  expect listed(tab, :hotel) == ["4244. Trouble in rush"] and listed_stars(tab, 4244) == 0
}

test "an old save's surprises are listed, and looking at them saves nothing" {
  save = save_of([saved_case(303, moves: [:give_up]), saved_case(10, moves: [:give_up], stars: 2)])
  tab = open_with_save("/", save)
  before = tab.screen()
  open_list(tab)
  expect listed(tab, :shop) == ["303. Trouble in boxes"] and listed_stars(tab, 303) == 0
  expect listed(tab, :party) == ["10. Trouble in delivery"] and listed_stars(tab, 10) == 2
  tab.click("Close")
  expect tab.screen() == before
  expect tab.stored(:local, storage_key) == save and tab.stored_keys(:local) == [storage_key]
}

test "an open list follows what another tab plays" {
  set_time_limit(120s)
  (first, second) = (open_tab("/"), open_tab("/?case=1001"))
  open_list(first)
  if each(false, true) {
    second.click("Run this order")
    wait(2s)
    expect listed(first, :hotel) == ["1001. Another Complaint"]
  }

  give_up(second)
  wait(2s)
  expect listed(first, :hotel) == ["1001. Trouble in rate"]
  second.click("Play again")
  wait(2s)
  expect listed(first, :hotel) == ["1001. Another Complaint"]
}

test "a name follows a game that ends or starts again while it's being looked up" {
  (before, after, name): (List<Move>, List<Move>, Text) = each(
    ([:find_slip], [:find_slip, :give_up], "Trouble in boxes"),
    ([:give_up], [], "Another Complaint"),
  )
  tab = open_with_save("/", save_of([saved_case(303, moves: before)]))
  tab.click("Cases")
  expect listed(tab, :shop) == ["303. …"]
  tab.store(:local, storage_key, save_of([saved_case(303, moves: after)]))
  wait(2s)
  expect listed(tab, :shop) == ["303. {name}"]
}

test "sixty surprises fit a phone, where the last can be reached and the list closed from there" {
  set_time_limit(120s)
  cases = List.filled_by(60, at => saved_case(300 + at, moves: [:give_up]))
  tab = open_with_save("/", save_of(cases))
  tab.resize(each(320, 390), 640)
  open_list(tab)
  expect SheetId.all.all(
    sheet_id => listed(tab, sheet_id).count(it => it.contains("Trouble")) == 20
  )
  expect tab.count(css("dialog a")) == 69
  expect listed(tab, :shop).first() == "300. Trouble in icing"
  expect listed(tab, :hotel).last() == "359. Trouble in rate"
  expect not tab.overflows_horizontally(css("html"))
    and not tab.overflows_horizontally(css("dialog"))

  last = css("dialog a[href$='case=359']")
  tab.focus(last)
  for target in [last, "Close"] {
    box = tab.bounding_box(target)
    expect 0.0 <= box.y and box.y + box.height <= 640.0
  }

  tab.click(last)
  expect tab.texts(css(".eyebrow")) == ["Case 359 · Hotel account"]
    and tab.count(css("dialog")) == 0
}
