import test_tabs { BrowserTab, css, open_tab }
import ../helpers { accuse, give_up, listed_stars, open_with_save, purse, run_order, storage_key }

with test_tabs

// The entries that follow a sheet's three stories, in the open list.
fn listed(tab: BrowserTab, counter: Counter) -> List<Text> {
  tab.texts(css("dialog section:nth-of-type({Int(counter) + 1}) a"))[3..]
}

fn go_to(tab: BrowserTab, entry: Str) {
  tab.click("Cases")
  tab.click(css("dialog a span", text: entry))
}

fn expect_no_surprises(tab: BrowserTab) {
  tab.click("Cases")
  expect tab.count(css("dialog a")) == 9
  tab.click("Close")
}

test "a surprise that was only opened isn't listed" {
  tab = open_tab("/?case=4242")
  tab.type("Slide cakes", "3")
  go_to(tab, "1. A Desert's Worth")
  expect_no_surprises(tab)
  tab.reload()
  expect_no_surprises(tab)
}

test "a move that's refused doesn't list a surprise" {
  tab = open_tab("/?case=4242")
  tab.type("cakes", "9")
  tab.fire_event(css("#sheet"), "submit")
  expect_no_surprises(tab)
}

test "a surprise is listed from its first move, between its sheet's stories and its button" {
  set_time_limit(120s)
  tab = open_tab("/?case=4242")
  match each("run", "peek", "ask", "slip", "miss") {
    "run" => run_order(tab, 1, 0)
    "peek" => helpers.peek(tab, "price")
    "ask" => helpers.ask_apprentice(tab)
    "slip" => tab.click("Find the lost slip")
    else => {
      accuse(tab, "packing", "MAX(boxes, 4)")
      tab.click("Close")
    }
  }

  tab.click("Cases")
  expect tab.texts(css("dialog section:first-of-type :is(a, button)")) == [
    "1. A Desert's Worth",
    "2. Pocket Money",
    "3. The Regular's Grudge",
    "4242. Another Complaint",
    "A surprise",
  ]
  expect tab.count(css("dialog a")) == 10
}

test "an entry opens its game as it was left, and is then marked" {
  tab = open_tab("/?case=4242")
  run_order(tab, 1, 0)
  left = tab.screen()
  go_to(tab, "1. A Desert's Worth")
  go_to(tab, "4242. Another Complaint")
  expect tab.screen() == left and purse(tab) == "19 coins"
  tab.click("Cases")
  expect tab.texts(css("a[aria-current]")) == ["4242. Another Complaint"]
}

test "Play again leaves a surprise listed, with its stars" {
  tab = open_tab("/?case=4242")
  stars = each(0, 3)
  if stars == 0 { give_up(tab) } else { accuse(tab, "discount", discount_in_4242) }
  tab.click("Play again")
  tab.reload()
  expect listed_stars(tab, 4242) == stars
}

const discount_in_4242 = "IF(price >= 60, ROUNDDOWN(price / 17), 0)"

test "surprises are sorted by number, and a saved number that's no case is passed over" {
  // In an old save, this is all that was left of a case after giving up and Play again.
  cases = [99999, 1002, 0, 12, 100000, 9, 10, -3].map(number => "[{number},\{\"moves\":[]}]")
  tab = open_with_save("/", `{"attempts":[` + cases.join(",") + "]}")
  tab.click("Cases")
  expect listed(tab, :shop)
    == ["12. Another Complaint", "1002. Another Complaint", "99999. Another Complaint"]
  expect listed(tab, :party) == ["10. Another Complaint"] and listed(tab, :hotel).is_empty()
}
