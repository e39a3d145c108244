import test_tabs { BrowserTab, css, open_tab }
import ../helpers { give_up }
import ../rules/casebook

with test_tabs

fn unlocked_at_the_slip(number: Int) -> BrowserTab {
  tab = open_tab("/?case={number}")
  tab.click("Find the lost slip")
  give_up(tab)
  tab
}

test "once the typo is shown, its cell's lamps follow it" {
  // The slip's price is exactly $60.
  tab = unlocked_at_the_slip(3)
  expect tab.texts(css(".culprit code")) == ["IF(price > 60, ROUNDDOWN(price / 10), 0)"]
  expect tab.texts(css(".culprit .lamp")) == ["if off", "rounding off"]
}

test "every lamp belongs to the formula that's printed above it" {
  set_time_limit(120s)
  number = each(1..=30)
  tab = unlocked_at_the_slip(number)
  plan = casebook.sheet_id(number).sheet()
  order = plan.cells_in(0).filter_map(at => tab.value(plan.cells[at].name).to_int())
  printed = tab.texts(css(".cell code"))
  var wanted = List<Text>()
  for place, at in plan.formula_cells() {
    shown = plan.read_change(at, printed[place]).formula
    for lamp in switches.in_formula(shown.expression, plan.run(order)) {
      wanted.push("{lamp.kind.label} {if lamp.is_on { "on" } else { "off" }}")
    }
  }

  expect tab.texts(css(".lamp")) == wanted
}
