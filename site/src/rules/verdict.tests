import ./bakery { shop }
import ./helpers { shop_with }

// The discount should start at $60, but starts at $61.
fn verdict_on(name: Str, text: Str) -> Verdict {
  hidden = shop_with("discount", "IF(price > 60, ROUNDDOWN(price / 10), 0)")
  judge(hidden.value, shop.read_change(shop.find(name) else panic("no cell"), text))
}

test "any spelling that no order could tell from the real one is right" {
  text = each(
    "IF(price > 60, ROUNDDOWN(price / 10), 0)",
    "IF(price >= 61, ROUNDDOWN(price / 10), 0)",
    "if(price<=60,0,rounddown(price/10))",
  )
  expect verdict_on("discount", text) == :right
}

test "a near miss is disproved by an order" {
  // Eight cupcakes and three cakes cost $61.
  expect verdict_on("discount", "IF(price >= 62, ROUNDDOWN(price / 10), 0)") == :disproved([8, 3])
}

test "the right totals from the wrong cell aren't enough" {
  expect verdict_on("bill", "price - IF(price > 60, discount, 0) + packing") == :wrong_cell
}
