import ./bakery { shop }

const packing = 7
const bill = 9

fn with_left(cell: Size, texts: [Str], visible: List<Size>) -> Outlook {
  Outlook { sheet: shop, left: texts.map(text => shop.read_change(cell, text)), visible }
}

test "the worst case is the largest group of typos that would give one result" {
  ahead = with_left(packing, ["MAX(boxes, 4)", "MAX(boxes, 9)", "MAX(boxes, 5)"], [8, bill])
  expect [0, 5, 8].map(cakes => ahead.worst_case([0, cakes])) == [1, 2, 2]
  expect ahead.worst_case([1, 8]) == 3
}

test "totals that are out of range count as one value" {
  ahead = with_left(bill, ["price - 500", "price - 600", "price"], [8, bill])
  expect ahead.worst_case([1, 0]) == 2
}

test "a peeked cell can part typos that the totals don't" {
  texts = ["cupcakes * 21", "cupcakes * 22"]
  expect with_left(2, texts, [8, bill]).worst_case([1, 0]) == 2
  expect with_left(2, texts, [2, 8, bill]).worst_case([1, 0]) == 1
}

test "typos are settled when only the peeked cell could part them, or only one is left" {
  texts = ["cupcakes * 20 + cakes * 150 + 1", "cupcakes * 20 + cakes * 150 + 2"]
  ahead = with_left(2, texts, [2, 8, bill])
  expect ahead.is_settled() and ahead.worst_case([0, 0]) == 1
  expect with_left(packing, ["MAX(boxes, 5)"], [8, bill]).is_settled()
}

test "typos aren't settled if the very last order parts the very last of them" {
  texts = ["price", "MIN(price, 192)", "MIN(price, 191)"]
  expect with_left(bill, texts[..2], [8, bill]).is_settled()
  expect not with_left(bill, texts, [8, bill]).is_settled()
}

test "a change that does nothing isn't mistaken for a typo in another cell" {
  left: List<Change> = [
    shop.read_change(packing, "MAX(boxes, 5)"),
    shop.read_change(bill, "packing + price - discount"),
  ]
  expect not Outlook { sheet: shop, left, visible: [8, bill] }.is_settled()
}
