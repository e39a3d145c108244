import ./bakery
import ./helpers { plant_in }

test "the complaint is the order that comes out furthest from right" {
  found = plant_in(bakery.shop, "icing", "IF(cakes >= 3, cakes * 4000, 100)")
  expect found?.complaint.get(1) == 8
}

test "a typo that only one price exposes is still planted" {
  found = plant_in(bakery.shop, "discount", "IF(price > 60, ROUNDDOWN(price / 10), 0)")
  expect found?.complaint == [0, 4]
}

test "a typo that no legal order exposes isn't planted" {
  // Half a tart goes up either way.
  expect plant_in(bakery.party, "tarts", "ROUND(guests * 3 / 2)") is none
}

test "a typo that looks the same as one in another cell isn't planted" {
  // Both of these make the fuel free, so no totals could say which cell was at fault.
  expect plant_in(bakery.party, "fuel", "MIN(detour * 0, 30)") is none
  expect plant_in(bakery.party, "detour", "MAX(miles - 50, 0)") is none
}

test "a typo that can take a cell below zero isn't planted" {
  expect plant_in(bakery.shop, "price", "cupcakes * 2 - cakes * 15") is none
}

test "a change that isn't an allowed typo isn't planted" {
  change = bakery.shop.read_change(3, "cupcakes * 3 + cakes * 16")
  expect plant(bakery.shop, Typo { change, position: 2 }) is none
}

test "the symptom is the total that's wrong" {
  found = plant_in(bakery.shop, "discount", "IF(price > 60, ROUNDDOWN(price / 10), 0)")
  expect found?.symptom() == Symptom { cell: 9, got: 64, wanted: 58 }
}
