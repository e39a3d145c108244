// An order has a number for each of a sheet's inputs. There are few enough legal orders to try all.

pub type Order = List<Int>

// Both ends are allowed.
pub data Limits { least: Size, most: Size } where least <= most

pub fn is_legal(order: [Int], limits: [Limits]) -> Bool {
  claim result
    == (order.size == limits.size
      and every i in 0..order.size { limits[i].least <= order[i] <= limits[i].most })

  if order.size != limits.size { return false }
  for i, amount in order {
    if amount < limits[i].least or amount > limits[i].most { return false }
  }

  true
}

pub fn all_legal(limits: [Limits]) -> List<Order> {
  claim every order in result { is_legal(order, limits) }
  claim every order: Order {
    if is_legal(order, limits) { result.has(order) }
  }

  last = limits.last() else return [[]]
  amounts = List.filled_by(last.most - last.least + 1, i => last.least + i)
  starts = all_legal(limits[..limits.size - 1])
  found = starts.flat_map(start => amounts.map(amount => start + [amount]))

  // A legal order is a shorter legal order with one more amount on its end.
  prove every order: Order {
    if is_legal(order, limits) { found.has(order) }
  } by {
    if is_legal(order, limits) {
      spec start = order[..order.size - 1]
      spec amount = order[order.size - 1]
      prove starts.has(start)
      prove amounts[amount - last.least] == amount
    }
  }

  found
}

const sample = [Limits { least: 0, most: 1 }, Limits { least: 2, most: 4 }]

expect all_legal(sample) == [[0, 2], [0, 3], [0, 4], [1, 2], [1, 3], [1, 4]]
expect is_legal([1, 4], sample)
expect not is_legal([1, 5], sample) and not is_legal([1, 1], sample) and not is_legal([1], sample)
