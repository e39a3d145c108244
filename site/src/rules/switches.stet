// The parts of a formula that an order can switch on or off, and which of them it does.
import ./expression { Expression, Value }

pub table Kind | label: Str {
  condition    | "if"
  minimum      | "minimum"
  cap          | "cap"
  rounding     | "rounding"
}

pub data Switch { kind: Kind, is_on: Bool }

// Lists the switches in the order that they're written. Each is on only if it makes a difference:
// the condition holds, the limit is passed, or the division leaves something over.
pub fn in_formula(part: Expression, values: [Value]) -> List<Switch> {
  match part {
    :number(_) | :cell(_) => []
    :arithmetic(left, _, right) => in_formula(left, values) + in_formula(right, values)
    :smaller(amount, _) => limit(:cap, part, amount, values)
    :larger(amount, _) => limit(:minimum, part, amount, values)
    :quotient(amount, divisor, _) => {
      is_on = amount.evaluate(values) is some(number) and number % divisor != 0
      [Switch { kind: :rounding, is_on }] + in_formula(amount, values)
    }
    :choice(left, comparison, right, yes, no) => {
      is_on = left.evaluate(values) is some(a)
        and right.evaluate(values) is some(b)
        and comparison.holds(a, b)
      [Switch { kind: :condition, is_on }]
        + in_branch(yes, values, is_on)
        + in_branch(no, values, not is_on)
    }
  }
}

// The bakery always writes the amount first, and its limit second.
fn limit(kind: Kind, limited: Expression, amount: Expression, values: [Value]) -> List<Switch> {
  is_on = limited.evaluate(values) != amount.evaluate(values)
  [Switch { kind, is_on }] + in_formula(amount, values)
}

fn in_branch(branch: Expression, values: [Value], is_taken: Bool) -> List<Switch> {
  in_formula(branch, values).map(found => Switch { ..found, is_on: found.is_on and is_taken })
}
