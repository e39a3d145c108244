// What a formula means, and how it's worked out.
import ./numbers { Divisor, Rounding, Signed, Whole }

pub table Operator | symbol: Str {
  plus             | "+"
  minus            | "-"
  times            | "*"
}

pub table Comparison | symbol: Str {
  at_least           | ">="
  at_most            | "<="
  above              | ">"
  below              | "<"
  equal              | "="
}

pub type Expression =
  | number(Whole)
  | cell(Size)
  | arithmetic(Expression, Operator, Expression)
  | smaller(Expression, Expression)
  | larger(Expression, Expression)
  | quotient(Expression, Divisor, Rounding)
  | choice(Expression, Comparison, Expression, yes: Expression, no: Expression)

// A cell's value is none if its formula gave less than zero, or too large a number.
pub type Value = Whole?

pub fn Comparison.holds(self, left: Int, right: Int) -> Bool {
  match self {
    :at_least => left >= right
    :at_most => left <= right
    :above => left > right
    :below => left < right
    :equal => left == right
  }
}

fn Operator.apply(self, left: Signed, right: Signed) -> Signed? {
  Signed.of(match self {
    :plus => left + right
    :minus => left - right
    :times => left * right
  })
}

// `values` has the cells that come before this one.
pub fn Expression.evaluate(self, values: [Value]) -> Signed? {
  match self {
    :number(number) => number
    :cell(cell) => try values[cell]
    :arithmetic(left, operator, right) =>
      operator.apply(try left.evaluate(values), try right.evaluate(values))
    :smaller(left, right) => min(try left.evaluate(values), try right.evaluate(values))
    :larger(left, right) => max(try left.evaluate(values), try right.evaluate(values))
    :quotient(amount, divisor, rounding) =>
      numbers.divide(try amount.evaluate(values), divisor, rounding)
    :choice(left, comparison, right, yes, no) => {
      is_met = comparison.holds(try left.evaluate(values), try right.evaluate(values))
      if is_met { yes.evaluate(values) } else { no.evaluate(values) }
    }
  }
}

pub fn Expression.value(self, values: [Value]) -> Value { Whole.of(try @evaluate(values)) }
