// The numbers that a sheet works with, and the three ways in which it divides them.

pub const largest = 999_999_999

// What a cell holds.
pub type Whole = Int where 0 <= it <= largest

// What a formula holds on the way to its answer, which may dip below zero.
pub type Signed = Int where -largest <= it <= largest

pub type Divisor = Int where 1 <= it <= largest

pub type Rounding = up | down | nearest

// This is the only division in the game, so no fraction can appear without being rounded.
pub fn divide(amount: Signed, divisor: Divisor, rounding: Rounding) -> Signed {
  spec excess = result * divisor - amount
  claim if rounding == :up { 0 <= excess < divisor }
  claim if rounding == :down { -divisor < excess <= 0 }

  // A half goes up.
  claim if rounding == :nearest { -divisor < 2 * excess <= divisor }

  match rounding {
    :up => amount.ceil_div(divisor)
    :down => amount.floor_div(divisor)
    :nearest => (2 * amount + divisor).floor_div(2 * divisor)
  }
}

expect [6, 7, 11].map(n => divide(n, 6, :up)) == [1, 2, 2]
expect [6, 7, 11].map(n => divide(n, 6, :down)) == [1, 1, 1]
expect [8, 9, 10].map(n => divide(n, 6, :nearest)) == [1, 2, 2]
expect Rounding.all.map(rounding => divide(-9, 6, rounding)) == [-1, -2, -1]
