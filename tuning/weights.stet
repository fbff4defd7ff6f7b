// Exact arithmetic on weights. A ticket's weight is one over its chance, which is seldom a whole
// number or a float, so a rounded sum can't tell a tie from a near miss.

import ./history { Chance }

// A ticket's weight, in a unit so small that every weight is a whole number of them.
pub spec fn exact_weight(chance: Chance) -> Int {
  opaque

  claim result > 0 and result * chance.units == common_multiple()

  common_multiple() / chance.units
}

// A multiple of every chance's units.
spec fn common_multiple() -> Int {
  opaque

  claim result > 0 and every units in 1..=1_000_000 { result % units == 0 }

  factorial(1_000_000)
}

spec fn factorial(n: Int) -> Int {
  opaque

  claim result > 0 and every factor in 1..=n { result % factor == 0 }

  if n <= 0 { 1 } else { n * factorial(n - 1) }
}
