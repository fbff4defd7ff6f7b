fn balance_of(rows: [(Int, Chance)]) -> ExactBalance {
  var balance = ExactBalance.new()
  for (count, chance) in rows { balance.add(chance, count) }
  balance
}

fn sign_of(rows: [(Int, Chance)]) -> Int {
  var balance = balance_of(rows)
  var negated = balance_of(rows.map(((count, chance)) => (-count, chance)))
  Int(balance.is_positive()) - Int(negated.is_positive())
}

test "a ticket weighs one over its chance" {
  expect sign_of([]) == 0
  expect sign_of([(1, 0.05), (-19, 1)]) == 1
  expect sign_of([(1, 0.05), (-20, 1)]) == 0
  expect sign_of([(1, 0.05), (-21, 1)]) == -1
  expect sign_of([(1, 0.000001), (-1_000_000, 1)]) == 0
}

test "weights that aren't whole numbers can tie" {
  expect sign_of([(7, 0.7), (-3, 0.3)]) == 0
  expect sign_of([(1, 0.3), (1, 0.7), (-1, 0.21)]) == 0
}

const near_miss: List<(Int, Chance)> = [(1, 0.999997), (-3, 0.999998), (3, 0.999999), (-1, 1)]

test "a sum that's too small for the estimate still has its sign" { expect sign_of(near_miss) == 1 }

test "a sum that stays near 0 keeps only the terms that don't cancel" {
  var balance = balance_of(near_miss)
  for _ in 0..1000 {
    balance.add(0.7, 1)
    balance.add(0.7, -1)
    expect balance.is_positive() and balance.terms.size == 4
  }

  balance.clear()
  expect not balance.is_positive()
}
