import ./evidence { Finding }

fn FloatTally.add_many(edit self, count: Int, finding: Finding, chance: Chance) {
  for _ in 0..count { @add(Observation { score: 0.5, chance, finding }) }
}

fn tally_of(right: Int, wrong: Int, chance: Chance) -> FloatTally {
  var tally = FloatTally {}
  tally.add_many(right, :right, chance)
  tally.add_many(wrong, :wrong, chance)
  tally
}

test "an audit stands for all the items that it was drawn from" {
  var tally = tally_of(right: 60, wrong: 0, chance: 1)
  tally.add_many(1, :wrong, 0.05)
  expect tally.right_weight == 60.0 and tally.wrong_weight == 20.0
}

test "without verdicts, everything may be wrong" {
  var tally = FloatTally {}
  tally.add_many(1000, each(Finding.pending, :withdrawn), 1)
  expect tally == FloatTally {} and tally.error_bound(1, :p95) == 1
}

test "a clean record never shows that there are no errors" {
  tally = FloatTally { right_weight: 1e15, heaviest: 1.0 }
  expect tally.error_bound(1, :p90) == 0.000001
}

test "weights don't make a few audits look like many verdicts" {
  audited = tally_of(right: 98, wrong: 2, chance: 0.05)
  expect audited.error_bound(1, :p95)
    == tally_of(right: 98, wrong: 2, chance: 1).error_bound(1, :p95)
}

test "later reviews don't hide how unlikely an earlier item was to be seen" {
  var tally = tally_of(right: 1, wrong: 0, chance: 0.01)
  tally.add_many(100, :right, 1)

  // These weigh as much as two items at the lowest chance.
  expect tally.error_bound(1, :p95) == tally_of(right: 2, wrong: 0, chance: 1).error_bound(1, :p95)
}

test "an audit that agrees doesn't raise the bound" {
  var tally = tally_of(right: each(0, 5, 2000), wrong: each(0, 3), chance: 1)
  before = tally.error_bound(0.05, :p95)
  tally.add_many(1, :right, 0.05)
  expect tally.error_bound(0.05, :p95) <= before
}

// The chance of at most this many errors in a sample, by the binomial distribution.
fn chance_of_at_most(errors: Int, size: Int, rate: F64) -> F64 {
  var term = (1.0 - rate).powi(size), total = 0.0
  for count in 0..=errors {
    total += term
    term *= F64(size - count) / F64(count + 1) * rate / (1.0 - rate)
  }

  total
}

test "the bound is as sure as it says, and not far looser, by the exact distribution" {
  (confidence, risk) = each((Confidence.p90, 0.1), (Confidence.p95, 0.05), (Confidence.p99, 0.01))
  size = each(50, 400, 5000)
  errors = each(0, 1, 4, 20)
  bound = tally_of(size - errors, errors, 1).error_bound(1, confidence)
  rate = F64(bound.units) / 1e6
  expect chance_of_at_most(errors, size, rate) <= risk
  expect chance_of_at_most(errors, size, rate * 0.7) > risk
}
