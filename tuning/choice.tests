// Each row is a cutoff, its error bound, and how many decisions it gets right.
fn side_of(rows: [(Score, Share, F64)]) -> List<Option> {
  closed: List<Option> = [
    Option { cutoff: none, error_rate: none, error_bound: 0, right_weight: 0.0 },
  ]
  closed + rows.map(((cutoff, error_bound, right_weight)) => Option {
    cutoff,
    error_rate: none,
    error_bound,
    right_weight,
  })
}

fn Pair.edges(self) -> (Score?, Score?) { (@reject.cutoff, @accept.cutoff) }

const one_percent = Limits { accept: 10_000, reject: 10_000 }

test "each side takes its widest option within the limit, even past one that's over" {
  accept = side_of([(0.9, 0.02, 10.0), (0.8, 0.01, 20.0), (0.7, 0.010001, 30.0)])
  reject = side_of([(0.1, 0.005, 10.0), (0.2, 0.03, 20.0)])
  expect best_pair(Options { accept, reject }, one_percent).edges() == (0.1, 0.8)
  expect best_pair(Options { accept, reject }, Limits { accept: 0, reject: 0 }).edges()
    == (none, none)
}

test "scores that both sides could take go to the one that's right about them" {
  accept = side_of([(0.9, 0.001, 100.0), (0.5, 0.01, 102.0)])
  reject = side_of([(0.1, 0.001, 100.0), (0.5, 0.01, 108.0)])
  expect best_pair(Options { accept, reject }, one_percent).edges() == (0.5, 0.9)
}
