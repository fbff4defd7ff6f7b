// Each row is a cutoff, its error bound, how many decisions it gets right, and how many it covers.
fn side_of(rows: [(Score, Share, F64, Size)]) -> List<Option> {
  var options: List<Option> = [
    Option { cutoff: none, error_bound: 0, right_weight: 0.0, covered: 0 },
  ]
  for (cutoff, error_bound, right_weight, covered) in rows {
    options.push(Option { cutoff, error_bound, right_weight, covered })
  }

  options
}

fn Pair.edges(self) -> (Score?, Score?) { (@reject.cutoff, @accept.cutoff) }

const one_percent = Limits { accept: 10_000, reject: 10_000 }

test "each side takes its widest option within the limit, even past one that's over" {
  accept = side_of([(0.9, 0.02, 10.0, 10), (0.8, 0.01, 20.0, 20), (0.7, 0.010001, 30.0, 30)])
  reject = side_of([(0.1, 0.005, 10.0, 10), (0.2, 0.03, 20.0, 20)])
  expect best_pair(Options { accept, reject }, one_percent, 0).edges() == (0.1, 0.8)
  expect best_pair(Options { accept, reject }, Limits { accept: 0, reject: 0 }, 0).edges()
    == (none, none)
}

test "scores that both sides could take go to the one that's right about them" {
  accept = side_of([(0.9, 0.001, 100.0, 100), (0.5, 0.01, 102.0, 102)])
  reject = side_of([(0.1, 0.001, 100.0, 100), (0.5, 0.01, 108.0, 108)])
  expect best_pair(Options { accept, reject }, one_percent, 0).edges() == (0.5, 0.9)
}

test "a pair that fits the capacity is preferred to a more accurate one" {
  accept = side_of([(0.9, 0.001, 100.0, 100), (0.5, 0.01, 102.0, 115)])
  reject = side_of([(0.1, 0.001, 100.0, 100), (0.5, 0.01, 108.0, 110)])
  expect best_pair(Options { accept, reject }, one_percent, 210).edges() == (0.5, 0.9)
  expect best_pair(Options { accept, reject }, one_percent, 211).edges() == (0.1, 0.5)
}

// Both sides can take 100 items within 1%, and 10 or 20 more by going over it.
fn stretchable() -> Options {
  Options {
    accept: side_of([(0.9, 0.01, 100.0, 100), (0.8, 0.02, 108.0, 110), (0.7, 0.06, 112.0, 120)]),
    reject: side_of([(0.1, 0.01, 100.0, 100), (0.2, 0.03, 107.0, 110), (0.3, 0.04, 113.0, 120)]),
  }
}

test "the limits are stretched no further than the capacity needs" {
  expect stretched_pair(stretchable(), one_percent, 201).edges() == (0.1, 0.8)
  expect stretched_pair(stretchable(), one_percent, 220).edges() == (0.2, 0.8)
  expect stretched_pair(stretchable(), one_percent, 221).edges() == (0.3, 0.8)
  expect stretched_pair(stretchable(), one_percent, 1000).edges() == (0.3, 0.7)
}

test "the side with the looser target gives way first" {
  targets = Limits { accept: 10_000, reject: 20_000 }
  expect stretched_pair(stretchable(), targets, 201).edges() == (0.2, 0.9)
}

test "a side isn't stretched if the other's step makes room anyway" {
  options = Options {
    ..stretchable(),
    reject: side_of([(0.1, 0.01, 100.0, 100), (0.3, 0.04, 140.0, 150)]),
  }

  expect stretched_pair(options, one_percent, 230).edges() == (0.3, 0.9)

  mirrored = Options {
    ..stretchable(),
    accept: side_of([(0.9, 0.01, 100.0, 100), (0.7, 0.04, 140.0, 150)]),
  }

  expect stretched_pair(mirrored, one_percent, 230).edges() == (0.1, 0.7)
}

test "if stretching either side would do, acceptance is the one that's spared" {
  options = Options {
    ..stretchable(),
    reject: side_of([(0.1, 0.01, 100.0, 100), (0.2, 0.02, 107.0, 110)]),
  }

  expect stretched_pair(options, one_percent, 210).edges() == (0.2, 0.9)
}

test "the smallest target can be stretched, but a target of 0 can't" {
  expect stretched_pair(stretchable(), Limits { accept: 1, reject: 0 }, 1000).edges() == (none, 0.7)
}

// Returns the cutoffs after handing back from the widest pair, which has these error rates.
fn edges_handed_back(
  rates: (Share?, Share?),
  needed: Size,
  targets: Limits = one_percent,
) -> (Score?, Score?) {
  options = stretchable()
  widest = Pair { accept: options.accept[3], reject: options.reject[3] }
  handed_back(options, widest, Rates { accept: rates.0, reject: rates.1 }, targets, needed).edges()
}

test "the first side hands back all that it can, and the other gets the room that's left" {
  expect edges_handed_back((0.03, 0.02), 210) == (0.2, 0.9)
  expect edges_handed_back((0.02, 0.03), 210) == (0.1, 0.8)
  expect edges_handed_back((0.03, 0.02), 211) == (0.3, 0.9)
  expect edges_handed_back((0.03, 0.02), 120) == (0.3, none)
}

test "the order goes by each rate's multiple of its own target" {
  targets = Limits { accept: 10_000, reject: 20_000 }
  expect edges_handed_back((0.02, 0.04), 220, targets) == (0.3, 0.9)
  expect edges_handed_back((0.02, 0.040001), 220, targets) == (0.1, 0.7)
}

test "a rate of none counts as 0" {
  expect edges_handed_back((none, 0.000001), 220) == (0.1, 0.7)
  expect edges_handed_back((none, 0), 220) == (0.3, 0.9)
  expect edges_handed_back((0, none), 220) == (0.3, 0.9)
}

test "a side that just meets its target stays, and both do if items have to be deferred" {
  expect edges_handed_back((0.05, 0.02), 200, Limits { accept: 60_000, reject: 39_999 })
    == (0.1, 0.7)
  expect edges_handed_back((0.03, 0.02), 241) == (0.3, 0.7)
}

// What one more score adds to each side's region.
data Level { accept_bound: Small, reject_bound: Small, items: Small }
type Small = Int where 0 <= it <= 5

// Each level is one score, which both sides can reach from their own ends.
fn options_over(levels: [Level]) -> Options {
  accept = List.filled_by(levels.size, step => {
    at = levels.size - 1 - step
    covered = levels[at..].sum(level => level.items)
    (Score(F64(at)), Share.units(levels[at].accept_bound + 1), F64(step + 1), Size(covered))
  })

  reject = List.filled_by(levels.size, at => {
    covered = levels[..at + 1].sum(level => level.items)
    (Score(F64(at)), Share.units(levels[at].reject_bound + 1), F64(at + 1), Size(covered))
  })

  Options { accept: side_of(accept), reject: side_of(reject) }
}

// How far over its target the worse side is, in sixtieths of the target, and at least 60.
fn Pair.overshoot(self, targets: Limits) -> Int {
  max(
    60,
    max(
      @accept.error_bound.units * 60 / targets.accept,
      @reject.error_bound.units * 60 / targets.reject,
    ),
  )
}

test "trying every pair finds none that's better" (
  levels: List<Level>,
  a: Small,
  r: Small,
  needed: u8,
) {
  options = options_over(levels.first_items(12))
  targets = Limits { accept: a + 1, reject: r + 1 }
  pairs = options.accept
    .flat_map(accept => options.reject.map(reject => Pair { accept, reject }))
    .filter(pair => are_apart(pair.reject.cutoff, pair.accept.cutoff))

  on_target = pairs.filter(pair => pair.overshoot(targets) == 60)
  best = best_pair(options, targets, needed % 40)
  expect on_target.has(best)
    and on_target.all(pair => pair.rank(needed % 40) <= best.rank(needed % 40))

  stretched = stretched_pair(options, targets, needed % 40)
  reach = min(stretched.covered(), needed % 40)
  expect pairs.has(stretched) and pairs.all(pair => min(pair.covered(), needed % 40) <= reach)
  expect pairs.all(
    pair => pair.covered() < reach or pair.overshoot(targets) >= stretched.overshoot(targets)
  )
}
