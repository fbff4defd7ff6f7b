// Reports rates that are a whole number of millionths, or only just miss one.
import tuner { Cutoffs, Policy, Share, Tuner, Verdict }

const usual = Policy {
  accept_error_target: 0.1,
  reject_error_target: 0.1,
  capacity: 1,
  priority: :error_targets,
  audit_share: 1,
  patience: 50,
}

// Submits items until this many have tickets, and gives each of those this verdict.
fn Tuner.feed_tickets(edit self, count: Size, score: F64, verdict: Verdict) {
  var sent = 0
  while sent < count {
    :audit(_, ticket) | :review(ticket) = @submit(score) else continue
    @record(ticket, verdict)
    sent += 1
  }
}

test "79 errors in 10,000 are a rate of 0.0079" {
  var moderator = Tuner.new(usual, 1)
  moderator.feed_tickets(9921, 0.9, :accept)
  moderator.feed_tickets(79, 0.9, :reject)
  expect moderator.retune().accept_errors.rate == 0.0079
}

test "79 in 10,000 recent tickets are a share of 0.0079" {
  var moderator = Tuner.new(Policy { ..usual, recent_window: 10_000 }, 1)
  moderator.feed_tickets(1000, 0.9, :accept)
  moderator.feed_tickets(1000, 0.1, :reject)
  expect moderator.retune().cutoffs == Cutoffs.of(0.1, 0.9)
  moderator.feed_tickets(9921, 0.9, :accept)
  moderator.feed_tickets(79, 0.9, :reject)
  expect moderator.retune().accept_drift?.disagreed == 0.0079
}

test "a rate is exact even if its weights aren't whole numbers" {
  var moderator =
    Tuner.new(Policy { ..usual, priority: :capacity, capacity: 0.7, audit_share: 0.7 }, 1)
  moderator.feed_tickets(50, 0.9, :reject)
  moderator.feed_tickets(950, 0.9, :accept)
  expect moderator.retune().accept_errors.rate == 0.05
}

test "a rate that's a hair over a whole number of millionths is rounded up" {
  // With both regions closed and capacity first, the chance of review is the capacity.
  closed = Policy {
    ..usual,
    accept_error_target: 0,
    reject_error_target: 0,
    priority: :capacity,
    audit_share: 0.01,
  }

  // These differ by under two parts in 10^18.
  lighter: List<(Size, Share)> = [(3, 0.999998), (1, 1)]
  heavier: List<(Size, Share)> = [(1, 0.999997), (3, 0.999999)]
  (wrong, right, rate) = each((heavier, lighter, Share(0.250001)), (lighter, heavier, Share(0.25)))
  var moderator = Tuner.new(closed, 1)
  for (rows, times, verdict) in [(wrong, 1, Verdict.reject), (right, 3, Verdict.accept)] {
    for (count, capacity) in rows {
      _ = moderator.set_policy(Policy { ..closed, capacity })
      moderator.feed_tickets(count * times, 0.9, verdict)
    }
  }

  report = moderator.set_policy(Policy { ..usual, accept_error_target: 1, min_verdicts: 1 })
  expect report.accept_errors.rate == rate
}

test "acceptance hands back first if both rates are exactly as far over their targets" {
  policy = Policy {
    accept_error_target: 0.002,
    reject_error_target: 0.001,
    capacity: 0.725,
    priority: :error_targets,
    audit_share: 0.5,
    load_window: 20_000,
  }

  var moderator = Tuner.new(policy, 1)
  moderator.feed_tickets(842, 0.9, :accept)
  moderator.feed_tickets(158, 0.9, :reject)
  moderator.feed_tickets(9000, 0.8, :accept)
  moderator.feed_tickets(921, 0.1, :reject)
  moderator.feed_tickets(79, 0.1, :accept)
  moderator.feed_tickets(9000, 0.2, :reject)
  report = moderator.set_policy(Policy { ..policy, priority: :capacity })
  expect report.cutoffs == Cutoffs.of(0.2, 0.9)
}
