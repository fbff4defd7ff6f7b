// Reports rates that are a whole number of millionths, or only just miss one.
import tuner { Cutoffs, Policy, Share, Tuner, Verdict }
import ./helpers { all_audited, feed_tickets, heavier, lighter, started, with_weighted_tickets }

test "79 errors in 10,000 are a rate of 0.0079" {
  var moderator = Tuner.new(all_audited, 1)
  feed_tickets(edit moderator, 9921, 0.9, :accept)
  feed_tickets(edit moderator, 79, 0.9, :reject)
  expect moderator.retune().accept_errors.rate == 0.0079
}

test "79 in 10,000 recent tickets are a share of 0.0079" {
  var moderator = started(Policy { ..all_audited, recent_window: 10_000 })
  feed_tickets(edit moderator, 9921, 0.9, :accept)
  feed_tickets(edit moderator, 79, 0.9, :reject)
  expect moderator.retune().accept_drift?.disagreed == 0.0079
}

test "a rate is exact even if its weights aren't whole numbers" {
  var moderator =
    Tuner.new(Policy { ..all_audited, priority: :capacity, capacity: 0.7, audit_share: 0.7 }, 1)
  feed_tickets(edit moderator, 50, 0.9, :reject)
  feed_tickets(edit moderator, 950, 0.9, :accept)
  expect moderator.retune().accept_errors.rate == 0.05
}

test "a rate that's a hair over a whole number of millionths is rounded up" {
  (wrong, right, rate) = each((heavier, lighter, Share(0.250001)), (lighter, heavier, Share(0.25)))
  rows = wrong.map(((count, chance)) => (count, chance, Verdict.reject))
    + right.map(((count, chance)) => (Size(3 * count), chance, Verdict.accept))
  var moderator = with_weighted_tickets(0.9, rows)
  report = moderator.set_policy(Policy { ..all_audited, accept_error_target: 1, min_verdicts: 1 })
  expect report.accept_errors.rate == rate
}

test "acceptance hands back first if both rates are exactly as far over their targets" {
  policy = Policy {
    accept_error_target: 0.002,
    reject_error_target: 0.001,
    capacity: 0.725,
    priority: :error_targets,
    audit_share: 0.5,
    load_window: 20_000,
  }

  var moderator = Tuner.new(policy, 1)
  feed_tickets(edit moderator, 842, 0.9, :accept)
  feed_tickets(edit moderator, 158, 0.9, :reject)
  feed_tickets(edit moderator, 9000, 0.8, :accept)
  feed_tickets(edit moderator, 921, 0.1, :reject)
  feed_tickets(edit moderator, 79, 0.1, :accept)
  feed_tickets(edit moderator, 9000, 0.2, :reject)
  report = moderator.set_policy(Policy { ..policy, priority: :capacity })
  expect report.cutoffs == Cutoffs.of(0.2, 0.9)
}
