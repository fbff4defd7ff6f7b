// Checks the error rates in a report: their weights, and their rounding up to a millionth.
import tuner { Policy, Share, Tuner, Verdict }
import ./helpers {
  all_audited, feed, feed_tickets, fifth_audited, heavier, lighter, started, with_weighted_tickets,
}

test "a verdict is weighted by the chance that its item had, even if that has changed" {
  var moderator = Tuner.new(Policy { ..fifth_audited, capacity: 0.25, priority: :capacity }, 1)
  wrong = feed(edit moderator, 40, 0.9, :reject).size
  _ = moderator.set_policy(Policy { ..moderator.policy, capacity: 1 })
  feed(edit moderator, 2000 - 4 * wrong, 0.9, :accept)
  expect wrong > 0 and moderator.retune().accept_errors.rate == Share.units(wrong * 2000)
}

test "79 errors in 10,000 are a rate of 0.0079" {
  var moderator = Tuner.new(all_audited, 1)
  feed_tickets(edit moderator, 9921, 0.9, :accept)
  feed_tickets(edit moderator, 79, 0.9, :reject)
  expect moderator.retune().accept_errors.rate == 0.0079
}

test "79 in 10,000 recent tickets are a share of 0.0079" {
  var moderator = started(Policy { ..all_audited, recent_window: 10_000 })
  feed_tickets(edit moderator, 9921, 0.9, :accept)
  feed_tickets(edit moderator, 79, 0.9, :reject)
  expect moderator.retune().accept_drift?.disagreed == 0.0079
}

test "a rate is exact even if its weights aren't whole numbers" {
  var moderator =
    Tuner.new(Policy { ..all_audited, priority: :capacity, capacity: 0.7, audit_share: 0.7 }, 1)
  feed_tickets(edit moderator, 50, 0.9, :reject)
  feed_tickets(edit moderator, 950, 0.9, :accept)
  expect moderator.retune().accept_errors.rate == 0.05
}

test "a rate that's a hair over a whole number of millionths is rounded up" {
  (wrong, right, rate) = each((heavier, lighter, Share(0.250001)), (lighter, heavier, Share(0.25)))
  rows = wrong.map(((count, chance)) => (count, chance, Verdict.reject))
    + right.map(((count, chance)) => (Size(3 * count), chance, Verdict.accept))
  var moderator = with_weighted_tickets(0.9, rows)
  report = moderator.set_policy(Policy { ..all_audited, accept_error_target: 1, min_verdicts: 1 })
  expect report.accept_errors.rate == rate
}
