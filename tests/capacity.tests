// Asks for more review than there's capacity for, under each priority.
import tuner { Conflict, Cutoffs, Errors, Policy, Report, Share, Tuner, with_doubtful_items }
import ./helpers { feed, feed_tickets, fifth_audited, started }

test "there's no conflict if the review just fits" {
  var moderator = with_doubtful_items(Policy { ..fifth_audited, capacity: 0.52 })
  report = moderator.retune()
  expect moderator.cutoffs == Cutoffs.of(0.1, 0.9)
    and report.load == 0.52
    and report.conflict is none
}

test "with the error targets first, a conflict is reported and the review goes ahead" {
  var moderator = with_doubtful_items(Policy { ..fifth_audited, capacity: 0.519999 })
  report = moderator.retune()
  expect report.conflict == Conflict { needed: 0.52, available: 0.519999 }
  expect moderator.cutoffs == Cutoffs.of(0.1, 0.9) and report.load == 0.52
  expect feed(edit moderator, 100, 0.5, none).size == 100
}

test "with capacity first, a conflict is reported and a region goes over its target" {
  var moderator =
    with_doubtful_items(Policy { ..fifth_audited, capacity: 0.4, priority: :capacity })
  report = moderator.retune()
  expect report.conflict == Conflict { needed: 0.52, available: 0.4 }
  expect moderator.cutoffs == Cutoffs.of(0.1, 0.6)
    and report.load == 0.36
    and report.review_chance == 1
  expect report.accept_errors.rate == 0.1 and report.reject_errors.bound <= 0.05
}

test "the regions go back within their targets when there's room again" {
  var moderator =
    with_doubtful_items(Policy { ..fifth_audited, capacity: 0.4, priority: :capacity })
  _ = moderator.retune()
  report = moderator.set_policy(Policy { ..moderator.policy, capacity: 0.6 })
  expect report.conflict is none and moderator.cutoffs == Cutoffs.of(0.1, 0.9)
}

test "capacity doesn't open a region without verdicts, and the excess is deferred" {
  var moderator = Tuner.new(Policy { ..fifth_audited, capacity: 0.3, priority: :capacity }, 1)
  expect 1100 <= feed(edit moderator, 4000, 0.9, none).size <= 1300
  report = moderator.retune()
  expect report.cutoffs == Cutoffs.closed()
    and report.conflict == Conflict { needed: 1, available: 0.3 }
  expect report.review_chance == 0.3 and report.load == 0.3
}

test "a target of 0 closes its region, even with capacity first" {
  var moderator = started(fifth_audited)
  report = moderator.set_policy(Policy {
    ..fifth_audited,
    reject_error_target: 0,
    capacity: 0.3,
    priority: :capacity,
  })

  expect moderator.cutoffs == Cutoffs.of(none, 0.9) and report.review_chance == 0.4
}

// Has every item reviewed, and then puts the capacity first. Each row is a score, with how many of
// its items are accepted and how many are rejected.
fn report_in_conflict(rows: [(F64, Int, Int)], targets: (Share, Share), capacity: Share) -> Report {
  policy = Policy {
    accept_error_target: targets.0,
    reject_error_target: targets.1,
    capacity: 1,
    priority: :error_targets,
  }

  var moderator = Tuner.new(policy, 1)
  for (score, good, bad) in rows {
    feed(edit moderator, good, score, :accept)
    feed(edit moderator, bad, score, :reject)
  }

  report = moderator.set_policy(Policy { ..policy, capacity, priority: :capacity })
  expect report.conflict is not none and moderator.retune() == report
  report
}

const one_doubtful_score: List<(F64, Int, Int)> = [(0.9, 600, 0), (0.7, 190, 10), (0.3, 0, 200)]

test "a region that's over its target hands scores back to idle reviewers, even if its bound rises" {
  capacity: Share = each(0.5, 0.43)
  report = report_in_conflict(one_doubtful_score, (0.01, 0), capacity)
  expect report.cutoffs == Cutoffs.of(none, 0.9) and report.load == 0.43
  expect report.accept_errors == Errors { rate: 0, bound: 0.111203 } and report.review_chance == 1
  expect report.conflict == Conflict { needed: 1, available: capacity }
}

test "a region keeps the scores that reviewers have no room for" {
  (capacity, review_chance, load): (Share, Share, Share) = each((0.42, 1, 0.24), (0.2, 0.8, 0.2))
  report = report_in_conflict(one_doubtful_score, (0.01, 0), capacity)
  expect report.cutoffs == Cutoffs.of(none, 0.7)
  expect report.accept_errors == Errors { rate: 0.0125, bound: 0.104966 }
  expect report.review_chance == review_chance and report.load == load
}

const two_doubtful_scores: List<(F64, Int, Int)> = [
  (0.9, 400, 0),
  (0.7, 96, 4),
  (0.3, 4, 96),
  (0.1, 0, 400),
]

test "the region that's further over its target hands back first, or acceptance on a tie" {
  (targets, cutoffs): ((Share, Share), Cutoffs?) = each(
    ((0.01, 0.02), Cutoffs.of(0.3, 0.9)),
    ((0.01, 0.01), Cutoffs.of(0.3, 0.9)),
    ((0.02, 0.01), Cutoffs.of(0.1, 0.7)),
  )
  report = report_in_conflict(two_doubtful_scores, targets, capacity: 0.15)
  expect report.cutoffs == cutoffs and report.load == 0.145
}

test "both regions hand scores back if there's room" {
  report = report_in_conflict(two_doubtful_scores, (0.01, 0.02), capacity: 0.25)
  expect report.cutoffs == Cutoffs.of(0.1, 0.9) and report.load == 0.24
}

test "a region whose bound meets its target hands nothing back" {
  report = report_in_conflict(two_doubtful_scores, (0.01, 0.15), capacity: 0.25)
  expect report.cutoffs == Cutoffs.of(0.3, 0.9) and report.load == 0.145
  expect report.reject_errors.bound == 0.143749 and report.conflict?.needed == 0.525
}

test "acceptance hands back first if both rates are exactly as far over their targets" {
  policy = Policy {
    accept_error_target: 0.002,
    reject_error_target: 0.001,
    capacity: 0.725,
    priority: :error_targets,
    audit_share: 0.5,
    load_window: 20_000,
  }

  var moderator = Tuner.new(policy, 1)
  feed_tickets(edit moderator, 842, 0.9, :accept)
  feed_tickets(edit moderator, 158, 0.9, :reject)
  feed_tickets(edit moderator, 9000, 0.8, :accept)
  feed_tickets(edit moderator, 921, 0.1, :reject)
  feed_tickets(edit moderator, 79, 0.1, :accept)
  feed_tickets(edit moderator, 9000, 0.2, :reject)
  report = moderator.set_policy(Policy { ..policy, priority: :capacity })
  expect report.cutoffs == Cutoffs.of(0.2, 0.9)
}
