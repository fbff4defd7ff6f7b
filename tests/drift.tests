// Checks for drift, and drops the older items when there is some.
import bytes
import tuner { Confidence, Conflict, Cutoffs, DriftCheck, Policy, Report, Tuner }
import ./helpers { expect_expired, feed, gone_bad, load, started, watchful }

test "a recent window has to be shorter than the window" {
  too_long = Policy { ..watchful, window: 100_000, recent_window: each(100_000, 100_001) }
  expect Tuner.new(too_long, 1) fails :recent_window_exceeds_window

  var moderator = started(watchful)
  before = bytes.encode(moderator)
  expect moderator.set_policy(too_long) fails :recent_window_exceeds_window
  expect bytes.encode(moderator) == before

  longest = Policy { ..too_long, recent_window: 99_999 }
  expect Tuner.new(longest, 1) succeeds
  expect moderator.set_policy(longest) succeeds
}

const no_tickets = DriftCheck {
  tickets: 0,
  unanswered: 0,
  disagreed: none,
  floor: 0,
  has_drifted: false,
}

const fifth_wrong = DriftCheck {
  tickets: 200,
  unanswered: 0,
  disagreed: 0.2,
  floor: 0.133081,
  has_drifted: true,
}

test "drift drops the older items for good, and their tickets expire" {
  var (moderator, tickets) = gone_bad(40)
  report = moderator.retune()
  expect report.accept_drift == fifth_wrong and report.reject_drift == no_tickets
  expect report.dropped == 2000 and report.cutoffs == Cutoffs.closed()

  if each(false, true) { moderator = load(bytes.encode(moderator)) }
  expect moderator.policy == watchful
  expect_expired(moderator, tickets, 2000)
  expect moderator.retune()
    == Report { ..report, accept_drift: none, reject_drift: none, dropped: 0 }
}

test "drift in the rejection region drops the older items too" {
  var moderator = started(watchful)
  feed(edit moderator, 160, 0.1, :reject)
  feed(edit moderator, 40, 0.1, :accept)
  report = moderator.retune()
  expect report.accept_drift == no_tickets and report.reject_drift == fifth_wrong
  expect report.dropped == 2000 and report.cutoffs == Cutoffs.closed()
}

test "with no recent window, nothing is checked or dropped" {
  var (moderator, _) = gone_bad(40, Policy { ..watchful, recent_window: none })
  report = moderator.retune()
  expect report.accept_drift is none and report.reject_drift is none and report.dropped == 0
  expect report.cutoffs == Cutoffs.of(0.1, 0.9) and report.accept_errors.rate == 0.033334
}

test "one verdict takes the floor over the target, at any confidence" {
  policy = Policy { ..watchful, confidence: each(Confidence.all) }
  var over = gone_bad(32, policy).0, under = gone_bad(31, policy).0
  drifted = over.retune()
  expect drifted.accept_drift == DriftCheck { ..fifth_wrong, disagreed: 0.16, floor: 0.101608 }
  expect drifted.dropped == 2000

  steady = under.retune()
  expect steady.accept_drift?.floor == 0.097736 and steady.dropped == 0
  expect steady.cutoffs == Cutoffs.of(0.1, 0.9) and steady.accept_errors.rate == 0.025834
}

test "verdicts that disagree show drift while earlier tickets are unanswered" {
  var moderator = started(watchful)
  feed(edit moderator, 160, 0.9, none)
  feed(edit moderator, 40, 0.9, :reject)
  report = moderator.retune()
  expect report.accept_drift == DriftCheck { ..fifth_wrong, unanswered: 160 }
  expect report.dropped == 2000
}

test "unanswered tickets don't look like drift, even when they're overdue and close a region" {
  (patience, overdue, cutoffs): (Size, Size, Cutoffs?) =
    each((10_000, 0, Cutoffs.of(0.1, 0.9)), (50, 150, Cutoffs.of(0.1, none)))
  var moderator = started(Policy { ..watchful, patience })
  feed(edit moderator, 169, 0.9, none)
  feed(edit moderator, 31, 0.9, :reject)
  report = moderator.retune()
  expect report.accept_drift?.floor == 0.097736 and report.dropped == 0
  expect report.overdue == overdue and report.cutoffs == cutoffs
}

test "a region that was known to be as bad hasn't drifted when its target is lowered" {
  var moderator = Tuner.new(Policy { ..watchful, accept_error_target: 0.3 }, 1)
  feed(edit moderator, 160, 0.9, :accept)
  feed(edit moderator, 40, 0.9, :reject)
  older = moderator.retune()
  expect older.cutoffs.accept_from == 0.9 and older.accept_errors.bound == 0.258543

  feed(edit moderator, 160, 0.9, :accept)
  feed(edit moderator, 40, 0.9, :reject)
  report = moderator.set_policy(watchful)
  expect report.accept_drift == DriftCheck { ..fifth_wrong, has_drifted: false }
  expect report.dropped == 0 and report.cutoffs == Cutoffs.closed()
}

// Accepts from 0.7 on the strength of the older items, while half of the recent ones there are bad.
fn gone_bad_at_the_edge() -> Tuner {
  var moderator = Tuner.new(Policy { ..watchful, audit_share: 0.5, recent_window: 400 }, 1)
  feed(edit moderator, 500, 0.9, :accept)
  feed(edit moderator, 500, 0.7, :accept)
  inner = feed(edit moderator, 200, 0.9, none)
  edge = feed(edit moderator, 200, 0.7, none)
  expect moderator.retune().cutoffs.accept_from == 0.7
  for ticket in inner + edge[..100] { moderator.record(ticket, :accept) }
  for ticket in edge[100..] { moderator.record(ticket, :reject) }
  moderator
}

test "after drift, a region narrows to what the recent items show is safe" {
  var moderator = gone_bad_at_the_edge()
  report = moderator.retune()
  expect report.accept_drift
    == DriftCheck { ..fifth_wrong, tickets: 400, disagreed: 0.25, floor: 0.173388 }
  expect report.dropped == 1000 and report.cutoffs == Cutoffs.of(none, 0.9)
  expect report.accept_errors.bound == 0.035412 and report.load == 0.75
}

test "after drift, capacity still comes first if it was declared so" {
  var moderator = gone_bad_at_the_edge()
  report = moderator.set_policy(Policy { ..moderator.policy, capacity: 0.6, priority: :capacity })
  expect report.dropped == 1000 and report.cutoffs == Cutoffs.of(none, 0.7)
  expect report.accept_errors.rate == 0.25 and report.load == 0.5
  expect report.conflict == Conflict { needed: 0.75, available: 0.6 }
}

test "items that leave a smaller window aren't counted as stale" {
  var (moderator, tickets) = gone_bad(40, Policy { ..watchful, patience: 50 })
  expect moderator.set_policy(Policy { ..moderator.policy, window: 1700 }).dropped == 1500
  expect_expired(moderator, tickets, 2000)
}

test "correcting the verdicts that showed drift doesn't bring the older items back" {
  var (moderator, tickets) = gone_bad(40)
  _ = moderator.retune()
  for ticket in tickets[2000..] { moderator.record(ticket, :accept) }
  expect moderator.retune().cutoffs == Cutoffs.of(none, 0.9)
  expect_expired(moderator, tickets, 2000)
}
