// Tries to widen a region into scores that the verdicts don't back.
import random
import tuner { Cutoffs, Policy, Share, Tuner, Verdict }
import ./helpers {
  all_audited, feed, feed_tickets, feed_withdrawn, fifth_audited, heavier, lighter, readme_item,
  readme_policy, started, with_weighted_tickets, withdraw_all,
}

// Returns a tuner that accepts from 0.9, with plenty of room left in its target. Its next step
// takes 30 agreeing verdicts. It has some at 0.89, and a stray one at 0.1.
fn with_stray_verdict(near: Int = 29) -> Tuner {
  var moderator = Tuner.new(Policy { ..fifth_audited, reject_error_target: 0 }, 1)
  feed(edit moderator, 2000, 0.9, :accept)
  expect moderator.retune().cutoffs.accept_from == 0.9
  feed(edit moderator, near, 0.89, :accept)
  feed(edit moderator, 1, 0.1, :accept)
  moderator
}

test "a stray verdict doesn't carry a region past scores that reviewers rejected" {
  var moderator = with_stray_verdict(near: each(29, 28))
  feed(edit moderator, each(2, 60, 120), 0.3, :reject)
  expect moderator.retune().cutoffs.accept_from == 0.9
}

test "a stray verdict doesn't carry a region past scores that reviewers haven't answered" {
  var moderator = with_stray_verdict()
  feed(edit moderator, 30, 0.3, none)
  expect moderator.retune().cutoffs.accept_from == 0.9
}

test "a stray verdict doesn't carry a region past scores whose tickets were withdrawn" {
  var moderator = with_stray_verdict(near: each(29, 28))
  feed_withdrawn(edit moderator, 30, 0.3)
  expect moderator.retune().cutoffs.accept_from == 0.9
}

test "with capacity first, scores that reviewers rejected are deferred, and not accepted" {
  var moderator = with_stray_verdict()
  feed(edit moderator, 1000, 0.3, :reject)
  report = moderator.set_policy(Policy { ..moderator.policy, capacity: 0.3, priority: :capacity })
  expect report.cutoffs.accept_from == 0.9 and report.review_chance < 1 and report.load <= 0.3
}

// README.md gives this case, under "Widening".
test "a step with enough verdicts can cross scores that no ticket has had" {
  (near, cutoff) = each((29, 0.1), (28, 0.9))
  var moderator = with_stray_verdict(near)
  expect moderator.retune().cutoffs.accept_from == cutoff
}

test "a region doesn't cross scores that reviewers all rejected, though its target has room" {
  var moderator =
    Tuner.new(Policy { ..all_audited, accept_error_target: 0.01, reject_error_target: 0.01 }, 1)
  feed(edit moderator, 90_000, 0.9, :accept)
  feed(edit moderator, 400, 0.8, :reject)
  feed(edit moderator, 400, 0.7, :accept)
  expect moderator.retune().cutoffs.accept_from == 0.9
}

test "30 errors stop acceptance from widening, at one score or at many" {
  var moderator = started()
  spacing = each(0, 1)
  for at in 0..30 {
    feed(edit moderator, 1, F64(800 + at * spacing) / 1000.0, :reject)
  }

  feed(edit moderator, 60, 0.7, :accept)
  expect moderator.retune().cutoffs == Cutoffs.of(0.1, 0.9)
}

test "30 errors stop rejection from widening" {
  var moderator = started()
  feed(edit moderator, 30, 0.2, :accept)
  feed(edit moderator, 60, 0.3, :reject)
  expect moderator.retune().cutoffs == Cutoffs.of(0.1, 0.9)
}

test "a region crosses scores whose errors lead by 29" {
  (wrong, right) = each((29, 0), (30, 1))
  var moderator = started()
  feed(edit moderator, wrong, 0.8, :reject)
  feed(edit moderator, right, 0.8, :accept)
  feed(edit moderator, 60, 0.7, :accept)
  expect moderator.retune().cutoffs == Cutoffs.of(0.1, 0.7)
}

test "a region widens short of the scores that stop it" {
  var moderator = started()
  feed(edit moderator, 30, 0.8, :reject)
  feed(edit moderator, 60, 0.7, :accept)
  feed(edit moderator, 40, 0.85, :accept)
  expect moderator.retune().cutoffs == Cutoffs.of(0.1, 0.85)
}

test "overdue tickets stop a region as disagreeing verdicts do" {
  (lost, cutoff) = each((30, 0.9), (29, 0.7))
  var moderator = started()
  feed(edit moderator, lost, 0.8, none)
  feed(edit moderator, 60, 0.7, :accept)
  report = moderator.retune()
  expect report.overdue == lost and report.cutoffs.accept_from == cutoff
}

test "withdrawing one of 30 overdue tickets lets a region cross the rest" {
  var moderator = started()
  lost = feed(edit moderator, 30, 0.8, none)
  feed(edit moderator, 60, 0.7, :accept)
  stopped = moderator.retune()
  expect stopped.cutoffs == Cutoffs.of(0.1, 0.9) and stopped.overdue == 30

  moderator.withdraw(lost[0])
  report = moderator.retune()
  expect report.cutoffs == Cutoffs.of(0.1, 0.7) and report.overdue == 29 and report.withdrawn == 1
}

test "the lead of 30 errors doesn't follow min_verdicts" {
  (min_verdicts, wrong, cutoff): (Size, Size, F64) = each((5, 29, 0.7), (60, 30, 0.9))
  var moderator = started(Policy { ..all_audited, min_verdicts })
  feed(edit moderator, wrong, 0.8, :reject)
  feed(edit moderator, 60, 0.7, :accept)
  expect moderator.retune().cutoffs.accept_from == cutoff
}

test "30 errors at the safest score keep a region closed, until one is corrected" {
  var moderator = Tuner.new(all_audited, 1)
  rejected = feed(edit moderator, 30, 0.99, :reject)
  feed(edit moderator, 1000, 0.9, :accept)
  expect moderator.retune().cutoffs == Cutoffs.closed()

  moderator.record(rejected[0], :accept)
  report = moderator.retune()
  expect report.cutoffs.accept_from == 0.9 and report.accept_errors.rate == 0.028156
}

test "a held verdict neither adds to the errors' lead nor takes from it" {
  (wrong, cutoff) = each((30, 0.9), (29, 0.7))
  var moderator = started()
  feed(edit moderator, 60, 0.7, :accept)
  feed(edit moderator, wrong, 0.8, :reject)
  feed(edit moderator, 1, 0.5, none)
  feed(edit moderator, 5, 0.8, :accept)
  expect moderator.retune().cutoffs.accept_from == cutoff
}

test "errors that a region already holds don't stop it" {
  var moderator = started()
  feed(edit moderator, 40, 0.95, :reject)
  feed(edit moderator, 60, 0.7, :accept)
  expect moderator.retune().cutoffs.accept_from == 0.7
}

test "with the README's scores the wrong way round, no bad item is accepted" {
  set_time_limit(120s)
  var moderator = Tuner.new(readme_policy, 1), world = random.new(1)
  for _ in 0..10 {
    for _ in 0..10_000 {
      (score, truth) = readme_item(edit world)
      feed(edit moderator, 1, -score, truth)
    }

    report = moderator.retune()
    expect report.cutoffs == Cutoffs.closed() and report.conflict is not none
  }
}

test "withdrawing doesn't let a region widen on one verdict in 200 tickets" {
  var moderator = started()
  feed_withdrawn(edit moderator, 199, 0.5)
  feed(edit moderator, 1, 0.5, :accept)
  feed(edit moderator, 29, 0.89, :accept)
  feed(edit moderator, 60, 0.9, :accept)
  report = moderator.retune()
  expect report.cutoffs.accept_from == 0.9 and report.withdrawn == 199 and report.overdue == 0
}

test "a region widens if half of the tickets agree, counting the withdrawn ones" {
  (withdrawn, cutoff) = each((100, 0.5), (101, 0.9))
  var moderator = started()
  feed_withdrawn(edit moderator, withdrawn, 0.5)
  feed(edit moderator, 100, 0.5, :accept)
  expect moderator.retune().cutoffs.accept_from == cutoff
}

test "a withdrawn ticket counts against a widening until it leaves the window" {
  var moderator = started(Policy { ..all_audited, window: 3000 })
  lost = feed(edit moderator, 101, 0.5, none)
  feed(edit moderator, 100, 0.5, :accept)
  withdraw_all(edit moderator, lost)
  feed(edit moderator, 1400, 0.1, :reject)
  feed(edit moderator, 1399, 0.9, :accept)
  stopped = moderator.retune()
  expect stopped.cutoffs == Cutoffs.of(0.1, 0.9) and stopped.withdrawn == 101

  feed(edit moderator, 1, 0.9, :accept)
  report = moderator.retune()
  expect report.cutoffs == Cutoffs.of(0.1, 0.5) and report.withdrawn == 100
}

test "withdrawn tickets aren't errors, so they don't make a range bad" {
  var moderator = started()
  feed_withdrawn(edit moderator, 100, 0.8)
  feed(edit moderator, 100, 0.7, :accept)
  report = moderator.retune()
  expect report.cutoffs.accept_from == 0.7 and report.accept_errors.rate == 0
}

test "a region doesn't widen back into a score that its audits show to be mostly wrong" {
  set_time_limit(120s)
  (accepted, cutoff) = each((60, 0.9), (539, 0.9), (540, 0.5))
  var moderator = Tuner.new(Policy { ..readme_policy, priority: :error_targets }, each(1, 2, 3))
  feed(edit moderator, 20_000, 0.9, :accept)
  feed(edit moderator, accepted, 0.5, :accept)
  expect moderator.retune().cutoffs.accept_from == 0.5

  // These stand for 540 items.
  feed_tickets(edit moderator, 27, 0.5, :reject)
  expect moderator.retune().cutoffs.accept_from == 0.9
  feed(edit moderator, 70_000, 0.9, :accept)
  expect moderator.retune().cutoffs.accept_from == cutoff
}

// Whether acceptance opens on these tickets at 0.5, with no target in the way.
fn opens_on(rows: [(Size, Share, Verdict)], min_verdicts: Size = 1) -> Bool {
  var moderator = with_weighted_tickets(0.5, rows)
  open = Policy { ..all_audited, accept_error_target: 1, reject_error_target: 0, min_verdicts }
  moderator.set_policy(open).cutoffs.accept_from == 0.5
}

test "exactly half of the weight is enough, though the weights aren't whole numbers" {
  (wrong, chance): (Size, Share) = each((7, 0.07), (3, 0.03), (11, 0.11), (29, 0.29))
  expect opens_on([(wrong, chance, :reject), (100, 1, :accept)])
  expect not opens_on([(wrong, chance, :reject), (99, 1, :accept)])
  expect opens_on([(100, chance, :accept), (100, chance, :reject)])
}

test "a hair under half of the weight isn't enough" {
  (agreeing, disagreeing, opens) = each((lighter, heavier, false), (heavier, lighter, true))
  rows = agreeing.map(((count, chance)) => (count, chance, Verdict.accept))
    + disagreeing.map(((count, chance)) => (count, chance, Verdict.reject))
  expect opens_on(rows) == opens
}

test "heavy verdicts don't make up for being too few" {
  expect opens_on([(5, 0.05, :accept), (5, 1, :reject)], min_verdicts: 5)
  expect not opens_on([(5, 0.05, :accept), (6, 1, :reject)], min_verdicts: 5)
  expect not opens_on([(4, 0.05, :accept)], min_verdicts: 5)
}
