// Tries to widen a region into scores that the verdicts don't back.
import random
import tuner { Cutoffs, Policy, Share, Ticket, Tuner, Verdict }

// Every item gets a ticket, so any seed will do.
const usual = Policy {
  accept_error_target: 0.1,
  reject_error_target: 0.1,
  capacity: 1,
  priority: :error_targets,
  audit_share: 1,
  patience: 50,
}

const readme_policy = Policy {
  accept_error_target: 0.01,
  reject_error_target: 0.02,
  capacity: 0.25,
  priority: :capacity,
}

// Submits some items, and has a reviewer give this verdict on each one that's sent, if there is a
// verdict. Returns their tickets.
fn Tuner.feed(edit self, count: Size, score: F64, verdict: Verdict?) -> ignorable List<Ticket> {
  var tickets = List<Ticket>()
  for _ in 0..count {
    :audit(_, ticket) | :review(ticket) = @submit(score) else continue
    tickets.push(ticket)
    if verdict is some(given) { @record(ticket, given) }
  }

  tickets
}

// Has seen 1,000 good items at 0.9 and then 1,000 bad ones at 0.1, and has opened both regions.
fn started() -> Tuner {
  var moderator = Tuner.new(usual, 1)
  moderator.feed(1000, 0.9, :accept)
  moderator.feed(1000, 0.1, :reject)
  expect moderator.retune().cutoffs == Cutoffs.of(0.1, 0.9)
  moderator
}

test "a region doesn't cross scores that reviewers all rejected, though its target has room" {
  var moderator =
    Tuner.new(Policy { ..usual, accept_error_target: 0.01, reject_error_target: 0.01 }, 1)
  moderator.feed(90_000, 0.9, :accept)
  moderator.feed(400, 0.8, :reject)
  moderator.feed(400, 0.7, :accept)
  expect moderator.retune().cutoffs.accept_from == 0.9
}

test "30 errors stop acceptance from widening, at one score or at many" {
  var moderator = started()
  spacing = each(0, 1)
  for at in 0..30 { moderator.feed(1, F64(800 + at * spacing) / 1000.0, :reject) }
  moderator.feed(60, 0.7, :accept)
  expect moderator.retune().cutoffs == Cutoffs.of(0.1, 0.9)
}

test "30 errors stop rejection from widening" {
  var moderator = started()
  moderator.feed(30, 0.2, :accept)
  moderator.feed(60, 0.3, :reject)
  expect moderator.retune().cutoffs == Cutoffs.of(0.1, 0.9)
}

test "a region crosses scores whose errors lead by 29" {
  (wrong, right) = each((29, 0), (30, 1))
  var moderator = started()
  moderator.feed(wrong, 0.8, :reject)
  moderator.feed(right, 0.8, :accept)
  moderator.feed(60, 0.7, :accept)
  expect moderator.retune().cutoffs == Cutoffs.of(0.1, 0.7)
}

test "a region widens short of the scores that stop it" {
  var moderator = started()
  moderator.feed(30, 0.8, :reject)
  moderator.feed(60, 0.7, :accept)
  moderator.feed(40, 0.85, :accept)
  expect moderator.retune().cutoffs == Cutoffs.of(0.1, 0.85)
}

test "overdue tickets stop a region as disagreeing verdicts do" {
  (lost, cutoff) = each((30, 0.9), (29, 0.7))
  var moderator = started()
  moderator.feed(lost, 0.8, none)
  moderator.feed(60, 0.7, :accept)
  report = moderator.retune()
  expect report.overdue == lost and report.cutoffs.accept_from == cutoff
}

test "a held verdict neither adds to the errors' lead nor takes from it" {
  (wrong, cutoff) = each((30, 0.9), (29, 0.7))
  var moderator = started()
  moderator.feed(60, 0.7, :accept)
  moderator.feed(wrong, 0.8, :reject)
  moderator.feed(1, 0.5, none)
  moderator.feed(5, 0.8, :accept)
  expect moderator.retune().cutoffs.accept_from == cutoff
}

test "errors that a region already holds don't stop it" {
  var moderator = started()
  moderator.feed(40, 0.95, :reject)
  moderator.feed(60, 0.7, :accept)
  expect moderator.retune().cutoffs.accept_from == 0.7
}

test "with the README's scores the wrong way round, no bad item is accepted" {
  set_time_limit(120s)
  var moderator = Tuner.new(readme_policy, 1), world = random.new(1)
  for _ in 0..10 {
    for _ in 0..10_000 {
      (truth, mean) = if world.chance(0.6) { (Verdict.accept, 0.7) } else { (Verdict.reject, 0.3) }
      moderator.feed(1, -(mean + 0.1 * world.normal()), truth)
    }

    report = moderator.retune()
    expect report.cutoffs == Cutoffs.closed() and report.conflict is not none
  }
}

fn Tuner.feed_withdrawn(edit self, count: Size, score: F64) {
  for ticket in @feed(count, score, none) { @withdraw(ticket) }
}

test "withdrawing doesn't let a region widen on one verdict in 200 tickets" {
  var moderator = started()
  moderator.feed_withdrawn(199, 0.5)
  moderator.feed(1, 0.5, :accept)
  moderator.feed(29, 0.89, :accept)
  moderator.feed(60, 0.9, :accept)
  report = moderator.retune()
  expect report.cutoffs.accept_from == 0.9 and report.withdrawn == 199 and report.overdue == 0
}

test "a region widens if half of the tickets agree, counting the withdrawn ones" {
  (withdrawn, cutoff) = each((100, 0.5), (101, 0.9))
  var moderator = started()
  moderator.feed_withdrawn(withdrawn, 0.5)
  moderator.feed(100, 0.5, :accept)
  expect moderator.retune().cutoffs.accept_from == cutoff
}

test "withdrawn tickets aren't errors, so they don't make a range bad" {
  var moderator = started()
  moderator.feed_withdrawn(100, 0.8)
  moderator.feed(100, 0.7, :accept)
  report = moderator.retune()
  expect report.cutoffs.accept_from == 0.7 and report.accept_errors.rate == 0
}

// Submits items until this many have tickets, and gives each of those this verdict.
fn Tuner.feed_tickets(edit self, count: Size, score: F64, verdict: Verdict) {
  var sent = 0
  while sent < count { sent += @feed(1, score, verdict).size }
}

test "a region doesn't widen back into a score that its audits show to be mostly wrong" {
  set_time_limit(120s)
  (accepted, cutoff) = each((60, 0.9), (539, 0.9), (540, 0.5))
  var moderator = Tuner.new(Policy { ..readme_policy, priority: :error_targets }, each(1, 2, 3))
  moderator.feed(20_000, 0.9, :accept)
  moderator.feed(accepted, 0.5, :accept)
  expect moderator.retune().cutoffs.accept_from == 0.5

  // These stand for 540 items.
  moderator.feed_tickets(27, 0.5, :reject)
  expect moderator.retune().cutoffs.accept_from == 0.9
  moderator.feed(70_000, 0.9, :accept)
  expect moderator.retune().cutoffs.accept_from == cutoff
}

// Whether acceptance opens at 0.5, with no target in the way. Each row is a number of tickets at
// that score, the chance that they were sent with, and their verdict.
fn opens_on(rows: [(Size, Share, Verdict)], min_verdicts: Size = 1) -> Bool {
  // With both regions closed and capacity first, the chance of review is the capacity.
  closed = Policy {
    ..usual,
    accept_error_target: 0,
    reject_error_target: 0,
    priority: :capacity,
    audit_share: 0.01,
  }

  var moderator = Tuner.new(closed, 1)
  for (count, chance, verdict) in rows {
    _ = moderator.set_policy(Policy { ..closed, capacity: chance })
    moderator.feed_tickets(count, 0.5, verdict)
  }

  open = Policy { ..usual, accept_error_target: 1, reject_error_target: 0, min_verdicts }
  moderator.set_policy(open).cutoffs.accept_from == 0.5
}

test "exactly half of the weight is enough, though the weights aren't whole numbers" {
  (wrong, chance): (Size, Share) = each((7, 0.07), (3, 0.03), (11, 0.11), (29, 0.29))
  expect opens_on([(wrong, chance, :reject), (100, 1, :accept)])
  expect not opens_on([(wrong, chance, :reject), (99, 1, :accept)])
  expect opens_on([(100, chance, :accept), (100, chance, :reject)])
}

test "a hair under half of the weight isn't enough" {
  // These differ by under two parts in 10^18, which is too little for a float to tell.
  lighter: List<(Size, Share)> = [(3, 0.999998), (1, 1)]
  heavier: List<(Size, Share)> = [(1, 0.999997), (3, 0.999999)]
  (agreeing, disagreeing, opens) = each((lighter, heavier, false), (heavier, lighter, true))
  rows = agreeing.map(((count, chance)) => (count, chance, Verdict.accept))
    + disagreeing.map(((count, chance)) => (count, chance, Verdict.reject))
  expect opens_on(rows) == opens
}

test "heavy verdicts don't make up for being too few" {
  expect opens_on([(5, 0.05, :accept), (5, 1, :reject)], min_verdicts: 5)
  expect not opens_on([(5, 0.05, :accept), (6, 1, :reject)], min_verdicts: 5)
  expect not opens_on([(4, 0.05, :accept)], min_verdicts: 5)
}
