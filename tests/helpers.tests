// What the tests of a whole tuner share. The model in rules.tests uses none of it.
import bytes
import random
import tuner { Cutoffs, Decision, Policy, Share, Ticket, Tuner, Verdict }

// Every item gets a ticket, so any seed will do.
pub const all_audited = Policy {
  accept_error_target: 0.1,
  reject_error_target: 0.1,
  capacity: 1,
  priority: :error_targets,
  audit_share: 1,
  patience: 50,
}

// The same, but it checks for drift, and none of a short test's tickets goes overdue.
pub const watchful = Policy { ..all_audited, patience: 10_000, recent_window: 200 }

// One automatic decision in five gets a ticket, and the window is short enough to fill.
pub const fifth_audited = Policy {
  accept_error_target: 0.05,
  reject_error_target: 0.05,
  capacity: 1,
  priority: :error_targets,
  audit_share: 0.2,
  window: 4000,
  patience: 100,
}

// The policy in README.md's example.
pub const readme_policy = Policy {
  accept_error_target: 0.01,
  reject_error_target: 0.02,
  capacity: 0.25,
  priority: :capacity,
}

// Returns the next item of the stream in README.md's example, as its score and what it deserves.
pub fn readme_item(edit world: random.Rng, spread: F64 = 0.1) -> (F64, Verdict) {
  (truth, mean) = if world.chance(0.6) { (Verdict.accept, 0.7) } else { (Verdict.reject, 0.3) }
  (mean + spread * world.normal(), truth)
}

pub fn ticket_of(decision: Decision) -> Ticket? {
  match decision {
    :audit(_, ticket) | :review(ticket) => ticket
    :automatic(_) | :deferred => none
  }
}

// Submits some items, and has a reviewer give this verdict on each one that's sent, if there is a
// verdict. Returns their tickets.
pub fn feed(
  edit moderator: Tuner,
  count: Size,
  score: F64,
  verdict: Verdict?,
) -> ignorable List<Ticket> {
  must_send = moderator.policy.audit_share == 1
    or (moderator.policy.priority is :error_targets and moderator.cutoffs.region(score) is :review)
  var tickets = List<Ticket>()
  for _ in 0..count {
    ticket = ticket_of(moderator.submit(score)) else continue
    tickets.push(ticket)
    if verdict is some(given) { moderator.record(ticket, given) }
  }

  expect tickets.size == count or not must_send
  tickets
}

// Submits items until this many have tickets, and gives each of those this verdict.
pub fn feed_tickets(edit moderator: Tuner, count: Size, score: F64, verdict: Verdict) {
  var sent = 0
  while sent < count { sent += feed(edit moderator, 1, score, verdict).size }
}

pub fn withdraw_all(edit moderator: Tuner, tickets: [Ticket]) {
  for ticket in tickets { moderator.withdraw(ticket) }
}

// Submits some items, and withdraws their tickets.
pub fn feed_withdrawn(edit moderator: Tuner, count: Size, score: F64) {
  tickets = feed(edit moderator, count, score, none)
  withdraw_all(edit moderator, tickets)
}

// "The start" gives a new tuner 1,000 good items at 0.9 and then 1,000 bad ones at 0.1, and
// retunes, which opens both regions. Returns their tickets.
pub fn make_start(edit moderator: Tuner) -> ignorable List<Ticket> {
  good = feed(edit moderator, 1000, 0.9, :accept)
  bad = feed(edit moderator, 1000, 0.1, :reject)
  report = moderator.retune()
  expect report.cutoffs == Cutoffs.of(0.1, 0.9) and report.dropped == 0
  good + bad
}

// Returns a tuner that has made the start.
pub fn started(policy: Policy = all_audited, seed: Int = 1) -> Tuner {
  var moderator = Tuner.new(policy, seed)
  make_start(edit moderator)
  moderator
}

// Leaves 200 tickets at 0.9 unanswered until they're all overdue, and returns them.
pub fn lose_tickets(edit moderator: Tuner) -> List<Ticket> {
  lost = feed(edit moderator, 200, 0.9, none)
  feed(edit moderator, 100, 0.1, :reject)
  lost
}

// Makes the start. Then this many of 200 more items at 0.9 are rejected, and the rest are accepted.
// Returns the tuner, and all the tickets that it has issued.
pub fn gone_bad(wrong: Size, policy: Policy = watchful) -> (Tuner, List<Ticket>) {
  var moderator = Tuner.new(policy, 1)
  var tickets = make_start(edit moderator)
  tickets += feed(edit moderator, 200 - wrong, 0.9, :accept)
  tickets += feed(edit moderator, wrong, 0.9, :reject)
  (moderator, tickets)
}

// Returns a tuner whose regions are closed, and whose tickets all have this score. Each row is a
// number of tickets, the chance that they were sent with, and their verdict.
pub fn with_weighted_tickets(score: F64, rows: [(Size, Share, Verdict)]) -> Tuner {
  // With both regions closed and capacity first, the chance of review is the capacity.
  closed = Policy {
    ..all_audited,
    accept_error_target: 0,
    reject_error_target: 0,
    priority: :capacity,
    audit_share: 0.01,
  }

  var moderator = Tuner.new(closed, 1)
  for (count, chance, verdict) in rows {
    _ = moderator.set_policy(Policy { ..closed, capacity: chance })
    feed_tickets(edit moderator, count, score, verdict)
  }

  moderator
}

// Two sets of tickets, as counts and chances. Their weights differ by under two parts in 10^18,
// which is too little for a float to tell.
pub const lighter: List<(Size, Share)> = [(3, 0.999998), (1, 1)]
pub const heavier: List<(Size, Share)> = [(1, 0.999997), (3, 0.999999)]

pub fn load(saved: [u8]) -> Tuner {
  bytes.try_decode<Tuner>(saved) else panic("it's a whole save")
}

pub fn load_ticket(stored: [u8]) -> Ticket {
  bytes.try_decode<Ticket>(stored) else panic("it's a whole ticket")
}

pub fn expect_taken(edit moderator: Tuner, tickets: [Ticket], verdict: Verdict) {
  for ticket in tickets { expect moderator.record(ticket, verdict) succeeds }
}

// Expects that these tickets can't be answered or withdrawn, and that trying changes nothing.
pub fn expect_unknown(edit moderator: Tuner, tickets: [Ticket]) {
  before = bytes.encode(moderator)
  for ticket in tickets {
    expect moderator.record(ticket, :accept) fails :unknown
    expect moderator.withdraw(ticket) fails :unknown
  }

  expect bytes.encode(moderator) == before
}

// Expects that this many of the first tickets have expired, and that the rest can be answered.
pub fn expect_expired(moderator: Tuner, tickets: [Ticket], count: Size) {
  var tried = copy moderator
  for ticket in tickets[..count] { expect tried.record(ticket, :accept) fails :expired }
  for ticket in tickets[count..] { expect tried.record(ticket, :accept) succeeds }
}
