// Retunes on a full window of a million items with distinct scores, which no test can afford.
import bytes
import random
import tuner { Policy, Ticket, Tuner, Verdict }

const window = 1_000_000

// Good items score around 1, and bad ones around 0. Every ticket is answered at once.
fn fill(edit moderator: Tuner, edit rng: random.Rng) {
  for _ in 0..window {
    (truth, mean) = if rng.chance(0.5) { (Verdict.accept, 1.0) } else { (Verdict.reject, 0.0) }
    if moderator.submit(mean + 0.3 * rng.normal()) is :audit(_, ticket) | :review(ticket) {
      moderator.record(ticket, truth)
    }
  }
}

fn main() -> u8 {
  policy = Policy {
    accept_error_target: 0.01,
    reject_error_target: 0.01,
    capacity: 1,
    priority: :error_targets,
    window,
  }

  var moderator = Tuner.new(policy, seed: 1), rng = random.new(2)

  // The first window is all reviewed, and the second is mostly audits.
  for _ in 0..2 {
    fill(edit moderator, edit rng)
    started = Clock.monotonic()
    report = moderator.retune()
    accept_from = report.cutoffs.accept_from else F64.infinity()
    reject_up_to = report.cutoffs.reject_up_to else -F64.infinity()
    Console.print("{reject_up_to} to {accept_from}, in {Clock.monotonic() - started}")

    // By the normal distribution, the true errors reach 1% at 0.718 and at 0.282.
    if not (0.718 <= accept_from <= 0.8 and 0.2 <= reject_up_to <= 0.282) { return 1 }
  }

  // These targets need more review than there is, and what's spare is handed back to the reviewers.
  started = Clock.monotonic()
  report = moderator.set_policy(Policy {
    ..policy,
    accept_error_target: 0.001,
    reject_error_target: 0.001,
    capacity: 0.2,
    priority: :capacity,
  })

  Console.print("a load of {report.load}, in {Clock.monotonic() - started}")
  if report.conflict is none or report.review_chance < 1 { return 1 }
  if not (0.199 <= report.load <= 0.2) { return 1 }
  if drops_stale_items(edit moderator, policy)
      and withdraws_every_ticket(edit moderator)
      and widens_on_ties(policy) {
    0
  } else {
    1
  }
}

// Both regions go wrong on the latest items, so that each has to be compared with its older ones.
fn drops_stale_items(edit moderator: Tuner, policy: Policy) -> Bool {
  recent = window / 10
  if moderator.set_policy(Policy { ..policy, recent_window: recent }).dropped > 0 { return false }
  for at in 0..recent {
    (score, truth) = if at % 2 == 0 { (1.0, Verdict.reject) } else { (0.0, Verdict.accept) }
    if moderator.submit(score) is :audit(_, ticket) | :review(ticket) {
      moderator.record(ticket, truth)
    }
  }

  started = Clock.monotonic()
  report = moderator.retune()
  Console.print("{report.dropped} dropped, in {Clock.monotonic() - started}")
  report.accept_drift?.has_drifted == true
    and report.reject_drift?.has_drifted == true
    and report.dropped == window - recent
    and moderator.start_over().dropped == recent
}

// The regions are closed, so a whole window of items gets tickets. Nobody answers any of them.
fn withdraws_every_ticket(edit moderator: Tuner) -> Bool {
  var tickets = List<Ticket>()
  for at in 0..window {
    if moderator.submit(F64(at)) is :review(ticket) { tickets.push(ticket) }
  }

  started = Clock.monotonic()
  for ticket in tickets { moderator.withdraw(ticket) }
  report = moderator.retune()
  Console.print("{report.withdrawn} withdrawn, in {Clock.monotonic() - started}")
  var loaded = bytes.try_decode<Tuner>(bytes.encode(moderator)) else return false
  report.withdrawn == window and report.overdue == 0 and loaded.retune() == report
}

// Every score has one agreeing verdict and one error, with a weight that isn't a whole number. So
// each step and the rate are exact ties, which only exact arithmetic can settle.
fn widens_on_ties(policy: Policy) -> Bool {
  // With both regions closed and capacity first, the chance of review is the capacity.
  closed = Policy {
    ..policy,
    accept_error_target: 0,
    reject_error_target: 0,
    capacity: 0.999,
    priority: :capacity,
  }

  var moderator = Tuner.new(closed, seed: 1), sent = 0
  while sent < 990_000 {
    :review(ticket) = moderator.submit(-F64(sent / 2)) else continue
    moderator.record(ticket, if sent % 2 == 0 { :reject } else { :accept })
    sent += 1
  }

  started = Clock.monotonic()
  report = moderator.set_policy(Policy { ..closed, accept_error_target: 1 })
  Console.print("ties at every score, in {Clock.monotonic() - started}")
  report.cutoffs.accept_from == -494_999.0 and report.accept_errors.rate == 0.5
}
