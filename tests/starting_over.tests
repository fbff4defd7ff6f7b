// Drops every item at once, as a caller does when the scorer has been replaced.
import bytes
import tuner { Conflict, Cutoffs, Policy, Report, Tuner }
import ./helpers { expect_expired, load, make_start, watchful }

fn first_report(policy: Policy) -> Report {
  var fresh = Tuner.new(policy, 2)
  fresh.retune()
}

test "starting over drops every item, and the tickets' numbers carry on" {
  policy = Policy { ..watchful, recent_window: each(200, none) }
  var moderator = Tuner.new(policy, 1)
  tickets = make_start(edit moderator)
  report = moderator.start_over()
  expect report == Report { ..first_report(policy), dropped: 2000 }
  expect report.cutoffs == Cutoffs.closed() and report.load == 1

  moderator = load(bytes.encode(moderator))
  expect moderator.policy == policy and moderator.retune() == first_report(policy)
  expect moderator.submit(0.9) is :review(ticket) and ticket.number == 2000
  expect_expired(moderator, tickets, 2000)
}

test "with capacity first, starting over defers what reviewers have no room for" {
  policy = Policy { ..watchful, capacity: 0.25, priority: :capacity, audit_share: 0.05 }
  var moderator = Tuner.new(watchful, 1)
  dropped = if each(false, true) { make_start(edit moderator).size } else { 0 }
  _ = moderator.set_policy(policy)
  report = moderator.start_over()
  expect report == Report { ..first_report(policy), dropped }
  expect report.review_chance == 0.25 and report.load == 0.25
  expect report.conflict == Conflict { needed: 1, available: 0.25 }
}

test "starting over doesn't restart the draws" {
  var kept =
    Tuner.new(Policy { ..watchful, capacity: 0.5, priority: :capacity, audit_share: 0.5 }, 1)
  for _ in 0..10 { _ = kept.submit(0.5) }
  var cleared = copy kept
  expect cleared.start_over().dropped == 10
  for _ in 0..100 { expect cleared.submit(0.5) == kept.submit(0.5) }
}
