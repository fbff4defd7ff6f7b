// Withdraws the tickets that nobody can answer.
import bytes
import random
import tuner { Cutoffs, DriftCheck, Errors, Policy, Report, Tuner }
import ./helpers {
  all_audited, feed, feed_withdrawn, load, lose_tickets, readme_item, readme_policy, started,
  ticket_of, withdraw_all,
}

test "withdrawn tickets aren't overdue and aren't errors, so their region stays open" {
  var moderator = started()
  lost = lose_tickets(edit moderator)
  var untouched = copy moderator
  withdraw_all(edit moderator, lost)
  report = moderator.retune()
  expect report.withdrawn == 200 and report.overdue == 0 and report.cutoffs == Cutoffs.of(0.1, 0.9)
  expect report.accept_errors == Errors { rate: 0, bound: 0.003628 }

  closed = untouched.retune()
  expect closed.withdrawn == 0 and closed.overdue == 200 and closed.cutoffs == Cutoffs.of(0.1, none)
}

test "the other tickets stay overdue, and withdrawing twice or loading a save changes nothing" {
  var moderator = started()
  lost = lose_tickets(edit moderator)
  withdraw_all(edit moderator, lost[..150])
  report = moderator.retune()
  expect report.withdrawn == 150 and report.overdue == 50 and report.cutoffs == Cutoffs.of(0.1, 0.9)
  expect report.accept_errors == Errors { rate: 0.04762, bound: 0.060435 }

  withdraw_all(edit moderator, lost[..150])
  expect moderator.retune() == report
  moderator = load(bytes.encode(moderator))
  expect moderator.retune() == report
}

test "a verdict that comes after all counts as usual, and can't be withdrawn" {
  var moderator = started()
  lost = lose_tickets(edit moderator)
  withdraw_all(edit moderator, lost)
  _ = moderator.retune()
  for ticket in lost[..20] { moderator.record(ticket, :reject) }
  report = moderator.retune()
  expect report.withdrawn == 180
  expect report.accept_errors == Errors { rate: 0.019608, bound: 0.02877 }

  withdraw_all(edit moderator, lost[..20])
  expect moderator.retune() == report
}

test "a withdrawn ticket holds back no later verdict" {
  var moderator = started(Policy { ..all_audited, patience: 10_000 })
  first = feed(edit moderator, 1, 0.9, none)
  feed(edit moderator, 90, 0.9, :accept)
  feed(edit moderator, 10, 0.9, :reject)
  expect moderator.retune().accept_errors.rate == 0.009901

  withdraw_all(edit moderator, first)
  report = moderator.retune()
  expect report.accept_errors.rate == 0.009091 and report.withdrawn == 1
}

test "withdrawing lets a region open, but not until the next retune" {
  var moderator = Tuner.new(all_audited, 1)
  lost = feed(edit moderator, 20, 0.9, none)
  feed(edit moderator, 100, 0.9, :accept)
  closed = moderator.retune()
  expect closed.overdue == 20 and closed.cutoffs == Cutoffs.closed()

  withdraw_all(edit moderator, lost)
  expect moderator.cutoffs == Cutoffs.closed()
  report = moderator.retune()
  expect report.cutoffs == Cutoffs.of(none, 0.9) and report.withdrawn == 20
  expect report.accept_errors == Errors { rate: 0, bound: 0.035412 }
}

test "a check for drift has withdrawn tickets among the recent ones, as unanswered" {
  var moderator = started(Policy { ..all_audited, recent_window: 200 })
  feed_withdrawn(edit moderator, 169, 0.9)
  feed(edit moderator, 31, 0.9, :reject)
  report = moderator.retune()
  expect report.accept_drift == DriftCheck {
    tickets: 200,
    unanswered: 169,
    disagreed: 0.155,
    floor: 0.097736,
    has_drifted: false,
  }

  expect report.cutoffs.accept_from == 0.9 and report.accept_errors.rate == 0.030068
  expect report.withdrawn == 169 and report.overdue == 0
}

test "a ticket that can't be answered can't be withdrawn" {
  var moderator = started()
  lost = lose_tickets(edit moderator)
  withdraw_all(edit moderator, lost)
  _ = moderator.retune()
  expect moderator.start_over().withdrawn == 0
  for ticket in lost { expect moderator.withdraw(ticket) fails :expired }

  saved = bytes.encode(moderator)
  after_save = feed(edit moderator, 1, 0.9, none)
  moderator = load(saved)
  feed(edit moderator, 1, 0.1, none)
  expect moderator.withdraw(after_save[0]) fails :unknown
  expect moderator.retune().withdrawn == 0
}

test "a withdrawn ticket's item is in the forecast of the load, until it leaves the window" {
  var moderator = started(Policy { ..all_audited, window: 2100, load_window: 400 })
  _ = moderator.set_policy(Policy { ..moderator.policy, audit_share: 0.5 })
  lost = feed(edit moderator, 100, 0.5, none)
  withdraw_all(edit moderator, lost)
  report = moderator.retune()
  expect report.load == 0.625 and report.withdrawn == 100

  feed(edit moderator, 2040, 0.5, :accept)
  expect moderator.retune().withdrawn == 60
  expect moderator.withdraw(lost[39]) fails :expired
}

// Returns the last report from 15 days of README.md's stream, in which 2% of the tickets are lost.
fn run_with_losses(withdraws: Bool) -> Report {
  policy = Policy { ..readme_policy, priority: :error_targets }
  var moderator = Tuner.new(policy, 1), world = random.new(2), report = moderator.retune()
  for _ in 0..15 {
    for _ in 0..10_000 {
      (score, truth) = readme_item(edit world)
      ticket = ticket_of(moderator.submit(score)) else continue
      if not world.chance(0.02) {
        moderator.record(ticket, truth)
      } else if withdraws {
        moderator.withdraw(ticket)
      }
    }

    report = moderator.retune()
  }

  report
}

test "losing 2% of the tickets has everything reviewed, unless they're withdrawn" {
  set_time_limit(120s)
  expect run_with_losses(withdraws: false).load == 1
  report = run_with_losses(withdraws: true)
  expect 0.07 <= report.load <= 0.11 and report.conflict is none
}
