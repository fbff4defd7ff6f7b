// Withdraws the tickets that nobody can answer.
import bytes
import codec
import random
import tuner { Cutoffs, DriftCheck, Errors, Policy, Report, Ticket, Tuner, Verdict }

// Every item gets a ticket, so any seed will do.
const usual = Policy {
  accept_error_target: 0.1,
  reject_error_target: 0.1,
  capacity: 1,
  priority: :error_targets,
  audit_share: 1,
  patience: 50,
}

// Submits some items, and has a reviewer give this verdict on each, if there is a verdict.
fn Tuner.feed(edit self, count: Size, score: F64, verdict: Verdict?) -> ignorable List<Ticket> {
  var tickets = List<Ticket>()
  for _ in 0..count {
    :audit(_, ticket) | :review(ticket) = @submit(score) else panic("every item is sent")
    tickets.push(ticket)
    if verdict is some(given) { @record(ticket, given) }
  }

  tickets
}

fn Tuner.withdraw_all(edit self, tickets: [Ticket]) {
  for ticket in tickets { @withdraw(ticket) }
}

fn load(saved: [u8]) -> Tuner {
  bytes.try_decode<Tuner>(saved) else panic("it's a whole save")
}

// Has seen 1,000 good items at 0.9 and then 1,000 bad ones at 0.1, and has opened both regions.
fn started(policy: Policy = usual) -> Tuner {
  var moderator = Tuner.new(policy, 1)
  moderator.feed(1000, 0.9, :accept)
  moderator.feed(1000, 0.1, :reject)
  expect moderator.retune().cutoffs == Cutoffs.of(0.1, 0.9)
  moderator
}

// Leaves 200 tickets at 0.9 unanswered until they're all overdue, and returns them.
fn Tuner.lose_tickets(edit self) -> List<Ticket> {
  lost = @feed(200, 0.9, none)
  @feed(100, 0.1, :reject)
  lost
}

test "withdrawn tickets aren't overdue and aren't errors, so their region stays open" {
  var moderator = started()
  lost = moderator.lose_tickets()
  var untouched = copy moderator
  moderator.withdraw_all(lost)
  report = moderator.retune()
  expect report.withdrawn == 200 and report.overdue == 0 and report.cutoffs == Cutoffs.of(0.1, 0.9)
  expect report.accept_errors == Errors { rate: 0, bound: 0.003628 }

  closed = untouched.retune()
  expect closed.withdrawn == 0 and closed.overdue == 200 and closed.cutoffs == Cutoffs.of(0.1, none)
}

test "the other tickets stay overdue, and withdrawing twice or loading a save changes nothing" {
  var moderator = started()
  lost = moderator.lose_tickets()
  moderator.withdraw_all(lost[..150])
  report = moderator.retune()
  expect report.withdrawn == 150 and report.overdue == 50 and report.cutoffs == Cutoffs.of(0.1, 0.9)
  expect report.accept_errors == Errors { rate: 0.04762, bound: 0.060435 }

  moderator.withdraw_all(lost[..150])
  expect moderator.retune() == report
  moderator = load(bytes.encode(moderator))
  expect moderator.retune() == report
}

test "a verdict that comes after all counts as usual, and can't be withdrawn" {
  var moderator = started()
  lost = moderator.lose_tickets()
  moderator.withdraw_all(lost)
  _ = moderator.retune()
  for ticket in lost[..20] { moderator.record(ticket, :reject) }
  report = moderator.retune()
  expect report.withdrawn == 180
  expect report.accept_errors == Errors { rate: 0.019608, bound: 0.02877 }

  moderator.withdraw_all(lost[..20])
  expect moderator.retune() == report
}

test "a withdrawn ticket holds back no later verdict" {
  var moderator = started(Policy { ..usual, patience: 10_000 })
  first = moderator.feed(1, 0.9, none)
  moderator.feed(90, 0.9, :accept)
  moderator.feed(10, 0.9, :reject)
  expect moderator.retune().accept_errors.rate == 0.009901

  moderator.withdraw_all(first)
  report = moderator.retune()
  expect report.accept_errors.rate == 0.009091 and report.withdrawn == 1
}

test "withdrawing lets a region open, but not until the next retune" {
  var moderator = Tuner.new(usual, 1)
  lost = moderator.feed(20, 0.9, none)
  moderator.feed(100, 0.9, :accept)
  closed = moderator.retune()
  expect closed.overdue == 20 and closed.cutoffs == Cutoffs.closed()

  moderator.withdraw_all(lost)
  expect moderator.cutoffs == Cutoffs.closed()
  report = moderator.retune()
  expect report.cutoffs == Cutoffs.of(none, 0.9) and report.withdrawn == 20
  expect report.accept_errors == Errors { rate: 0, bound: 0.035412 }
}

test "a check for drift has withdrawn tickets among the recent ones, as unanswered" {
  var moderator = started(Policy { ..usual, recent_window: 200 })
  moderator.withdraw_all(moderator.feed(169, 0.9, none))
  moderator.feed(31, 0.9, :reject)
  report = moderator.retune()
  expect report.accept_drift == DriftCheck {
    tickets: 200,
    unanswered: 169,
    disagreed: 0.155,
    floor: 0.097736,
    has_drifted: false,
  }

  expect report.cutoffs.accept_from == 0.9 and report.accept_errors.rate == 0.030068
  expect report.withdrawn == 169 and report.overdue == 0
}

test "a ticket that can't be answered can't be withdrawn" {
  var moderator = started()
  lost = moderator.lose_tickets()
  moderator.withdraw_all(lost)
  _ = moderator.retune()
  expect moderator.start_over().withdrawn == 0
  for ticket in lost { expect moderator.withdraw(ticket) fails :expired }

  saved = bytes.encode(moderator)
  after_save = moderator.feed(1, 0.9, none)
  moderator = load(saved)
  moderator.feed(1, 0.1, none)
  expect moderator.withdraw(after_save[0]) fails :unknown
  expect moderator.retune().withdrawn == 0
}

fn from_hex(hex: Str) -> List<u8> { codec.from_hex(hex) else panic("it's hex") }

// The version before `withdraw` saved this, after the start and `lose_tickets`.
fn old_save() -> List<u8> {
  head =
    "85a20d0312bf3468baaecb641f4bea346b572657be1f3850b1c4f28b84f31fb52901fc598087371fe0fc17b355"
      + "3e884e1a40420f8baf16891874293b52ed77e388489491a55ac1aef987fe1aa08601c072261a40420f181ec02b"
      + "9d18321aa086011a40420fe01aa0860119d0078278a885b7e2cdccccccccccec3fe29a9999999999b93f83f609"
      + "36cb82fab9fc08035334ba42b650"
  from_hex(
    head
      + "1a40420fe2cdccccccccccec3fc1dee8c00d76".repeat(1000)
      + "1a40420fe29a9999999999b93fc1dee8c0f24f".repeat(1000)
      + "1a40420fe2cdccccccccccec3fc072e8".repeat(200)
      + "1a40420fe29a9999999999b93fc1dee8c0f24f".repeat(100)
      + "0019fc08"
  )
}

// It stored the 200 lost tickets as these bytes, which end in each one's number.
fn old_tickets() -> List<Ticket> {
  List.filled_by(200, at => {
    var stored = from_hex("82e902766b1fcdccccccccccec3f19")
    stored.put_le16(u16(2000 + at))
    bytes.try_decode<Ticket>(stored) else panic("it's a whole ticket")
  })
}

test "an earlier save loads, and its tickets can be withdrawn" {
  var loaded = load(old_save()), current = started()
  loaded.withdraw_all(old_tickets())
  current.withdraw_all(current.lose_tickets())
  report = loaded.retune()
  expect report == current.retune() and report.withdrawn == 200
}

test "a withdrawn ticket's item is in the forecast of the load, until it leaves the window" {
  var moderator = started(Policy { ..usual, window: 2100, load_window: 400 })
  _ = moderator.set_policy(Policy { ..moderator.policy, audit_share: 0.5 })
  lost = moderator.feed(100, 0.5, none)
  moderator.withdraw_all(lost)
  report = moderator.retune()
  expect report.load == 0.625 and report.withdrawn == 100

  moderator.feed(2040, 0.5, :accept)
  expect moderator.retune().withdrawn == 60
  expect moderator.withdraw(lost[39]) fails :expired
}

// Returns the last report from 15 days of 10,000 items, in which 2% of the tickets are lost.
fn run_with_losses(withdraws: Bool) -> Report {
  policy = Policy {
    accept_error_target: 0.01,
    reject_error_target: 0.02,
    capacity: 0.25,
    priority: :error_targets,
  }

  var moderator = Tuner.new(policy, 1), world = random.new(2), report = moderator.retune()
  for _ in 0..15 {
    for _ in 0..10_000 {
      (truth, mean) = if world.chance(0.6) { (Verdict.accept, 0.7) } else { (Verdict.reject, 0.3) }
      :audit(_, ticket) | :review(ticket) =
        moderator.submit(mean + 0.1 * world.normal()) else continue
      if not world.chance(0.02) {
        moderator.record(ticket, truth)
      } else if withdraws {
        moderator.withdraw(ticket)
      }
    }

    report = moderator.retune()
  }

  report
}

test "losing 2% of the tickets has everything reviewed, unless they're withdrawn" {
  set_time_limit(120s)
  expect run_with_losses(withdraws: false).load == 1
  report = run_with_losses(withdraws: true)
  expect 0.07 <= report.load <= 0.11 and report.conflict is none
}
