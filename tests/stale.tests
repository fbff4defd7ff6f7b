// Drops the items whose verdicts can't be trusted any more.
import bytes
import codec
import tuner { Conflict, Confidence, Cutoffs, DriftCheck, Policy, Report, Ticket, Tuner, Verdict }

// Every item gets a ticket, so any seed will do.
const usual = Policy {
  accept_error_target: 0.1,
  reject_error_target: 0.1,
  capacity: 1,
  priority: :error_targets,
  audit_share: 1,
  recent_window: 200,
}

// A tuner, and all the tickets that it has issued.
data Desk { tuner: Tuner, tickets: List<Ticket> = [] }

// Submits some items, and has a reviewer give this verdict on each, if there is a verdict.
fn Desk.feed(edit self, count: Int, score: F64, verdict: Verdict?) {
  for _ in 0..count {
    :audit(_, ticket) | :review(ticket) = @tuner.submit(score) else panic("every item is sent")
    @tickets.push(ticket)
    if verdict is some(given) { @tuner.record(ticket, given) }
  }
}

fn Desk.save_and_load(edit self) {
  @tuner = bytes.try_decode<Tuner>(bytes.encode(@tuner)) else panic("it was just saved")
}

// Expects that this many of the first tickets have expired, and that the rest can be answered.
fn Desk.expect_expired(self, count: Int) {
  var tried = copy @tuner
  for ticket in @tickets[..count] { expect tried.record(ticket, :accept) fails :expired }
  for ticket in @tickets[count..] { expect tried.record(ticket, :accept) succeeds }
}

// Has seen 1,000 good items at 0.9 and then 1,000 bad ones at 0.1, and has opened both regions.
fn started(policy: Policy = usual) -> Desk {
  var desk = Desk { tuner: Tuner.new(policy, 1) }
  desk.feed(1000, 0.9, :accept)
  desk.feed(1000, 0.1, :reject)
  report = desk.tuner.retune()
  expect report.cutoffs == Cutoffs.of(0.1, 0.9) and report.dropped == 0
  desk
}

fn first_report(policy: Policy) -> Report {
  var fresh = Tuner.new(policy, 2)
  fresh.retune()
}

test "starting over drops every item, and the tickets' numbers carry on" {
  policy = Policy { ..usual, recent_window: each(200, none) }
  var desk = started(policy)
  report = desk.tuner.start_over()
  expect report == Report { ..first_report(policy), dropped: 2000 }
  expect report.cutoffs == Cutoffs.closed() and report.load == 1

  desk.save_and_load()
  expect desk.tuner.policy == policy and desk.tuner.retune() == first_report(policy)
  expect desk.tuner.submit(0.9) is :review(ticket) and ticket.number == 2000
  desk.expect_expired(2000)
}

test "with capacity first, starting over defers what reviewers have no room for" {
  policy = Policy { ..usual, capacity: 0.25, priority: :capacity, audit_share: 0.05 }
  var desk = if each(false, true) { started() } else { Desk { tuner: Tuner.new(usual, 1) } }
  _ = desk.tuner.set_policy(policy)
  report = desk.tuner.start_over()
  expect report == Report { ..first_report(policy), dropped: desk.tickets.size }
  expect report.review_chance == 0.25 and report.load == 0.25
  expect report.conflict == Conflict { needed: 1, available: 0.25 }
}

test "starting over doesn't restart the draws" {
  var kept = Tuner.new(Policy { ..usual, capacity: 0.5, priority: :capacity, audit_share: 0.5 }, 1)
  for _ in 0..10 { _ = kept.submit(0.5) }
  var cleared = copy kept
  expect cleared.start_over().dropped == 10
  for _ in 0..100 { expect cleared.submit(0.5) == kept.submit(0.5) }
}

test "a recent window has to be shorter than the window" {
  too_long = Policy { ..usual, window: 100_000, recent_window: each(100_000, 100_001) }
  expect Tuner.new(too_long, 1) fails :recent_window_exceeds_window

  var desk = started()
  before = bytes.encode(desk.tuner)
  expect desk.tuner.set_policy(too_long) fails :recent_window_exceeds_window
  expect bytes.encode(desk.tuner) == before

  longest = Policy { ..too_long, recent_window: 99_999 }
  expect Tuner.new(longest, 1) succeeds
  expect desk.tuner.set_policy(longest) succeeds
}

fn from_hex(hex: Str) -> List<u8> { codec.from_hex(hex) else panic("it's hex") }

// The version before `recent_window` saved this, and its first and last tickets. After the start,
// it had 160 more items accepted at 0.9, and then 40 rejected.
fn old_save() -> Desk {
  head =
    "85a20d0312bf3468baaecb641f60c6d64996eff02e1f96d37a922720450e1fe3c755fa15ab0cad1f89b2edaeda"
      + "158f4a1a40420f8aaf16891874293b52ed77e388489491a5aef987fe1aa08601c072261a40420f181ec02b9d19"
      + "10271aa086011a40420f1aa0860119d0078278a885b7e2cdccccccccccec3fe29a9999999999b93f83f60936cb"
      + "82fab99808035334ba42b650"
  hex = head
    + "1a40420fe2cdccccccccccec3fc1dee8c00d76".repeat(1000)
    + "1a40420fe29a9999999999b93fc1dee8c0f24f".repeat(1000)
    + "1a40420fe2cdccccccccccec3fc1dee8c00d76".repeat(160)
    + "1a40420fe2cdccccccccccec3fc1dee8c0f24f".repeat(40)
    + "00199808"
  Desk {
    tuner: bytes.try_decode<Tuner>(from_hex(hex)) else panic("it's a whole save"),
    tickets: ["82e902766b1fcdccccccccccec3f00", "82e902766b1fcdccccccccccec3f199708"].map(
      stored => bytes.try_decode<Ticket>(from_hex(stored)) else panic("it's a whole ticket")
    ),
  }
}

test "an earlier save loads with no recent window, and its tickets can be answered" {
  var desk = old_save()
  expect desk.tuner.policy == Policy { ..usual, recent_window: none }
  report = desk.tuner.retune()
  expect report.dropped == 0 and report.cutoffs == Cutoffs.of(0.1, 0.9)
  expect report.accept_errors.rate == 0.033334
  desk.expect_expired(0)
}

const no_tickets = DriftCheck {
  tickets: 0,
  unanswered: 0,
  disagreed: none,
  floor: 0,
  has_drifted: false,
}

const fifth_wrong = DriftCheck {
  tickets: 200,
  unanswered: 0,
  disagreed: 0.2,
  floor: 0.133081,
  has_drifted: true,
}

// After the start, this many of 200 more items at 0.9 are rejected, and the rest are accepted.
fn gone_bad(wrong: Int, policy: Policy = usual) -> Desk {
  var desk = started(policy)
  desk.feed(200 - wrong, 0.9, :accept)
  desk.feed(wrong, 0.9, :reject)
  desk
}

test "drift drops the older items for good, and their tickets expire" {
  var desk = gone_bad(40)
  report = desk.tuner.retune()
  expect report.accept_drift == fifth_wrong and report.reject_drift == no_tickets
  expect report.dropped == 2000 and report.cutoffs == Cutoffs.closed()

  if each(false, true) { desk.save_and_load() }
  expect desk.tuner.policy == usual
  desk.expect_expired(2000)
  expect desk.tuner.retune()
    == Report { ..report, accept_drift: none, reject_drift: none, dropped: 0 }
}

test "drift in the rejection region drops the older items too" {
  var desk = started()
  desk.feed(160, 0.1, :reject)
  desk.feed(40, 0.1, :accept)
  report = desk.tuner.retune()
  expect report.accept_drift == no_tickets and report.reject_drift == fifth_wrong
  expect report.dropped == 2000 and report.cutoffs == Cutoffs.closed()
}

test "with no recent window, nothing is checked or dropped" {
  var desk = gone_bad(40, Policy { ..usual, recent_window: none })
  report = desk.tuner.retune()
  expect report.accept_drift is none and report.reject_drift is none and report.dropped == 0
  expect report.cutoffs == Cutoffs.of(0.1, 0.9) and report.accept_errors.rate == 0.033334
}

test "one verdict takes the floor over the target, at any confidence" {
  policy = Policy { ..usual, confidence: each(Confidence.all) }
  var over = gone_bad(32, policy), under = gone_bad(31, policy)
  drifted = over.tuner.retune()
  expect drifted.accept_drift == DriftCheck { ..fifth_wrong, disagreed: 0.16, floor: 0.101608 }
  expect drifted.dropped == 2000

  steady = under.tuner.retune()
  expect steady.accept_drift?.floor == 0.097736 and steady.dropped == 0
  expect steady.cutoffs == Cutoffs.of(0.1, 0.9) and steady.accept_errors.rate == 0.025834
}

test "verdicts that disagree show drift while earlier tickets are unanswered" {
  var desk = started()
  desk.feed(160, 0.9, none)
  desk.feed(40, 0.9, :reject)
  report = desk.tuner.retune()
  expect report.accept_drift == DriftCheck { ..fifth_wrong, unanswered: 160 }
  expect report.dropped == 2000
}

test "unanswered tickets don't look like drift, even when they're overdue and close a region" {
  (patience, overdue, cutoffs): (Size, Size, Cutoffs?) =
    each((10_000, 0, Cutoffs.of(0.1, 0.9)), (50, 150, Cutoffs.of(0.1, none)))
  var desk = started(Policy { ..usual, patience })
  desk.feed(169, 0.9, none)
  desk.feed(31, 0.9, :reject)
  report = desk.tuner.retune()
  expect report.accept_drift?.floor == 0.097736 and report.dropped == 0
  expect report.overdue == overdue and report.cutoffs == cutoffs
}

test "a region that was known to be as bad hasn't drifted when its target is lowered" {
  var desk = Desk { tuner: Tuner.new(Policy { ..usual, accept_error_target: 0.3 }, 1) }
  desk.feed(160, 0.9, :accept)
  desk.feed(40, 0.9, :reject)
  older = desk.tuner.retune()
  expect older.cutoffs.accept_from == 0.9 and older.accept_errors.bound == 0.258543

  desk.feed(160, 0.9, :accept)
  desk.feed(40, 0.9, :reject)
  report = desk.tuner.set_policy(usual)
  expect report.accept_drift == DriftCheck { ..fifth_wrong, has_drifted: false }
  expect report.dropped == 0 and report.cutoffs == Cutoffs.closed()
}

// Accepts from 0.7 on the strength of the older items, while half of the recent ones there are bad.
fn gone_bad_at_the_edge() -> Desk {
  var desk = Desk { tuner: Tuner.new(Policy { ..usual, audit_share: 0.5, recent_window: 400 }, 1) }
  desk.feed(500, 0.9, :accept)
  desk.feed(500, 0.7, :accept)
  desk.feed(200, 0.9, none)
  desk.feed(200, 0.7, none)
  expect desk.tuner.retune().cutoffs.accept_from == 0.7
  for ticket in desk.tickets[1000..1300] { desk.tuner.record(ticket, :accept) }
  for ticket in desk.tickets[1300..] { desk.tuner.record(ticket, :reject) }
  desk
}

test "after drift, a region narrows to what the recent items show is safe" {
  var desk = gone_bad_at_the_edge()
  report = desk.tuner.retune()
  expect report.accept_drift
    == DriftCheck { ..fifth_wrong, tickets: 400, disagreed: 0.25, floor: 0.173388 }
  expect report.dropped == 1000 and report.cutoffs == Cutoffs.of(none, 0.9)
  expect report.accept_errors.bound == 0.035412 and report.load == 0.75
}

test "after drift, capacity still comes first if it was declared so" {
  var desk = gone_bad_at_the_edge()
  report = desk.tuner.set_policy(Policy { ..desk.tuner.policy, capacity: 0.6, priority: :capacity })
  expect report.dropped == 1000 and report.cutoffs == Cutoffs.of(none, 0.7)
  expect report.accept_errors.rate == 0.25 and report.load == 0.5
  expect report.conflict == Conflict { needed: 0.75, available: 0.6 }
}

test "items that leave a smaller window aren't counted as stale" {
  var desk = gone_bad(40, Policy { ..usual, patience: 50 })
  expect desk.tuner.set_policy(Policy { ..desk.tuner.policy, window: 1700 }).dropped == 1500
  desk.expect_expired(2000)
}

test "correcting the verdicts that showed drift doesn't bring the older items back" {
  var desk = gone_bad(40)
  _ = desk.tuner.retune()
  for ticket in desk.tickets[2000..] { desk.tuner.record(ticket, :accept) }
  expect desk.tuner.retune().cutoffs == Cutoffs.of(none, 0.9)
  desk.expect_expired(2000)
}

test "setting a recent window on an earlier save finds its drift" {
  var loaded = old_save(), current = gone_bad(40)
  expect loaded.tuner.retune().dropped == 0
  expect loaded.tuner.set_policy(usual) == current.tuner.retune()
  loaded.expect_expired(1)
}
