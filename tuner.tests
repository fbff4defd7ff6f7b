// Tests a tuner's basic calls, and whatever needs its private fields. Each larger topic has a file
// in tests/.
import ./tests/helpers { feed, fifth_audited, started, ticket_of }

test "a new tuner sends everything to review" {
  var tuner = Tuner.new(fifth_audited, 1)
  expect tuner.retune().cutoffs == Cutoffs.closed()
  expect tuner.submit(each(-F64.infinity(), 0.5, F64.infinity())) is :review(_)
}

test "a bad policy, score or ticket is refused" {
  expect Tuner.new(Policy { ..fifth_audited, audit_share: 0 }, 1) fails :no_audits
  var tuner = Tuner.new(fifth_audited, 1)
  expect tuner.submit(F64.nan()) fails NanScore {}
  expect tuner.record(Ticket(0), :accept) fails :unknown
  ticket = ticket_of(tuner.submit(0.5)) else panic("a new tuner reviews everything")
  feed(edit tuner, 3999, 0.5, none)
  expect tuner.record(ticket, :accept) succeeds
  feed(edit tuner, 1, 0.5, none)
  expect tuner.record(ticket, :accept) fails :expired
}

test "each refusal says what's wrong" {
  expect "{PolicyError.no_audits}" == "audit_share must be more than 0"
  expect "{PolicyError.audits_exceed_capacity}" == "audit_share must not be more than capacity"
  expect "{PolicyError.patience_exceeds_window}" == "patience must be less than window"
  expect "{PolicyError.recent_window_exceeds_window}" == "recent_window must be less than window"
  expect "{TicketError.unknown}" == "the tuner didn't issue this ticket"
  expect "{TicketError.expired}" == "the ticket's item has left the tuner's window"
  expect "{NanScore {}}" == "the score is NaN"
}

test "verdicts open both regions, and a share of their decisions is audited" {
  var tuner = started(fifth_audited)
  expect tuner.cutoffs == Cutoffs.of(0.1, 0.9)
  expect tuner.submit(0.95) is :automatic(:accept) | :audit(:accept, _)
  expect tuner.submit(0.05) is :automatic(:reject) | :audit(:reject, _)
  expect tuner.submit(0.5) is :review(_)
  expect 1880 <= feed(edit tuner, 10_000, each(0.1, 0.9), none).size <= 2120
}

test "the seed determines which items are audited" {
  audits = [1, 1, 2].map(seed => {
    var tuner = started(fifth_audited, seed)
    List.filled_by(100, _ => tuner.submit(0.9) is :audit(_, _))
  })

  expect audits[0] == audits[1] and audits[0] != audits[2]
}

test "a chance of n millionths sends an item on n of the million draws" {
  var rng = random.new(1)
  draw = rng.below(1_000_000)

  // A new tuner with capacity first sends an item with a chance equal to its capacity.
  (chance, is_sent) = each((draw, false), (draw + 1, true))
  policy = Policy {
    ..fifth_audited,
    audit_share: 0.000001,
    capacity: Share.units(chance),
    priority: :capacity,
  }

  var tuner = Tuner.new(policy, 1)
  expect (tuner.submit(0.5) is :review(_)) == is_sent
}

test "a higher confidence needs more verdicts to open a region" {
  (confidence, enough) = each((Confidence.p90, 247), (Confidence.p95, 351), (Confidence.p99, 611))
  var tuner = Tuner.new(Policy { ..fifth_audited, confidence }, 1)
  feed(edit tuner, enough - 1, 0.9, :accept)
  expect tuner.retune().cutoffs.accept_from is none
  feed(edit tuner, 1, 0.9, :accept)
  expect tuner.retune().cutoffs.accept_from == 0.9
}

test "a region is open only if its audits alone could keep it open" {
  var tuner = started(fifth_audited)

  // A 5% target takes about 70 clean verdicts, and each region has 1,000 items to audit.
  expect tuner.set_policy(Policy { ..fifth_audited, audit_share: 0.06 }).cutoffs == Cutoffs.closed()
  _ = tuner.set_policy(Policy { ..fifth_audited, audit_share: 0.08 })
  expect tuner.cutoffs == Cutoffs.of(0.1, 0.9)
}

test "audits are weighted, so a few bad ones close a region" {
  var tuner = started(fifth_audited)

  // Counted plainly, these would be about 2% of the verdicts. They stand for 9% of the items.
  audits = feed(edit tuner, 100, 0.9, :reject).size
  expect 12 <= audits <= 28
  _ = tuner.retune()
  expect tuner.cutoffs == Cutoffs.of(0.1, none)
}

test "decisions that weren't audited don't improve a region's record" {
  var tuner = started(fifth_audited)
  before = tuner.retune()
  for _ in 0..50 {
    // Any item that is audited is put back, so that only unaudited ones are added.
    var tried = copy tuner
    if tried.submit(0.9) is :automatic(_) { tuner = tried } else { _ = tuner.rng.next() }
  }

  expect tuner.history.items.size > 2030 and tuner.retune() == before
}

test "a region closes if its audits go unanswered" {
  var tuner = started(fifth_audited)
  feed(edit tuner, 100, 0.9, none)
  expect tuner.retune().cutoffs.accept_from == 0.9
  feed(edit tuner, 100, 0.9, none)
  expect tuner.retune().cutoffs.accept_from is none
}

test "a region closes once its verdicts have left the window" {
  var tuner = started(fifth_audited)
  feed(edit tuner, 4000, 0.1, :reject)
  _ = tuner.retune()
  expect tuner.cutoffs == Cutoffs.of(0.1, none)
}

test "equal scores aren't split, even if some of them could be accepted" {
  var tuner = Tuner.new(fifth_audited, 1)
  feed(edit tuner, 1000, 0.0, :accept)
  feed(edit tuner, 1000, -0.0, :reject)
  expect tuner.retune().cutoffs == Cutoffs.closed()
}

// Returns a tuner whose targets would let either region take the items at 0.5.
fn with_contested_items(good: Int, bad: Int, capacity: Share) -> Tuner {
  var tuner = Tuner.new(
    Policy { ..fifth_audited, accept_error_target: 0.2, reject_error_target: 0.2, capacity },
    1,
  )
  feed(edit tuner, 900, 0.9, :accept)
  feed(edit tuner, 900, 0.1, :reject)
  feed(edit tuner, good, 0.5, :accept)
  feed(edit tuner, bad, 0.5, :reject)
  tuner
}

test "a contested score goes to the side that's right about it" {
  (good, bad, edges) = each((100, 40, (0.1, 0.5)), (40, 100, (0.5, 0.9)))
  var tuner = with_contested_items(good, bad, capacity: 1)
  expect tuner.retune().conflict is none and tuner.cutoffs == Cutoffs.of(edges.0, edges.1)
}

// Above, the losing side has too few verdicts to widen into 0.5, so there's only one choice. Here
// acceptance holds it already, which needs no backing, and only the right decisions settle it.
test "a score that one region holds goes to the other once that's right about it more often" {
  (bad, cutoffs) = each((41, Cutoffs.of(0.5, 0.9)), (39, Cutoffs.of(0.1, 0.5)))
  var tuner = started()
  feed(edit tuner, 40, 0.5, :accept)
  expect tuner.retune().cutoffs == Cutoffs.of(0.1, 0.5)
  feed(edit tuner, bad, 0.5, :reject)
  expect tuner.retune().cutoffs == cutoffs
}

test "there's no conflict if a less accurate pair is on target and fits" {
  // No item at 0.4 was audited, so that can't be a cutoff. They're automatic only if 0.5 is still
  // rejected.
  (capacity, edges) = each((Share(1), (0.1, 0.5)), (Share(0.2), (0.5, 0.9)))
  var tuner = with_contested_items(good: 100, bad: 40, capacity)
  tuner.cutoffs = Cutoffs.of(0.5, 0.9) else panic("they don't overlap")
  for _ in 0..20 {
    _ = tuner.history.add(0.4, fifth_audited.audit_share, is_sent: false)
  }

  report = tuner.retune()
  expect report.conflict is none and tuner.cutoffs == Cutoffs.of(edges.0, edges.1)
  expect (report.load > 0.2) == (capacity == 1)
}

test "a new policy takes effect at once, and a bad one changes nothing" {
  var tuner = started(fifth_audited)
  expect tuner.set_policy(Policy { ..fifth_audited, capacity: 0.1 }) fails :audits_exceed_capacity
  expect tuner.policy == fifth_audited and tuner.cutoffs == Cutoffs.of(0.1, 0.9)

  // The smaller window has room for only the rejected items.
  _ = tuner.set_policy(Policy { ..fifth_audited, window: 1000 })
  expect tuner.cutoffs == Cutoffs.of(0.1, none)
}

test "overdue tickets are reported, and a late verdict still counts" {
  var tuner = Tuner.new(fifth_audited, 1)
  tickets = feed(edit tuner, 1000, 0.9, none)
  expect tuner.retune().overdue == 900 and tuner.cutoffs == Cutoffs.of(none, none)
  for ticket in tickets { tuner.record(ticket, :accept) }
  expect tuner.retune().overdue == 0 and tuner.cutoffs == Cutoffs.of(none, 0.9)
}

// Returns a tuner that has seen 2,000 items, of which 800 are doubtful: 400 at 0.6, where a quarter
// are bad, and 400 at 0.4, where half are. Reviewing those and auditing the rest takes 52%.
// It's here because it sets the policy without a retune, which a caller can't do.
pub fn with_doubtful_items(policy: Policy) -> Tuner
    fails NanScore | history.TicketError | policies.PolicyError {
  var tuner = Tuner.new(Policy { ..policy, capacity: 1 }, 1)
  feed(edit tuner, 600, 0.9, :accept)
  feed(edit tuner, 300, 0.6, :accept)
  feed(edit tuner, 100, 0.6, :reject)
  feed(edit tuner, 200, 0.4, :accept)
  feed(edit tuner, 200, 0.4, :reject)
  feed(edit tuner, 600, 0.1, :reject)
  tuner.policy = policy
  tuner
}
