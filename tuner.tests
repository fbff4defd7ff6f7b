import ./tests/helpers { feed, feed_withdrawn, load, started, ticket_of }

const usual = Policy {
  accept_error_target: 0.05,
  reject_error_target: 0.05,
  capacity: 1,
  priority: :error_targets,
  audit_share: 0.2,
  window: 4000,
  patience: 100,
}

fn Tuner.edges(self) -> (Score?, Score?) { (@cutoffs.reject_up_to, @cutoffs.accept_from) }

test "a new tuner sends everything to review" {
  var tuner = Tuner.new(usual, 1)
  expect tuner.retune().cutoffs == Cutoffs.closed()
  expect tuner.submit(each(-F64.infinity(), 0.5, F64.infinity())) is :review(_)
}

test "a bad policy, score or ticket is refused" {
  expect Tuner.new(Policy { ..usual, audit_share: 0 }, 1) fails :no_audits
  var tuner = Tuner.new(usual, 1)
  expect tuner.submit(F64.nan()) fails NanScore {}
  expect tuner.record(Ticket(0), :accept) fails :unknown
  ticket = ticket_of(tuner.submit(0.5)) else panic("a new tuner reviews everything")
  feed(edit tuner, 3999, 0.5, none)
  expect tuner.record(ticket, :accept) succeeds
  feed(edit tuner, 1, 0.5, none)
  expect tuner.record(ticket, :accept) fails :expired
}

test "verdicts open both regions, and a share of their decisions is audited" {
  var tuner = started(usual)
  expect tuner.edges() == (0.1, 0.9)
  expect tuner.submit(0.95) is :automatic(:accept) | :audit(:accept, _)
  expect tuner.submit(0.05) is :automatic(:reject) | :audit(:reject, _)
  expect tuner.submit(0.5) is :review(_)
  expect 1880 <= feed(edit tuner, 10_000, each(0.1, 0.9), none).size <= 2120
}

test "the seed determines which items are audited" {
  audits = [1, 1, 2].map(seed => {
    var tuner = started(usual, seed)
    List.filled_by(100, _ => tuner.submit(0.9) is :audit(_, _))
  })

  expect audits[0] == audits[1] and audits[0] != audits[2]
}

test "a chance of n millionths sends an item on n of the million draws" {
  var rng = random.new(1)
  draw = rng.below(1_000_000)

  // A new tuner with capacity first sends an item with a chance equal to its capacity.
  (chance, is_sent) = each((draw, false), (draw + 1, true))
  policy = Policy {
    ..usual,
    audit_share: 0.000001,
    capacity: Share.units(chance),
    priority: :capacity,
  }

  var tuner = Tuner.new(policy, 1)
  expect (tuner.submit(0.5) is :review(_)) == is_sent
}

test "a higher confidence needs more verdicts to open a region" {
  (confidence, enough) = each((Confidence.p90, 247), (Confidence.p95, 351), (Confidence.p99, 611))
  var tuner = Tuner.new(Policy { ..usual, confidence }, 1)
  feed(edit tuner, enough - 1, 0.9, :accept)
  expect tuner.retune().cutoffs.accept_from is none
  feed(edit tuner, 1, 0.9, :accept)
  expect tuner.retune().cutoffs.accept_from == 0.9
}

test "a region is open only if its audits alone could keep it open" {
  var tuner = started(usual)

  // A 5% target takes about 70 clean verdicts, and each region has 1,000 items to audit.
  expect tuner.set_policy(Policy { ..usual, audit_share: 0.06 }).cutoffs == Cutoffs.closed()
  _ = tuner.set_policy(Policy { ..usual, audit_share: 0.08 })
  expect tuner.edges() == (0.1, 0.9)
}

test "audits are weighted, so a few bad ones close a region" {
  var tuner = started(usual)

  // Counted plainly, these would be about 2% of the verdicts. They stand for 9% of the items.
  audits = feed(edit tuner, 100, 0.9, :reject).size
  expect 12 <= audits <= 28
  _ = tuner.retune()
  expect tuner.edges() == (0.1, none)
}

test "decisions that weren't audited don't improve a region's record" {
  var tuner = started(usual)
  before = tuner.retune()
  for _ in 0..50 {
    // Any item that is audited is put back, so that only unaudited ones are added.
    var tried = copy tuner
    if tried.submit(0.9) is :automatic(_) { tuner = tried } else { _ = tuner.rng.next() }
  }

  expect tuner.history.items.size > 2030 and tuner.retune() == before
}

test "a region closes if its audits go unanswered" {
  var tuner = started(usual)
  feed(edit tuner, 100, 0.9, none)
  expect tuner.retune().cutoffs.accept_from == 0.9
  feed(edit tuner, 100, 0.9, none)
  expect tuner.retune().cutoffs.accept_from is none
}

test "a region closes once its verdicts have left the window" {
  var tuner = started(usual)
  feed(edit tuner, 4000, 0.1, :reject)
  _ = tuner.retune()
  expect tuner.edges() == (0.1, none)
}

test "equal scores aren't split, even if some of them could be accepted" {
  var tuner = Tuner.new(usual, 1)
  feed(edit tuner, 1000, 0.0, :accept)
  feed(edit tuner, 1000, -0.0, :reject)
  expect tuner.retune().cutoffs == Cutoffs.closed()
}

// Returns a tuner that accepts from 0.9, with plenty of room left in its target. Its next step
// takes 30 agreeing verdicts. It has some at 0.89, and a stray one at 0.1.
fn with_stray_verdict(near: Int = 29) -> Tuner {
  var tuner = Tuner.new(Policy { ..usual, reject_error_target: 0 }, 1)
  feed(edit tuner, 2000, 0.9, :accept)
  expect tuner.retune().cutoffs.accept_from == 0.9
  feed(edit tuner, near, 0.89, :accept)
  feed(edit tuner, 1, 0.1, :accept)
  tuner
}

test "a stray verdict doesn't carry a region past scores that reviewers rejected" {
  var tuner = with_stray_verdict(near: each(29, 28))
  feed(edit tuner, each(2, 60, 120), 0.3, :reject)
  expect tuner.retune().cutoffs.accept_from == 0.9
}

test "a stray verdict doesn't carry a region past scores that reviewers haven't answered" {
  var tuner = with_stray_verdict()
  feed(edit tuner, 30, 0.3, none)
  expect tuner.retune().cutoffs.accept_from == 0.9
}

test "a stray verdict doesn't carry a region past scores whose tickets were withdrawn" {
  var tuner = with_stray_verdict(near: each(29, 28))
  feed_withdrawn(edit tuner, 30, 0.3)
  expect tuner.retune().cutoffs.accept_from == 0.9
}

test "with capacity first, scores that reviewers rejected are deferred, and not accepted" {
  var tuner = with_stray_verdict()
  feed(edit tuner, 1000, 0.3, :reject)
  report = tuner.set_policy(Policy { ..tuner.policy, capacity: 0.3, priority: :capacity })
  expect report.cutoffs.accept_from == 0.9 and report.review_chance < 1 and report.load <= 0.3
}

// README.md gives this case, under "Where the proofs stop".
test "a step with enough verdicts can cross scores that no ticket has had" {
  (near, cutoff) = each((29, 0.1), (28, 0.9))
  var tuner = with_stray_verdict(near)
  expect tuner.retune().cutoffs.accept_from == cutoff
}

// Returns a tuner that has seen 2,000 items, of which 800 are doubtful: 400 at 0.6, where a quarter
// are bad, and 400 at 0.4, where half are. Reviewing those and auditing the rest takes 52%.
fn with_doubtful_items(policy: Policy) -> Tuner {
  var tuner = Tuner.new(Policy { ..policy, capacity: 1 }, 1)
  feed(edit tuner, 600, 0.9, :accept)
  feed(edit tuner, 300, 0.6, :accept)
  feed(edit tuner, 100, 0.6, :reject)
  feed(edit tuner, 200, 0.4, :accept)
  feed(edit tuner, 200, 0.4, :reject)
  feed(edit tuner, 600, 0.1, :reject)
  tuner.policy = policy
  tuner
}

test "there's no conflict if the review just fits" {
  var tuner = with_doubtful_items(Policy { ..usual, capacity: 0.52 })
  report = tuner.retune()
  expect tuner.edges() == (0.1, 0.9) and report.load == 0.52 and report.conflict is none
}

test "with the error targets first, a conflict is reported and the review goes ahead" {
  var tuner = with_doubtful_items(Policy { ..usual, capacity: 0.519999 })
  report = tuner.retune()
  expect report.conflict == Conflict { needed: 0.52, available: 0.519999 }
  expect tuner.edges() == (0.1, 0.9) and report.load == 0.52
  expect feed(edit tuner, 100, 0.5, none).size == 100
}

// Returns a tuner whose targets would let either region take the items at 0.5.
fn with_contested_items(good: Int, bad: Int, capacity: Share) -> Tuner {
  var tuner =
    Tuner.new(Policy { ..usual, accept_error_target: 0.2, reject_error_target: 0.2, capacity }, 1)
  feed(edit tuner, 900, 0.9, :accept)
  feed(edit tuner, 900, 0.1, :reject)
  feed(edit tuner, good, 0.5, :accept)
  feed(edit tuner, bad, 0.5, :reject)
  tuner
}

test "a contested score goes to the side that's right about it" {
  (good, bad, edges) = each((100, 40, (0.1, 0.5)), (40, 100, (0.5, 0.9)))
  var tuner = with_contested_items(good, bad, capacity: 1)
  expect tuner.retune().conflict is none and tuner.edges() == (edges.0, edges.1)
}

test "there's no conflict if a less accurate pair is on target and fits" {
  // No item at 0.4 was audited, so that can't be a cutoff. They're automatic only if 0.5 is still
  // rejected.
  (capacity, edges) = each((Share(1), (0.1, 0.5)), (Share(0.2), (0.5, 0.9)))
  var tuner = with_contested_items(good: 100, bad: 40, capacity)
  tuner.cutoffs = Cutoffs.of(0.5, 0.9) else panic("they don't overlap")
  for _ in 0..20 {
    _ = tuner.history.add(0.4, usual.audit_share, is_sent: false)
  }

  report = tuner.retune()
  expect report.conflict is none and tuner.edges() == (edges.0, edges.1)
  expect (report.load > 0.2) == (capacity == 1)
}

test "the load follows the latest scores, and not the whole window" {
  var tuner = with_doubtful_items(Policy { ..usual, capacity: 0.6, load_window: 100 })

  // The first batch is the whole window.
  expect tuner.retune().load == 0.52
  feed(edit tuner, 100, 0.1, :reject)
  expect tuner.retune().load == 0.2
  feed(edit tuner, 75, 0.5, none)
  expect tuner.retune().conflict == Conflict { needed: 0.8, available: 0.6 }
}

test "with capacity first, a conflict is reported and a region goes over its target" {
  var tuner = with_doubtful_items(Policy { ..usual, capacity: 0.4, priority: :capacity })
  report = tuner.retune()
  expect report.conflict == Conflict { needed: 0.52, available: 0.4 }
  expect tuner.edges() == (0.1, 0.6) and report.load == 0.36 and report.review_chance == 1
  expect report.accept_errors.rate == 0.1 and report.reject_errors.bound <= 0.05
}

// Has every item reviewed, and then puts the capacity first. Each row is a score, with how many of
// its items are accepted and how many are rejected.
fn report_in_conflict(rows: [(F64, Int, Int)], targets: (Share, Share), capacity: Share) -> Report {
  policy = Policy {
    accept_error_target: targets.0,
    reject_error_target: targets.1,
    capacity: 1,
    priority: :error_targets,
  }

  var tuner = Tuner.new(policy, 1)
  for (score, good, bad) in rows {
    feed(edit tuner, good, score, :accept)
    feed(edit tuner, bad, score, :reject)
  }

  report = tuner.set_policy(Policy { ..policy, capacity, priority: :capacity })
  expect report.conflict is not none and tuner.retune() == report
  report
}

const one_doubtful_score: List<(F64, Int, Int)> = [(0.9, 600, 0), (0.7, 190, 10), (0.3, 0, 200)]

test "a region that's over its target hands scores back to idle reviewers, even if its bound rises" {
  capacity: Share = each(0.5, 0.43)
  report = report_in_conflict(one_doubtful_score, (0.01, 0), capacity)
  expect report.cutoffs == Cutoffs.of(none, 0.9) and report.load == 0.43
  expect report.accept_errors == Errors { rate: 0, bound: 0.111203 } and report.review_chance == 1
  expect report.conflict == Conflict { needed: 1, available: capacity }
}

test "a region keeps the scores that reviewers have no room for" {
  (capacity, review_chance, load): (Share, Share, Share) = each((0.42, 1, 0.24), (0.2, 0.8, 0.2))
  report = report_in_conflict(one_doubtful_score, (0.01, 0), capacity)
  expect report.cutoffs == Cutoffs.of(none, 0.7)
  expect report.accept_errors == Errors { rate: 0.0125, bound: 0.104966 }
  expect report.review_chance == review_chance and report.load == load
}

const two_doubtful_scores: List<(F64, Int, Int)> = [
  (0.9, 400, 0),
  (0.7, 96, 4),
  (0.3, 4, 96),
  (0.1, 0, 400),
]

test "the region that's further over its target hands back first, or acceptance on a tie" {
  (targets, cutoffs): ((Share, Share), Cutoffs?) = each(
    ((0.01, 0.02), Cutoffs.of(0.3, 0.9)),
    ((0.01, 0.01), Cutoffs.of(0.3, 0.9)),
    ((0.02, 0.01), Cutoffs.of(0.1, 0.7)),
  )
  report = report_in_conflict(two_doubtful_scores, targets, capacity: 0.15)
  expect report.cutoffs == cutoffs and report.load == 0.145
}

test "both regions hand scores back if there's room" {
  report = report_in_conflict(two_doubtful_scores, (0.01, 0.02), capacity: 0.25)
  expect report.cutoffs == Cutoffs.of(0.1, 0.9) and report.load == 0.24
}

test "a region whose bound meets its target hands nothing back" {
  report = report_in_conflict(two_doubtful_scores, (0.01, 0.15), capacity: 0.25)
  expect report.cutoffs == Cutoffs.of(0.3, 0.9) and report.load == 0.145
  expect report.reject_errors.bound == 0.143749 and report.conflict?.needed == 0.525
}

test "the regions go back within their targets when there's room again" {
  var tuner = with_doubtful_items(Policy { ..usual, capacity: 0.4, priority: :capacity })
  _ = tuner.retune()
  report = tuner.set_policy(Policy { ..tuner.policy, capacity: 0.6 })
  expect report.conflict is none and tuner.edges() == (0.1, 0.9)
}

test "capacity doesn't open a region without verdicts, and the excess is deferred" {
  var tuner = Tuner.new(Policy { ..usual, capacity: 0.3, priority: :capacity }, 1)
  expect 1100 <= feed(edit tuner, 4000, 0.9, none).size <= 1300
  report = tuner.retune()
  expect report.cutoffs == Cutoffs.closed()
    and report.conflict == Conflict { needed: 1, available: 0.3 }
  expect report.review_chance == 0.3 and report.load == 0.3
}

test "a verdict is weighted by the chance that its item had, even if that has changed" {
  var tuner = Tuner.new(Policy { ..usual, capacity: 0.25, priority: :capacity }, 1)
  wrong = feed(edit tuner, 40, 0.9, :reject).size
  _ = tuner.set_policy(Policy { ..tuner.policy, capacity: 1 })
  feed(edit tuner, 2000 - 4 * wrong, 0.9, :accept)
  expect wrong > 0 and tuner.retune().accept_errors.rate == Share.units(wrong * 2000)
}

test "a new policy takes effect at once, and a bad one changes nothing" {
  var tuner = started(usual)
  expect tuner.set_policy(Policy { ..usual, capacity: 0.1 }) fails :audits_exceed_capacity
  expect tuner.policy == usual and tuner.edges() == (0.1, 0.9)

  // The smaller window has room for only the rejected items.
  _ = tuner.set_policy(Policy { ..usual, window: 1000 })
  expect tuner.edges() == (0.1, none)
}

test "a target of 0 closes its region, even with capacity first" {
  var tuner = started(usual)
  report =
    tuner.set_policy(Policy { ..usual, reject_error_target: 0, capacity: 0.3, priority: :capacity })
  expect tuner.edges() == (none, 0.9) and report.review_chance == 0.4
}

test "overdue tickets are reported, and a late verdict still counts" {
  var tuner = Tuner.new(usual, 1)
  tickets = feed(edit tuner, 1000, 0.9, none)
  expect tuner.retune().overdue == 900 and tuner.edges() == (none, none)
  for ticket in tickets { tuner.record(ticket, :accept) }
  expect tuner.retune().overdue == 0 and tuner.edges() == (none, 0.9)
}

test "a saved tuner carries on as the original does" {
  var original = started(usual)
  ticket = ticket_of(original.submit(0.5)) else panic("0.5 is reviewed")
  var restored = load(bytes.encode(original))
  original.record(ticket, :accept)
  restored.record(ticket, :accept)
  for _ in 0..200 { expect restored.submit(0.9) == original.submit(0.9) }
  expect restored.retune() == original.retune()
}

test "a damaged save is refused, or gives a tuner that still works" {
  var small = Tuner.new(
    Policy {
      ..usual,
      accept_error_target: 1,
      reject_error_target: 1,
      min_verdicts: 2,
      window: 8,
      patience: 2,
    },
    1,
  )
  feed(edit small, 5, 0.9, :accept)
  feed(edit small, 5, 0.1, :reject)
  _ = small.retune()
  expect small.edges() == (0.1, 0.9)
  saved = bytes.encode(small)
  for at in 0..saved.size {
    expect bytes.try_decode<Tuner>(saved[..at]) is none
    for byte in [u8(0), 1, 0x7f, 0xff] {
      var damaged = copy saved
      damaged[at] = byte
      var loaded = bytes.try_decode<Tuner>(damaged) else continue
      feed(edit loaded, 3, 0.5, :accept)
      expect loaded.retune().load > 0
    }
  }
}
