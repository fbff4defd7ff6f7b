import ./history { Review }
import ./policy { Confidence }

const usual = Policy {
  accept_error_target: 0.1,
  reject_error_target: 0.1,
  capacity: 1,
  priority: :error_targets,
  audit_share: 1,
}

const good = Review.answered(:accept)
const bad = Review.answered(:reject)

fn many(count: Size, review: Review, chance: Chance = 1, score: Score = 0.9) -> List<Item> {
  List.filled(count, Item { score, chance, review })
}

// Checks a region that accepts from 0.9.
fn checked(older: [Item], recent: [Item], policy: Policy = usual) -> DriftCheck {
  cutoffs = Cutoffs.of(none, 0.9) else panic("one region can't overlap")
  items = Deque.of(older + recent)
  check(:accept, cutoffs, items, Policy { ..policy, recent_window: recent.size })
    else panic("the region is open")
}

test "only an open region is checked, and only with a recent window" {
  cutoffs = Cutoffs.of(none, 0.9) else panic("one region can't overlap")
  expect check(:accept, cutoffs, Deque(), usual) is none
  expect check(:reject, cutoffs, Deque(), Policy { ..usual, recent_window: 5 }) is none
  expect check(:accept, cutoffs, Deque(), Policy { ..usual, recent_window: 5 })
    == DriftCheck { tickets: 0, unanswered: 0, disagreed: none, floor: 0, has_drifted: false }
}

test "the floor is the same at every confidence" {
  (wrong, disagreed, floor, has_drifted): (Size, Share, Share, Bool) =
    each((40, 0.2, 0.133081, true), (32, 0.16, 0.101608, true), (31, 0.155, 0.097736, false))
  policy = Policy { ..usual, confidence: each(Confidence.all) }
  expect checked(many(1000, good), many(200 - wrong, good) + many(wrong, bad), policy)
    == DriftCheck { tickets: 200, unanswered: 0, disagreed, floor, has_drifted }
}

test "the floor has to be above the target, and not just at it" {
  (target, has_drifted): (Share, Bool) = each((0.13308, true), (0.133081, false))
  policy = Policy { ..usual, accept_error_target: target }
  expect checked(many(1000, good), many(160, good) + many(40, bad), policy).has_drifted
    == has_drifted
}

test "unanswered tickets are in the total, and aren't errors even when they're overdue" {
  policy = Policy { ..usual, patience: each(0, 50, 10_000) }
  expect checked(many(1000, good), many(200, :waiting), policy)
    == DriftCheck { tickets: 200, unanswered: 200, disagreed: 0, floor: 0, has_drifted: false }

  // The agreeing verdicts are held, unless the tickets before them are overdue.
  expect checked(many(1000, good), many(60, :waiting) + many(100, good) + many(40, bad), policy)
    == DriftCheck {
      tickets: 200,
      unanswered: 60,
      disagreed: 0.2,
      floor: 0.133081,
      has_drifted: true,
    }
}

test "items that had no ticket, or are outside the region, aren't counted" {
  others = many(300, :not_asked) + many(300, bad, score: 0.89)
  older = many(1000, good)
  recent = many(160, good) + many(40, bad)
  expect checked(others + older, recent + others) == checked(older, recent)
}

test "weights are in units of the heaviest ticket or an audit, whichever is larger" {
  expect checked([], many(320, good) + many(80, bad), Policy { ..usual, audit_share: 0.5 }).floor
    == 0.133081

  heavy = many(1, each(good, :waiting), chance: 0.5)
  result = checked([], heavy + many(318, good) + many(80, bad))
  expect result.tickets == 399 and result.disagreed == 0.2 and result.floor == 0.133081
}

test "half an error, give or take the rounding of its weights, has a floor of 0" {
  for count in 1..=50 {
    policy = Policy { ..usual, audit_share: 0.01 }
    expect checked([], many(count, bad, chance: Chance.units(count * 20_000)), policy).floor == 0
  }
}

test "a region that was already known to be as bad, or wasn't known at all, hasn't drifted" {
  older = each(many(160, good) + many(40, bad), many(10, good), many(1000, :not_asked), [])
  expect not checked(older, many(160, good) + many(40, bad)).has_drifted
}

test "the recent items count toward making an older ticket overdue" {
  // The last 150 older tickets are errors if they're overdue, and say nothing if they aren't.
  (patience, has_drifted) = each((200, false), (350, true))
  older = many(850, good) + many(150, :waiting)
  result = checked(older, many(160, good) + many(40, bad), Policy { ..usual, patience })
  expect result.has_drifted == has_drifted
}

test "an older ticket that's withdrawn is left out of their bound, and lets no recent one into it" {
  recent = many(40, bad) + many(160, good)
  policy = Policy { ..usual, patience: 50 }
  expect not checked(many(100, good) + many(40, :waiting), recent, policy).has_drifted
  expect checked(many(100, good) + many(40, :withdrawn), recent, policy).has_drifted
}
