// Checks whether an automatic region is doing worse on the recent items than the older ones show.

import ./candidates { tally_within }
import ./cutoffs { Cutoffs, Score, Verdict, covers }
import ./evidence { observe_oldest, oldest_evidence_in }
import ./history { Chance, Item, latest }
import ./policy { Policy, Share, whole }
import ./tally { FloatTally }
import ./weights { ExactRatio, exact_weight, float_weight, is_share }

// What an open region's recent tickets showed, at the cutoff that it had before the retune.
pub data DriftCheck {
  // Both of these include the withdrawn tickets.
  tickets: Size,
  unanswered: Size,

  // The weighted share of the tickets that came back disagreeing, or none if there are no tickets.
  disagreed: Share?,

  // A lower bound on that share.
  floor: Share,

  // Whether the floor is above both the region's target and the bound on its older items.
  has_drifted: Bool,
}

// A region's recent tickets. The share that disagreed is exact, and the floor is worked out in
// floats.
data Recent {
  tickets: Size = 0,
  unanswered: Size = 0,
  disagreed: ExactRatio,
  weights: FloatWeights = FloatWeights {},
}

// Unlike a FloatTally, this has every ticket in its total, and only a reviewer's verdict is an
// error, so that slow reviewers don't look like drift.
data FloatWeights { total: F64 = 0.0, disagreeing: F64 = 0.0, heaviest: F64 = 0.0 }

// A false alarm loses evidence for good, so the floor doesn't follow the policy's confidence.
const floor_quantile = 2.3264

// Returns none if the region is closed, or the policy has no recent window.
pub fn check(side: Verdict, cutoffs: Cutoffs, items: Deque<Item>, policy: Policy) -> DriftCheck? {
  require policy.problem() is none

  claim is_checked(result, side, cutoffs, items.items(), policy)
  claim has_grounds(result, side, cutoffs, items.items(), policy)

  recent_window = try policy.recent_window
  cutoff = try cutoffs.cutoff(side)
  older = max(items.size - recent_window, 0)
  recent = recent_tickets(side, cutoff, items, older)
  floor = recent.weights.floor(policy.audit_share)
  DriftCheck {
    tickets: recent.tickets,
    unanswered: recent.unanswered,
    disagreed: recent.disagreed.share(),
    floor,
    has_drifted: floor > policy.error_target(side)
      and floor > older_tally(side, cutoff, items, older, policy.patience)
        .error_bound(policy.audit_share, policy.confidence),
  }
}

fn recent_tickets(side: Verdict, cutoff: Score, items: Deque<Item>, older: Size) -> Recent {
  require older <= items.size

  claim is_counted(result, side, cutoff, items.items()[older..])

  var recent = Recent { disagreed: ExactRatio.new() }
  for at in older..items.size {
    invariant is_counted(recent, side, cutoff, items.items()[older..at])

    item = items[at]
    if item.review is :not_asked or not covers(side, cutoff, item.score) { continue }
    recent.tickets += 1
    if item.review is :waiting | :withdrawn { recent.unanswered += 1 }
    is_disagreeing = item.review is :answered(verdict) and verdict != side
    recent.disagreed.add(item.chance, is_disagreeing)
    recent.weights.add(item.chance, is_disagreeing)
  }

  recent
}

fn older_tally(
  side: Verdict,
  cutoff: Score,
  items: Deque<Item>,
  older: Size,
  patience: Size,
) -> FloatTally {
  require older <= items.size

  claim identical(
    result,
    tally_within(side, cutoff, oldest_evidence_in(items.items(), older, side, patience)),
  )

  var tally = FloatTally {}
  observations = observe_oldest(items, older, side, patience)
  for at, seen in observations {
    invariant identical(tally, tally_within(side, cutoff, observations[..at]))

    if covers(side, cutoff, seen.score) { tally.add(seen) }
  }

  tally
}

fn FloatWeights.add(edit self, chance: Chance, is_disagreeing: Bool) {
  weight = float_weight(chance)
  @total += weight
  if is_disagreeing { @disagreeing += weight }
  @heaviest = max(@heaviest, weight)
}

// This is the lower end of the interval that `FloatTally.error_bound` gives the upper end of.
fn FloatWeights.floor(self, audit_share: Chance) -> Share {
  claim if @disagreeing == 0.0 { result == 0 }

  unit = max(@heaviest, float_weight(audit_share))
  corrected = @disagreeing / unit - 0.5
  if corrected <= 0.0 { return 0 }

  // The square of this is c + z²/2 − z√(c + z²/4), which rounding could take below 0.
  z = floor_quantile
  root = (corrected + z * z / 4.0).sqrt() - z / 2.0
  rate = root * root / (@total / unit + z * z)
  Share.units((rate * F64(whole)).floor().to_int(0, whole) else panic("a rate is 0 to 1"))
}

// The README's rules on drift. The formulas for the floor and the bound are the code's
// own, so only tests check those.
pub spec fn is_checked(
  checked: DriftCheck?,
  side: Verdict,
  cutoffs: Cutoffs,
  items: [Item],
  policy: Policy,
) -> Bool {
  recent_window = policy.recent_window else return checked is none
  cutoff = cutoffs.cutoff(side) else return checked is none
  found = checked else return false
  recent_items = latest(items, recent_window)
  weights = weights_in(side, cutoff, recent_items)
  older = oldest_evidence_in(items, items.size - recent_items.size, side, policy.patience)
  policy.audit_share > 0
    and found.tickets == tickets_in(side, cutoff, recent_items)
    and found.unanswered == unanswered_in(side, cutoff, recent_items)
    and is_share(
      found.disagreed,
      disagreeing_weight_in(side, cutoff, recent_items),
      ticket_weight_in(side, cutoff, recent_items),
    )
    and found.floor == weights.floor(policy.audit_share)
    and found.has_drifted
      == (found.floor > policy.error_target(side)
        and found.floor
          > tally_within(side, cutoff, older).error_bound(policy.audit_share, policy.confidence))
}

spec fn is_counted(recent: Recent, side: Verdict, cutoff: Score, items: [Item]) -> Bool {
  recent.tickets == tickets_in(side, cutoff, items)
    and recent.unanswered == unanswered_in(side, cutoff, items)
    and recent.disagreed.wrong_weight() == disagreeing_weight_in(side, cutoff, items)
    and recent.disagreed.total() == ticket_weight_in(side, cutoff, items)
    and identical(recent.weights, weights_in(side, cutoff, items))
}

spec fn tickets_in(side: Verdict, cutoff: Score, items: [Item]) -> Int {
  items.count(item => item.review is not :not_asked and covers(side, cutoff, item.score))
}

spec fn unanswered_in(side: Verdict, cutoff: Score, items: [Item]) -> Int {
  items.count(item => item.review is :waiting | :withdrawn and covers(side, cutoff, item.score))
}

spec fn ticket_weight_in(side: Verdict, cutoff: Score, items: [Item]) -> Int {
  items.sum(item => if item.review is not :not_asked and covers(side, cutoff, item.score) {
    exact_weight(item.chance)
  } else {
    0
  })
}

spec fn disagreeing_weight_in(side: Verdict, cutoff: Score, items: [Item]) -> Int {
  items.sum(item => if disagrees(side, item) and covers(side, cutoff, item.score) {
    exact_weight(item.chance)
  } else {
    0
  })
}

// Each ticket that the region holds counts once. An unanswered one counts as an agreeing one does.
spec fn weights_in(side: Verdict, cutoff: Score, items: [Item]) -> FloatWeights {
  claim result.disagreeing == 0.0
    or any item in items { covers(side, cutoff, item.score) and disagrees(side, item) }

  last = items.last() else return FloatWeights {}
  before = weights_in(side, cutoff, items[..items.size - 1])
  if last.review is :not_asked or not covers(side, cutoff, last.score) { return before }
  weight = 1_000_000.0 / F64(last.chance.units)
  FloatWeights {
    total: before.total + weight,
    disagreeing: if disagrees(side, last) {
      before.disagreeing + weight
    } else {
      before.disagreeing
    },
    heaviest: max(before.heaviest, weight),
  }
}

spec fn disagrees(side: Verdict, item: Item) -> Bool {
  item.review is :answered(given) and given != side
}

// However slow the reviewers are, there's no drift until one disagrees with the region on a recent
// item. Nor is there any without older items.
pub spec fn has_grounds(
  checked: DriftCheck?,
  side: Verdict,
  cutoffs: Cutoffs,
  items: [Item],
  policy: Policy,
) -> Bool {
  if checked?.has_drifted != true { return true }
  recent_window = policy.recent_window else return false
  items.size > recent_window and any item in latest(items, recent_window) {
    covers(side, cutoffs.cutoff(side), item.score) and disagrees(side, item)
  }
}
