// Checks whether an automatic region is doing worse on the recent items than the older ones show.

import ./cutoffs { Cutoffs, Score, Verdict, covers }
import ./evidence { observe_oldest }
import ./history { Chance, Item }
import ./policy { Policy, Share, whole }
import ./tally { Tally, share_above, weight_of }

// What an open region's recent tickets showed, at the cutoff that it had before the retune.
pub data DriftCheck {
  tickets: Size,
  unanswered: Size,

  // The weighted share of the tickets that came back disagreeing, or none if there are no tickets.
  disagreed: Share?,

  // A lower bound on that share.
  floor: Share,

  // Whether the floor is above both the region's target and the bound on its older items.
  has_drifted: Bool,
}

// A region's recent tickets. Unlike a Tally, this has them all in its total, and only a reviewer's
// verdict is an error, so that slow reviewers don't look like drift.
data Recent {
  tickets: Size = 0,
  unanswered: Size = 0,
  weight: F64 = 0.0,
  disagreeing_weight: F64 = 0.0,
  heaviest: F64 = 0.0,
}

// A false alarm loses evidence for good, so the floor doesn't follow the policy's confidence.
const floor_quantile = 2.3264

// Returns none if the region is closed, or the policy has no recent window.
pub fn check(side: Verdict, cutoffs: Cutoffs, items: Deque<Item>, policy: Policy) -> DriftCheck? {
  require policy.problem() is none

  recent_window = try policy.recent_window
  cutoff = try cutoffs.cutoff(side)
  older = max(items.size - recent_window, 0)
  recent = recent_tickets(side, cutoff, items, older)
  floor = recent.floor(policy.audit_share)
  DriftCheck {
    tickets: recent.tickets,
    unanswered: recent.unanswered,
    disagreed: recent.disagreed(),
    floor,
    has_drifted: floor > policy.error_target(side)
      and floor > older_tally(side, cutoff, items, older, policy.patience)
        .error_bound(policy.audit_share, policy.confidence),
  }
}

fn recent_tickets(side: Verdict, cutoff: Score, items: Deque<Item>, older: Size) -> Recent {
  var recent = Recent {}
  for at in older..items.size {
    item = items[at]
    if item.review is :not_asked or not covers(side, cutoff, item.score) { continue }
    weight = weight_of(item.chance)
    recent.tickets += 1
    recent.weight += weight
    recent.heaviest = max(recent.heaviest, weight)
    if item.review is :waiting { recent.unanswered += 1 }
    if item.review is :answered(verdict) and verdict != side { recent.disagreeing_weight += weight }
  }

  recent
}

fn older_tally(
  side: Verdict,
  cutoff: Score,
  items: Deque<Item>,
  older: Size,
  patience: Size,
) -> Tally {
  var tally = Tally {}
  for seen in observe_oldest(items, older, side, patience) {
    if covers(side, cutoff, seen.score) { tally.add(seen) }
  }

  tally
}

fn Recent.disagreed(self) -> Share? {
  if @tickets == 0 { none } else { share_above(@disagreeing_weight / @weight) }
}

// This is the lower end of the interval that `Tally.error_bound` gives the upper end of.
fn Recent.floor(self, audit_share: Chance) -> Share {
  unit = max(@heaviest, weight_of(audit_share))
  corrected = @disagreeing_weight / unit - 0.5
  if corrected <= 0.0 { return 0 }

  // The square of this is c + z²/2 − z√(c + z²/4), which rounding could take below 0.
  z = floor_quantile
  root = (corrected + z * z / 4.0).sqrt() - z / 2.0
  rate = root * root / (@weight / unit + z * z)
  Share.units((rate * F64(whole)).floor().to_int(0, whole) else panic("a rate is 0 to 1"))
}
