// How much work a pair of cutoffs makes for the reviewers. The arithmetic is exact.

import ./cutoffs { Cutoffs, Score }
import ./history { Chance }
import ./policy { Share, whole }

// How some items divide between the automatic regions and the review region.
pub data Traffic { automatic: Size, review: Size } where automatic + review > 0

pub fn Traffic.of(scores: [Score], cutoffs: Cutoffs) -> Traffic {
  // With nothing to go on, assume the worst.
  if scores.is_empty() { return Traffic { automatic: 0, review: 1 } }
  review = scores.count(score => cutoffs.region(score) is :review)
  Traffic { automatic: scores.size - review, review }
}

// Returns the share of the items that reviewers can expect to be sent, rounded up.
pub fn Traffic.load(self, audit_share: Share, review_chance: Share) -> Share {
  spec sent = @automatic * audit_share.units + @review * review_chance.units
  spec total = @automatic + @review

  claim sent <= result.units * total < sent + total
  claim result.units == @exact_load(audit_share, review_chance.units)

  tickets = @automatic * audit_share.units + @review * review_chance.units
  Share.units(tickets.ceil_div(@automatic + @review))
}

// The same in millionths, with arithmetic that can't overflow.
pub spec fn Traffic.exact_load(self, audit_share: Share, review_units: Int) -> Int {
  (@automatic * audit_share.units + @review * review_units).ceil_div(@automatic + @review)
}

// Returns the highest chance of review that an item in the review region can be given within
// capacity. It's never below an audit's, so every score goes on being sampled.
pub fn Traffic.affordable_chance(self, audit_share: Chance, capacity: Share) -> Chance {
  require audit_share <= capacity

  claim result >= audit_share and @load(audit_share, result) <= capacity
  claim result == 1 or @exact_load(audit_share, result.units + 1) > capacity.units

  left = (@automatic + @review) * capacity.units - @automatic * audit_share.units
  if left >= @review * whole { 1 } else { Chance.units(left / @review) }
}

// Returns how many of these items have to be automatic for the rest to be reviewed within capacity.
pub fn automatic_needed(total: Size, audit_share: Share, capacity: Share) -> Size {
  require audit_share <= capacity

  claim result <= total
  claim every automatic in 0..=total {
    (automatic >= result)
      == (automatic * audit_share.units + (total - automatic) * whole <= total * capacity.units)
  }

  if capacity == 1 { return 0 }
  (total * (whole - capacity.units)).ceil_div(whole - audit_share.units)
}
