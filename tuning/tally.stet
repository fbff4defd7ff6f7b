// Bounds a region's error rate from a sample whose items had unequal chances of being seen.

import ./evidence { Observation }
import ./history { Chance }
import ./policy { Confidence, Share, whole }
import ./weights { float_weight }

// The weights of the tickets that were found right and wrong, and the largest of them. These sums
// are rounded, and weights.stet says when that will do.
pub data FloatTally { right_weight: F64 = 0.0, wrong_weight: F64 = 0.0, heaviest: F64 = 0.0 }

pub fn FloatTally.add(edit self, observation: Observation) {
  // An item that wasn't found right is never credited as right.
  claim if observation.finding is not :right { identical(@right_weight, old @right_weight) }
  claim identical(self, (old self).counting(observation))

  weight = float_weight(observation.chance)
  match observation.finding {
    :right => @right_weight += weight
    :wrong => @wrong_weight += weight
    :pending | :withdrawn => return
  }

  @heaviest = max(@heaviest, weight)
}

// The tally of some observations, each counted once. Their order only affects the rounding.
pub spec fn tallied(observations: [Observation]) -> FloatTally {
  last = observations.last() else return FloatTally {}
  tallied(observations[..observations.size - 1]).counting(last)
}

spec fn FloatTally.counting(self, seen: Observation) -> FloatTally {
  if seen.finding is :pending | :withdrawn { return self }
  weight = 1_000_000.0 / F64(seen.chance.units)
  FloatTally {
    right_weight: if seen.finding is :right { @right_weight + weight } else { @right_weight },
    wrong_weight: if seen.finding is :wrong { @wrong_weight + weight } else { @wrong_weight },
    heaviest: max(@heaviest, weight),
  }
}

// No run of likely items can make a tally forget an unlikely one.
pub proof fn heaviest_is_remembered(observations: [Observation]) {
  claim tallied(observations).heaviest >= 0.0
  claim every seen in observations {
    seen.finding is :pending | :withdrawn
      or tallied(observations).heaviest >= 1_000_000.0 / F64(seen.chance.units)
  }
}

// Items that no reviewer has confirmed add nothing to the weight of right decisions.
pub proof fn no_credit_without_verdicts(observations: [Observation]) {
  require every seen in observations { seen.finding is not :right }

  claim tallied(observations).right_weight == 0.0
}

// Returns a rate that the true one is unlikely to exceed. With no evidence, it's 1.
pub fn FloatTally.error_bound(self, audit_share: Chance, confidence: Confidence) -> Share {
  claim if identical(self, FloatTally {}) { result == 1 }

  // The sample is counted as if every item had been as unlikely to be seen as the least likely one.
  // Otherwise many reviews near a cutoff could hide how few audits there are beyond it. It's never
  // counted more generously than audits would be, since a region that opened on full reviews would
  // then close as soon as it had only audits to go on.
  unit = max(@heaviest, float_weight(audit_share))
  errors = @wrong_weight / unit
  size = (@right_weight + @wrong_weight) / unit

  // This is Wilson's score bound, with a continuity correction of half an error. It has a Poisson
  // count's larger variance, since the binomial's makes it a little too hopeful at high rates.
  corrected = errors + 0.5
  z = confidence.quantile
  spread = z * (corrected + z * z / 4.0).sqrt()
  share_above((corrected + z * z / 2.0 + spread) / (size + z * z))
}

// Rounds a bound up to a Share. One from a small sample can pass 1, which no true rate does.
fn share_above(bound: F64) -> Share {
  Share.units(
    (min(bound, 1.0) * F64(whole)).ceil().to_int(0, whole) else panic("a bound is 0 to 1")
  )
}
