// Chooses one option for each automatic region.

import ./cutoffs { Score, are_apart }
import ./policy { Share }

// A cutoff that a region could take, and how it would do. `covered` is how many of the latest items
// it would decide.
pub data Option {
  cutoff: Score?,
  error_rate: Share?,
  error_bound: Share,
  right_weight: F64,
  covered: Size,
}

// Each list is from narrowest to widest, and starts with the closed region, whose bound is 0.
pub data Options { accept: List<Option>, reject: List<Option> }

pub data Pair { accept: Option, reject: Option }

// The highest error bound that each region may have, in the units of a Share.
pub data Limits { accept: Size, reject: Size }

// Returns the pair within the limits that gets the most decisions right. That's the widest option
// on each side, unless those overlap. Then the scores between go to the side that they deserve.
//
// Covering the `needed` items, or as many as possible, comes before that.
pub fn best_pair(options: Options, limits: Limits, needed: Size) -> Pair {
  var best = Pair { accept: options.accept[0], reject: options.reject[0] }
  var widest = options.reject.size - 1
  for accept in options.accept {
    if accept.error_bound.units > limits.accept { continue }

    // As acceptance widens, rejection can only give way.
    while options.reject[widest].error_bound.units > limits.reject
        or not are_apart(options.reject[widest].cutoff, accept.cutoff) {
      widest -= 1
    }

    pair = Pair { accept, reject: options.reject[widest] }
    if pair.rank(needed) >= best.rank(needed) { best = pair }
  }

  best
}

fn Pair.covered(self) -> Int { @accept.covered + @reject.covered }

fn Pair.rank(self, needed: Size) -> (Int, F64) {
  (min(@covered(), needed), @accept.right_weight + @reject.right_weight)
}
