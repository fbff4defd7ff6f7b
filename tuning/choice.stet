// Chooses one option for each automatic region.

import ./cutoffs { Score, Verdict, are_apart, widens }
import ./policy { Share, whole }

// A cutoff that a region could take, and how it would do. `covered` is how many of the latest items
// it would decide.
pub data Option { cutoff: Score?, error_bound: Share, right_weight: F64, covered: Size }

// Each list is from narrowest to widest.
pub data Options { accept: List<Option>, reject: List<Option> }

pub data Pair { accept: Option, reject: Option }

// A pair's error rates. Each is none if its region has no evidence.
pub data Rates { accept: Share?, reject: Share? }

// The highest error bound that each region may have, in the units of a Share.
pub data Limits { accept: Size, reject: Size }

// Returns the pair within the limits that gets the most decisions right. That's the widest option
// on each side, unless those overlap. Then the scores between go to the side that they deserve.
//
// Covering the `needed` items, or as many as possible, comes before that.
pub fn best_pair(options: Options, limits: Limits, needed: Size) -> Pair {
  proved require options.start_closed()

  claim result.accept.error_bound.units <= limits.accept
    and result.reject.error_bound.units <= limits.reject
  claim result.is_from(options)

  // No pair within the limits comes nearer to covering the needed items.
  claim if options.are_in_order() {
    every accept in options.accept { is_no_better(accept, options.reject, limits, needed, result) }
  }

  var best = Pair { accept: options.accept[0], reject: options.reject[0] }
  var widest = options.reject.size - 1
  for at, accept in options.accept {
    // One pass is enough: the earlier options for acceptance have had their best partner, and the
    // options for rejection that have been given up would suit none of the later ones.
    invariant if options.are_in_order() {
      every earlier in options.accept[..at] {
        is_no_better(earlier, options.reject, limits, needed, best)
      }
    }

    invariant if options.are_in_order() {
      every later in at..options.accept.size {
        are_ruled_out(options.reject, widest, options.accept[later], limits)
      }
    }

    if accept.error_bound.units > limits.accept { continue }

    // As acceptance widens, rejection can only give way.
    while options.reject[widest].error_bound.units > limits.reject
        or not are_apart(options.reject[widest].cutoff, accept.cutoff) {
      invariant if options.are_in_order() { are_ruled_out(options.reject, widest, accept, limits) }

      widest -= 1
    }

    pair = Pair { accept, reject: options.reject[widest] }
    if pair.rank(needed) >= best.rank(needed) { best = pair }
  }

  best
}

// Returns the pair that covers the needed items, or as many as any pair can, while going as little
// over the targets as possible.
pub fn stretched_pair(options: Options, targets: Limits, needed: Size) -> Pair {
  proved require options.start_closed()

  claim result.is_from(options)

  goal = min(needed, best_pair(options, targets.times(whole * whole), needed).covered())

  // Both limits rise in proportion to their targets, until there's room.
  factor = least(whole, whole * whole, tried => reaches(options, targets.times(tried), goal))
  raised = targets.times(factor)

  // One side's last step may have been large enough to spare the other.
  accept = least(
    targets.accept,
    raised.accept,
    tried => reaches(options, Limits { ..raised, accept: tried }, goal),
  )
  reject = least(
    targets.reject,
    raised.reject,
    tried => reaches(options, Limits { accept, reject: tried }, goal),
  )
  best_pair(options, Limits { accept, reject }, needed)
}

// A wider region has more verdicts, so stretching by the bound can cover more than it has to. This
// hands the spare scores back to the reviewers, from each region that's over its target. The one
// whose error rate is the larger multiple of its target goes first.
pub fn handed_back(
  options: Options,
  pair: Pair,
  rates: Rates,
  targets: Limits,
  needed: Size,
) -> Pair {
  proved require options.are_in_order() and pair.is_from(options)

  claim result.is_from(options) and result.has_none_to_spare(options, targets, needed)
  claim not widens(:accept, pair.accept.cutoff, result.accept.cutoff)
    and not widens(:reject, pair.reject.cutoff, result.reject.cutoff)
  claim if pair.covered() >= needed { result.covered() >= needed } else { identical(result, pair) }
  claim pair.accept.error_bound.units > targets.accept or identical(result.accept, pair.accept)
  claim pair.reject.error_bound.units > targets.reject or identical(result.reject, pair.reject)

  if (rates.accept else 0).units * targets.reject >= (rates.reject else 0).units * targets.accept {
    accept = narrowed(options.accept, pair.accept, targets.accept, needed - pair.reject.covered)
    reject = narrowed(options.reject, pair.reject, targets.reject, needed - accept.covered)
    Pair { accept, reject }
  } else {
    reject = narrowed(options.reject, pair.reject, targets.reject, needed - pair.accept.covered)
    accept = narrowed(options.accept, pair.accept, targets.accept, needed - reject.covered)
    Pair { accept, reject }
  }
}

// Returns the narrowest option that covers the needed items, unless the chosen one meets its target
// or is already short of them.
fn narrowed(side: [Option], chosen: Option, target: Size, needed: Int) -> Option {
  if chosen.error_bound.units <= target or chosen.covered < needed { return chosen }
  side.first_where(option => option.covered >= needed) else panic("the chosen option covers them")
}

fn reaches(options: Options, limits: Limits, goal: Size) -> Bool {
  proved require options.start_closed()

  best_pair(options, limits, goal).covered() >= goal
}

// The factor is in millionths. The largest lifts any target to 1, except a target of 0.
fn Limits.times(self, factor: Size) -> Limits {
  Limits { accept: @accept * factor / whole, reject: @reject * factor / whole }
}

// Finds the least number that passes a test, which `high` and all the numbers above that one do.
fn least(low: Size, high: Size, passes: fn(Size) -> Bool) -> Size {
  var from = low, to = high
  while from < to {
    middle = from + (to - from) / 2
    if passes(middle) { to = middle } else { from = middle + 1 }
  }

  to
}

fn Pair.covered(self) -> Int { @accept.covered + @reject.covered }

fn Pair.rank(self, needed: Size) -> (Int, F64) {
  (min(@covered(), needed), @accept.right_weight + @reject.right_weight)
}

// The closed region is always there to fall back on, since it meets any limit and overlaps nothing.
pub spec fn starts_closed(side: [Option]) -> Bool {
  side.size > 0 and side[0].cutoff is none and side[0].error_bound == 0
}

pub spec fn Options.start_closed(self) -> Bool { starts_closed(@accept) and starts_closed(@reject) }

pub spec fn is_in_order(side: Verdict, options: [Option]) -> Bool {
  every j in 0..options.size {
    every i in 0..j {
      not widens(side, options[j].cutoff, options[i].cutoff)
        and options[i].covered <= options[j].covered
    }
  }
}

pub spec fn Options.are_in_order(self) -> Bool {
  is_in_order(:accept, @accept) and is_in_order(:reject, @reject)
}

spec fn can_pair(accept: Option, reject: Option, limits: Limits) -> Bool {
  reject.error_bound.units <= limits.reject and are_apart(reject.cutoff, accept.cutoff)
}

// Whether no pair with this option for acceptance would cover more of the needed items than `best`.
pub spec fn is_no_better(
  accept: Option,
  rejects: [Option],
  limits: Limits,
  needed: Int,
  best: Pair,
) -> Bool {
  accept.error_bound.units > limits.accept or every reject in rejects {
    not can_pair(accept, reject, limits)
      or min(accept.covered + reject.covered, needed) <= best.covered()
  }
}

spec fn are_ruled_out(rejects: [Option], widest: Int, accept: Option, limits: Limits) -> Bool {
  every at, reject in rejects { at <= widest or not can_pair(accept, reject, limits) }
}

// Each region meets its target, or would leave the pair short of the needed items if it narrowed.
pub spec fn Pair.has_none_to_spare(self, options: Options, targets: Limits, needed: Int) -> Bool {
  (@accept.error_bound.units <= targets.accept
      or is_narrowest(:accept, options.accept, @accept, needed - @reject.covered))
    and (@reject.error_bound.units <= targets.reject
      or is_narrowest(:reject, options.reject, @reject, needed - @accept.covered))
}

pub spec fn is_narrowest(side: Verdict, options: [Option], chosen: Option, needed: Int) -> Bool {
  every option in options {
    not widens(side, option.cutoff, chosen.cutoff) or option.covered < needed
  }
}

pub spec fn Pair.is_from(self, options: Options) -> Bool {
  are_apart(@reject.cutoff, @accept.cutoff)
    and (any option in options.accept { identical(option, @accept) })
    and any option in options.reject { identical(option, @reject) }
}
