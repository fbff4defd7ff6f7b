// The four rules on a step of widening, each with the counter that keeps it.
//
// A counter is given the added scores' tickets in the order that the region would reach them. A
// cutoff takes in all the tickets at a score, so a rule is only judged after the last of those.

import ./cutoffs { Score, Verdict, widens }
import ./evidence {
  Observation, error_lead_between, observed_between, right_between, weighted_shortfall_between,
}
import ./policy { Count }
import ./weights { ExactBalance }

// Each step needs enough agreeing verdicts among its own scores, so that a long record further in
// can't carry the region into scores that nobody has looked at.
pub data EnoughVerdicts { agreeing: Int = 0 }

pub fn EnoughVerdicts.add(edit self, seen: Observation) {
  if seen.finding is :right { @agreeing += 1 }
}

// Returns whether there are enough for a step. If so, they're used up by it.
pub fn EnoughVerdicts.take_step(edit self, min_verdicts: Count) -> Bool {
  if @agreeing < min_verdicts { return false }
  @agreeing = 0
  true
}

// From any added score out to the cutoff, at least half of the tickets have to agree. The shortfall
// is how many more agreeing verdicts it would take to match the other tickets.
pub data HalfByNumber { shortfall: Int = 0 }

pub fn HalfByNumber.add(edit self, seen: Observation) { @shortfall += count_against(seen) }

// Returns whether the rule holds for a cutoff at this score. A surplus isn't carried past its own
// score, so it can't make up for tickets further out.
pub fn HalfByNumber.end_score(edit self) -> Bool {
  @shortfall = max(@shortfall, 0)
  @shortfall == 0
}

// From any added score out to the cutoff, at least half of the tickets' weight has to agree too.
pub data HalfByWeight { shortfall: ExactBalance }

pub fn HalfByWeight.new() -> HalfByWeight { HalfByWeight { shortfall: ExactBalance.new() } }

pub fn HalfByWeight.add(edit self, seen: Observation) {
  @shortfall.add(seen.chance, count_against(seen))
}

// Returns whether the rule holds for a cutoff at this score, and drops any surplus of weight.
pub fn HalfByWeight.end_score(edit self) -> Bool {
  if @shortfall.is_positive() { return false }
  @shortfall.clear()
  true
}

fn count_against(seen: Observation) -> Int {
  if seen.finding is :right { -1 } else { 1 }
}

// A region can't cross a bad range of scores, however many verdicts agree beyond it. The lead is
// the most that errors outnumber agreeing verdicts, in a range that ends at the latest score.
pub data NoBadRange { error_lead: Int = 0 }

// A range of scores is bad if its errors outnumber its agreeing verdicts by this many.
const bad_range_lead = 30

pub fn NoBadRange.add(edit self, seen: Observation) {
  @error_lead += Int(seen.finding is :wrong) - Int(seen.finding is :right)
}

// Returns false if a bad range ends at this score, which rules out every wider cutoff as well.
pub fn NoBadRange.end_score(edit self) -> Bool {
  @error_lead = max(@error_lead, 0)
  @error_lead < bad_range_lead
}

// These are the same four rules as the claims state them, with no counters.
//
// The scores that a step adds have enough agreeing verdicts. From any of them to its end, those are
// at least half of the tickets, by number and by weight. It crosses no bad range on the way.
pub spec fn is_backed_step(
  side: Verdict,
  from: Score?,
  to: Score?,
  observations: [Observation],
  min_verdicts: Int,
) -> Bool {
  opaque

  right_between(side, from, to, observations) >= min_verdicts
    and crosses_no_bad_range(side, from, to, observations)
    and is_half_right_by_weight(side, from, to, observations)
    and every inner: Score? {
      widens(side, inner, from)
        or 2 * right_between(side, inner, to, observations)
          >= observed_between(side, inner, to, observations)
    }
}

// From any added score out to the new cutoff, agreeing verdicts have at least half of the weight.
pub spec fn is_half_right_by_weight(
  side: Verdict,
  from: Score?,
  to: Score?,
  observations: [Observation],
) -> Bool {
  every inner: Score? {
    widens(side, inner, from) or weighted_shortfall_between(side, inner, to, observations) <= 0
  }
}

// In no range of the added scores do the errors outnumber the agreeing verdicts by 30 or more.
pub spec fn crosses_no_bad_range(
  side: Verdict,
  from: Score?,
  to: Score?,
  observations: [Observation],
) -> Bool {
  every inner: Score? {
    every outer: Score? {
      widens(side, inner, from)
        or widens(side, to, outer)
        or error_lead_between(side, inner, outer, observations) < 30
    }
  }
}
