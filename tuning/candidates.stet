// The cutoffs that one automatic region could move to, and the evidence for each.

part proofs/candidates, proofs/sorting

import ./backing { EnoughVerdicts, HalfByNumber, HalfByWeight, NoBadRange, is_backed_step }
import ./cutoffs { Score, Verdict, covers, widens }
import ./evidence {
  Observation, error_lead_between, not_withdrawn, observed_between, right_between, weight_against,
  weighted_shortfall_between,
}
import ./policy { Count }
import ./tally { FloatTally, tallied }

// The tally is of all the observations that the region would hold.
pub data Candidate { cutoff: Score?, tally: FloatTally }

// Returns the candidates from narrowest to widest. The first is always the closed region.
pub fn candidates_for(
  side: Verdict,
  current: Score?,
  observations: [Observation],
  min_verdicts: Count,
) -> List<Candidate> {
  claim result.size > 0 and result[0].cutoff is none
  claim every candidate in result {
    not widens(side, current, candidate.cutoff)
      or is_backed_step(side, current, candidate.cutoff, observations, min_verdicts)
  }

  claim every candidate in result {
    identical(candidate.tally, tally_within(side, candidate.cutoff, in_order(side, observations)))
  }

  // A region can always stay as it is, and each candidate holds all that the earlier ones do.
  claim any candidate in result { identical(candidate.cutoff, current) }
  claim are_nested(side, result)

  ordered = outward(side, observations)
  edge = ordered.partition_point(seen => covers(side, current, seen.score))
  prove holds_first(side, current, ordered, edge)
  var candidates: List<Candidate> = [Candidate { cutoff: none, tally: FloatTally {} }]
  var tally = FloatTally {}

  // A region may stay as it is, or narrow to any score that has a ticket which isn't withdrawn.
  var has_unwithdrawn_ticket = false
  for at in 0..edge {
    invariant identical(tally, tallied(ordered[..at]))
    invariant every candidate in candidates { not widens(side, current, candidate.cutoff) }
    invariant every candidate in candidates {
      at == ordered.size or not widens(side, ordered[at].score, candidate.cutoff)
    }

    invariant every candidate in candidates {
      identical(candidate.tally, tally_within(side, candidate.cutoff, ordered))
    }

    seen = ordered[at]
    tally.add(seen)
    if seen.finding is not :withdrawn { has_unwithdrawn_ticket = true }
    if not ends_tie(ordered, at) { continue }
    if has_unwithdrawn_ticket and seen.score != current {
      proof tally_of_first(side, seen.score, ordered, at + 1)
      candidates.push(Candidate { cutoff: seen.score, tally })
    }

    has_unwithdrawn_ticket = false
  }

  proof tally_of_first(side, current, ordered, edge)
  if current is not none { candidates.push(Candidate { cutoff: current, tally }) }
  steps = widenings(side, current, ordered, edge, tally, min_verdicts)
  prove every step in steps {
    is_backed_step(side, current, step.cutoff, observations, min_verdicts)
  } by {
    backing_ignores_order(side, current, step.cutoff, ordered, observations, min_verdicts)
  }

  candidates + steps
}

// A region widens in steps, and each ends at the first score that meets all four of the rules in
// backing.stet.
//
// The region holds the observations before `edge` now, and `inside` is their tally.
fn widenings(
  side: Verdict,
  current: Score?,
  ordered: [Observation],
  edge: Size,
  inside: FloatTally,
  min_verdicts: Count,
) -> List<Candidate> {
  proved require is_outward(side, ordered) and holds_first(side, current, ordered, edge)
  proved require identical(inside, tallied(ordered[..edge]))

  claim every step in result {
    is_backed_step(side, current, step.cutoff, ordered, min_verdicts)
  }

  claim every step in result {
    identical(step.tally, tally_within(side, step.cutoff, ordered))
  }

  claim every at, step in result {
    is_backed_step(
      side,
      if at == 0 { current } else { result[at - 1].cutoff },
      step.cutoff,
      ordered,
      min_verdicts,
    )
  }

  claim are_nested(side, result) and every step in result { widens(side, current, step.cutoff) }

  var steps = List<Candidate>(), tally = inside
  var verdicts = EnoughVerdicts {}, by_number = HalfByNumber {}, by_weight = HalfByWeight.new()
  var ranges = NoBadRange {}

  // This is where the next step begins.
  spec var start = edge
  for at in edge..ordered.size {
    invariant edge <= start <= at and holds_first(side, reached(current, steps), ordered, start)
    invariant verdicts.agreeing == ordered[start..at].count(passed => passed.finding is :right)
    invariant bounds_shortfalls(by_number.shortfall, ordered, edge, at)
    invariant bounds_weighted_shortfalls(by_weight.shortfall.total(), ordered, edge, at)
    invariant bounds_error_leads(ranges.error_lead, ordered, edge, at)
    invariant has_no_bad_range(ordered, edge, at)
    invariant every step in steps {
      at == ordered.size or not widens(side, ordered[at].score, step.cutoff)
    }

    invariant identical(tally, tallied(ordered[..at]))

    seen = ordered[at]
    tally.add(seen)
    verdicts.add(seen)
    ranges.add(seen)
    by_number.add(seen)
    by_weight.add(seen)
    if not ends_tie(ordered, at) { continue }
    if not ranges.end_score() { break }

    // Each of these has to see the end of every score, whatever the other says of it.
    is_half_by_number = by_number.end_score()
    is_half_by_weight = by_weight.end_score()
    if is_half_by_number and is_half_by_weight and verdicts.take_step(min_verdicts) {
      proof tally_of_first(side, seen.score, ordered, at + 1)
      proof step_is_backed(side, current, seen.score, ordered, edge, at + 1, min_verdicts)
      proof step_is_backed(
        side,
        reached(current, steps),
        seen.score,
        ordered,
        start,
        at + 1,
        min_verdicts,
      )
      spec start = at + 1
      steps.push(Candidate { cutoff: seen.score, tally })
    }
  }

  steps
}

// Sorts observations in the order that this side's region would reach them as it widened.
fn outward(side: Verdict, observations: [Observation]) -> List<Observation> {
  claim identical(result, in_order(side, observations)) and is_outward(side, result)
  claim is_permutation(result, observations)

  match side {
    :accept => observations.sorted_by(seen => -seen.score)
    :reject => observations.sorted_by(seen => seen.score)
  }
}

// A cutoff takes in all of a run of equal scores, so it has to be judged on all of them.
fn ends_tie(ordered: [Observation], at: Size) -> Bool {
  at + 1 == ordered.size or ordered[at + 1].score != ordered[at].score
}

// The tally of just the observations that a region with this cutoff would hold.
pub spec fn tally_within(side: Verdict, cutoff: Score?, observations: [Observation]) -> FloatTally {
  tallied(observations.filter(seen => covers(side, cutoff, seen.score)))
}

// A sum of floats depends on its order, so a claim about a tally has to name that.
pub spec fn in_order(side: Verdict, observations: [Observation]) -> [Observation] {
  match side {
    :accept => observations.sorted_by(seen => -seen.score)
    :reject => observations.sorted_by(seen => seen.score)
  }
}

pub proof fn tally_ignores_withdrawn(side: Verdict, cutoff: Score?, observations: [Observation]) {
  claim identical(
    tally_within(side, cutoff, in_order(side, observations)),
    tally_within(side, cutoff, in_order(side, not_withdrawn(observations))),
  )

  sorting_ignores_withdrawn(side, observations)
  withdrawn_add_nothing(side, cutoff, in_order(side, observations))
}

pub spec fn are_nested(side: Verdict, candidates: [Candidate]) -> Bool {
  every j in 0..candidates.size {
    every i in 0..j { not widens(side, candidates[j].cutoff, candidates[i].cutoff) }
  }
}
