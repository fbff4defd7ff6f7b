// The cutoffs that one automatic region could move to, and the evidence for each.

part proofs/candidates, proofs/sorting

import ./cutoffs { Score, Verdict, covers, widens }
import ./evidence {
  Observation, error_lead_between, not_withdrawn, observed_between, right_between, weight_against,
  weighted_shortfall_between,
}
import ./policy { Count }
import ./tally { Tally, tallied }
import ./weights { Balance }

// The tally is of all the observations that the region would hold.
pub data Candidate { cutoff: Score?, tally: Tally }

// A range of scores is bad if its errors outnumber its agreeing verdicts by this many.
const bad_range_lead = 30

// Returns the candidates from narrowest to widest. The first is always the closed region.
pub fn candidates_for(
  side: Verdict,
  current: Score?,
  observations: [Observation],
  min_verdicts: Count,
) -> List<Candidate> {
  claim result.size > 0 and result[0].cutoff is none
  claim every candidate in result {
    not widens(side, current, candidate.cutoff)
      or is_backed_step(side, current, candidate.cutoff, observations, min_verdicts)
  }

  claim every candidate in result {
    identical(candidate.tally, tally_within(side, candidate.cutoff, in_order(side, observations)))
  }

  // A region can always stay as it is, and each candidate holds all that the earlier ones do.
  claim any candidate in result { identical(candidate.cutoff, current) }
  claim are_nested(side, result)

  ordered = outward(side, observations)
  edge = ordered.partition_point(seen => covers(side, current, seen.score))
  prove holds_first(side, current, ordered, edge)
  var candidates: List<Candidate> = [Candidate { cutoff: none, tally: Tally {} }], tally = Tally {}

  // A region may stay as it is, or narrow to any score that has a ticket which isn't withdrawn.
  var has_ticket = false
  for at in 0..edge {
    invariant identical(tally, tallied(ordered[..at]))
    invariant every candidate in candidates { not widens(side, current, candidate.cutoff) }
    invariant every candidate in candidates {
      at == ordered.size or not widens(side, ordered[at].score, candidate.cutoff)
    }

    invariant every candidate in candidates {
      identical(candidate.tally, tally_within(side, candidate.cutoff, ordered))
    }

    seen = ordered[at]
    tally.add(seen)
    if seen.finding is not :withdrawn { has_ticket = true }
    if not ends_tie(ordered, at) { continue }
    if has_ticket and seen.score != current {
      proof tally_of_first(side, seen.score, ordered, at + 1)
      candidates.push(Candidate { cutoff: seen.score, tally })
    }

    has_ticket = false
  }

  proof tally_of_first(side, current, ordered, edge)
  if current is not none { candidates.push(Candidate { cutoff: current, tally }) }
  steps = widenings(side, current, ordered, edge, tally, min_verdicts)
  prove every step in steps {
    is_backed_step(side, current, step.cutoff, observations, min_verdicts)
  } by {
    backing_ignores_order(side, current, step.cutoff, ordered, observations, min_verdicts)
  }

  candidates + steps
}

// A region widens in steps. Each needs enough agreeing verdicts among its own scores, so that a
// long record further in can't carry the region into scores that nobody has looked at. For the same
// reason, they have to be at least half of the tickets, by number and by weight, counting from any
// of its scores to its end. The steps stop short of the first bad range, however many verdicts
// agree beyond it.
//
// The region holds the observations before `edge` now, and `inside` is their tally.
fn widenings(
  side: Verdict,
  current: Score?,
  ordered: [Observation],
  edge: Size,
  inside: Tally,
  min_verdicts: Count,
) -> List<Candidate> {
  proved require is_outward(side, ordered) and holds_first(side, current, ordered, edge)
  proved require identical(inside, tallied(ordered[..edge]))

  claim every step in result {
    is_backed_step(side, current, step.cutoff, ordered, min_verdicts)
  }

  claim every step in result {
    identical(step.tally, tally_within(side, step.cutoff, ordered))
  }

  claim every at, step in result {
    is_backed_step(
      side,
      if at == 0 { current } else { result[at - 1].cutoff },
      step.cutoff,
      ordered,
      min_verdicts,
    )
  }

  claim are_nested(side, result) and every step in result { widens(side, current, step.cutoff) }

  var steps = List<Candidate>(), tally = inside, agreeing = 0

  // How many more agreeing verdicts it would take to match the other tickets, and how much more
  // weight. A surplus isn't carried past its own score, so it can't make up for tickets further
  // out.
  var shortfall = 0, weighted_shortfall = Balance.new()

  // The most that errors outnumber agreeing verdicts, in a range that ends at the latest score.
  var error_lead = 0
  spec var start = edge
  for at in edge..ordered.size {
    invariant edge <= start <= at and holds_first(side, reached(current, steps), ordered, start)
    invariant agreeing == ordered[start..at].count(passed => passed.finding is :right)
    invariant every from in edge..=at {
      not starts_tie(ordered, from) or shortfall_in(ordered[from..at]) <= shortfall
    }

    invariant every from in edge..=at {
      not starts_tie(ordered, from)
        or weighted_shortfall_in(ordered[from..at]) <= weighted_shortfall.total()
    }

    invariant every from in edge..=at {
      not starts_tie(ordered, from) or error_lead_in(ordered[from..at]) <= error_lead
    }

    invariant has_no_bad_range(ordered, edge, at)
    invariant every step in steps {
      at == ordered.size or not widens(side, ordered[at].score, step.cutoff)
    }

    invariant identical(tally, tallied(ordered[..at]))

    seen = ordered[at]
    tally.add(seen)
    if seen.finding is :right { agreeing += 1 }
    against = if seen.finding is :right { -1 } else { 1 }
    shortfall += against
    weighted_shortfall.add(seen.chance, against)
    error_lead += Int(seen.finding is :wrong) - Int(seen.finding is :right)
    if not ends_tie(ordered, at) { continue }
    if error_lead >= bad_range_lead { break }
    error_lead = max(error_lead, 0)
    shortfall = max(shortfall, 0)
    if weighted_shortfall.is_positive() { continue }
    weighted_shortfall.clear()
    if shortfall == 0 and agreeing >= min_verdicts {
      proof tally_of_first(side, seen.score, ordered, at + 1)
      proof step_is_backed(side, current, seen.score, ordered, edge, at + 1, min_verdicts)
      proof step_is_backed(
        side,
        reached(current, steps),
        seen.score,
        ordered,
        start,
        at + 1,
        min_verdicts,
      )
      spec start = at + 1
      steps.push(Candidate { cutoff: seen.score, tally })
      agreeing = 0
    }
  }

  steps
}

// Sorts observations in the order that this side's region would reach them as it widened.
fn outward(side: Verdict, observations: [Observation]) -> List<Observation> {
  claim identical(result, in_order(side, observations)) and is_outward(side, result)
  claim is_permutation(result, observations)

  match side {
    :accept => observations.sorted_by(seen => -seen.score)
    :reject => observations.sorted_by(seen => seen.score)
  }
}

// A cutoff takes in all of a run of equal scores, so it has to be judged on all of them.
fn ends_tie(ordered: [Observation], at: Size) -> Bool {
  at + 1 == ordered.size or ordered[at + 1].score != ordered[at].score
}

// The tally of just the observations that a region with this cutoff would hold.
pub spec fn tally_within(side: Verdict, cutoff: Score?, observations: [Observation]) -> Tally {
  tallied(observations.filter(seen => covers(side, cutoff, seen.score)))
}

// A sum of floats depends on its order, so a claim about a tally has to name that.
pub spec fn in_order(side: Verdict, observations: [Observation]) -> [Observation] {
  match side {
    :accept => observations.sorted_by(seen => -seen.score)
    :reject => observations.sorted_by(seen => seen.score)
  }
}

pub proof fn tally_ignores_withdrawn(side: Verdict, cutoff: Score?, observations: [Observation]) {
  claim identical(
    tally_within(side, cutoff, in_order(side, observations)),
    tally_within(side, cutoff, in_order(side, not_withdrawn(observations))),
  )

  sorting_ignores_withdrawn(side, observations)
  withdrawn_add_nothing(side, cutoff, in_order(side, observations))
}

// The scores that a step adds have enough agreeing verdicts. From any of them to its end, those are
// at least half of the tickets, by number and by weight. It crosses no bad range on the way.
pub spec fn is_backed_step(
  side: Verdict,
  from: Score?,
  to: Score?,
  observations: [Observation],
  min_verdicts: Int,
) -> Bool {
  opaque

  right_between(side, from, to, observations) >= min_verdicts
    and crosses_no_bad_range(side, from, to, observations)
    and is_half_right_by_weight(side, from, to, observations)
    and every inner: Score? {
      widens(side, inner, from)
        or 2 * right_between(side, inner, to, observations)
          >= observed_between(side, inner, to, observations)
    }
}

// From any added score out to the new cutoff, agreeing verdicts have at least half of the weight.
pub spec fn is_half_right_by_weight(
  side: Verdict,
  from: Score?,
  to: Score?,
  observations: [Observation],
) -> Bool {
  every inner: Score? {
    widens(side, inner, from) or weighted_shortfall_between(side, inner, to, observations) <= 0
  }
}

// In no range of the added scores do the errors outnumber the agreeing verdicts by 30 or more.
pub spec fn crosses_no_bad_range(
  side: Verdict,
  from: Score?,
  to: Score?,
  observations: [Observation],
) -> Bool {
  every inner: Score? {
    every outer: Score? {
      widens(side, inner, from)
        or widens(side, to, outer)
        or error_lead_between(side, inner, outer, observations) < 30
    }
  }
}

pub spec fn are_nested(side: Verdict, candidates: [Candidate]) -> Bool {
  every j in 0..candidates.size {
    every i in 0..j { not widens(side, candidates[j].cutoff, candidates[i].cutoff) }
  }
}
