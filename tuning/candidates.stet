// The cutoffs that one automatic region could move to, and the evidence for each.

import ./cutoffs { Score, Verdict, covers, widens }
import ./evidence { Observation, right_between }
import ./policy { Count }
import ./tally { Tally }

// The tally is of all the observations that the region would hold.
pub data Candidate { cutoff: Score?, tally: Tally }

// Returns the candidates from narrowest to widest. The first is always the closed region.
pub fn candidates_for(
  side: Verdict,
  current: Score?,
  observations: [Observation],
  min_verdicts: Count,
) -> List<Candidate> {
  claim result.size > 0 and result[0].cutoff is none
  claim every candidate in result {
    not widens(side, current, candidate.cutoff)
      or right_between(side, current, candidate.cutoff, observations) >= min_verdicts
  }

  inside = outward(side, observations.filter(seen => covers(side, current, seen.score)))
  var candidates: List<Candidate> = [Candidate { cutoff: none, tally: Tally {} }], tally = Tally {}

  // A region may narrow to any score, or stay as it is.
  for at, seen in inside {
    invariant every candidate in candidates { not widens(side, current, candidate.cutoff) }

    tally.add(seen)
    if ends_tie(inside, at) and seen.score != current {
      candidates.push(Candidate { cutoff: seen.score, tally })
    }
  }

  if current is not none { candidates.push(Candidate { cutoff: current, tally }) }
  candidates + widenings(side, current, observations, tally, min_verdicts)
}

// A region widens in steps. Each needs enough agreeing verdicts among its own scores, so that a
// long record further in can't carry the region into scores that nobody has looked at. For the same
// reason, those verdicts have to be as many as the step's tickets that are still pending.
fn widenings(
  side: Verdict,
  current: Score?,
  observations: [Observation],
  inside: Tally,
  min_verdicts: Count,
) -> List<Candidate> {
  claim every step in result {
    right_between(side, current, step.cutoff, observations) >= min_verdicts
  }

  outside = outward(side, observations.filter(seen => not covers(side, current, seen.score)))
  var steps = List<Candidate>(), tally = inside, agreeing = 0, pending = 0
  for at, seen in outside {
    invariant agreeing <= outside[..at].count(passed => passed.finding is :right)
    invariant every step in steps {
      right_between(side, current, step.cutoff, observations) >= min_verdicts
    }

    tally.add(seen)
    if seen.finding is :right { agreeing += 1 }
    if seen.finding is :pending { pending += 1 }
    if ends_tie(outside, at) and agreeing >= max(min_verdicts, pending) {
      // The new cutoff covers every observation so far, since they're in order.
      prove every passed in outside[..at + 1] {
        covers(side, seen.score, passed.score) and not covers(side, current, passed.score)
      }

      proof count_same(
        outside[..at + 1],
        passed => passed.finding is :right,
        passed => passed.finding is :right
          and covers(side, seen.score, passed.score)
          and not covers(side, current, passed.score),
      )
      prove right_between(side, current, seen.score, outside)
        == right_between(side, current, seen.score, observations)
      steps.push(Candidate { cutoff: seen.score, tally })
      (agreeing, pending) = (0, 0)
    }
  }

  steps
}

// Sorts observations in the order that this side's region would reach them as it widened.
fn outward(side: Verdict, observations: [Observation]) -> List<Observation> {
  match side {
    :accept => observations.sorted_by(seen => -seen.score)
    :reject => observations.sorted_by(seen => seen.score)
  }
}

// A cutoff takes in all of a run of equal scores, so it has to be judged on all of them.
fn ends_tie(ordered: [Observation], at: Size) -> Bool {
  at + 1 == ordered.size or ordered[at + 1].score != ordered[at].score
}
