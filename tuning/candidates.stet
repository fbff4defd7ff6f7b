// The cutoffs that one automatic region could move to, and the evidence for each.

import ./cutoffs { Score, Verdict, covers }
import ./evidence { Observation }
import ./policy { Count }
import ./tally { Tally }

// The tally is of all the observations that the region would hold.
pub data Candidate { cutoff: Score?, tally: Tally }

// Returns the candidates from narrowest to widest. The first is always the closed region.
pub fn candidates_for(
  side: Verdict,
  current: Score?,
  observations: [Observation],
  min_verdicts: Count,
) -> List<Candidate> {
  inside = outward(side, observations.filter(seen => covers(side, current, seen.score)))
  outside = outward(side, observations.filter(seen => not covers(side, current, seen.score)))
  var candidates: List<Candidate> = [Candidate { cutoff: none, tally: Tally {} }], tally = Tally {}

  // A region may narrow to any score, or stay as it is.
  for at, seen in inside {
    tally.add(seen)
    if ends_tie(inside, at) and seen.score != current {
      candidates.push(Candidate { cutoff: seen.score, tally })
    }
  }

  if current is not none { candidates.push(Candidate { cutoff: current, tally }) }
  candidates + widenings(outside, tally, min_verdicts)
}

// A region widens in steps. Each needs enough agreeing verdicts among its own scores, so that a
// long record further in can't carry the region into scores that nobody has looked at. For the same
// reason, those verdicts have to be as many as the step's tickets that are still pending.
fn widenings(outside: [Observation], inside: Tally, min_verdicts: Count) -> List<Candidate> {
  var steps = List<Candidate>(), tally = inside, agreeing = 0, pending = 0
  for at, seen in outside {
    tally.add(seen)
    if seen.finding is :right { agreeing += 1 }
    if seen.finding is :pending { pending += 1 }
    if ends_tie(outside, at) and agreeing >= max(min_verdicts, pending) {
      steps.push(Candidate { cutoff: seen.score, tally })
      (agreeing, pending) = (0, 0)
    }
  }

  steps
}

// Sorts observations in the order that this side's region would reach them as it widened.
fn outward(side: Verdict, observations: [Observation]) -> List<Observation> {
  match side {
    :accept => observations.sorted_by(seen => -seen.score)
    :reject => observations.sorted_by(seen => seen.score)
  }
}

// A cutoff takes in all of a run of equal scores, so it has to be judged on all of them.
fn ends_tie(ordered: [Observation], at: Size) -> Bool {
  at + 1 == ordered.size or ordered[at + 1].score != ordered[at].score
}
