import ./evidence { Finding }

// Each run is a number of observations that have the same score and finding.
fn observed(runs: [(Size, Score, Finding)]) -> List<Observation> {
  runs.flat_map(((count, score, finding)) => List.filled(count, Observation {
    score,
    chance: 1,
    finding,
  }))
}

// Returns the open candidates' cutoffs, when a step takes three verdicts.
fn cutoffs_for(side: Verdict, current: Score?, runs: [(Size, Score, Finding)]) -> List<Score> {
  candidates_for(side, current, observed(runs), 3).filter_map(candidate => candidate.cutoff)
}

test "a region widens from its own end, by a step for each few verdicts" {
  runs = List.filled_by(7, at => (Size(1), Score(F64(at)), Finding.right))
  expect cutoffs_for(:accept, none, runs) == [4.0, 1.0]
  expect cutoffs_for(:reject, none, runs) == [2.0, 5.0]
}

test "a long record doesn't carry a region into a score with few verdicts" {
  expect cutoffs_for(:accept, none, [(1000, 0.9, :right), (2, 0.5, :right)]) == [0.9]
  expect cutoffs_for(:accept, 0.9, [(1000, 0.9, :right), (2, 0.5, :right)]) == [0.9]
}

test "only verdicts that agree back a step" {
  finding = each(Finding.wrong, :pending, :withdrawn)
  expect cutoffs_for(:accept, none, [(2, 0.9, :right), (1, 0.9, finding)]) == []
}

test "a step waits while most of its tickets are pending" {
  expect cutoffs_for(:accept, none, [(4, 0.9, :pending), (3, 0.8, :right)]) == []
  expect cutoffs_for(:accept, none, [(4, 0.9, :pending), (4, 0.8, :right)]) == [0.8]
}

test "a step answers for its own pending tickets, and not for an earlier step's" {
  expect cutoffs_for(:accept, none, [(5, 0.9, :pending), (5, 0.9, :right), (3, 0.8, :right)])
    == [0.9, 0.8]
}

test "the verdicts on safer scores don't make up for tickets further out" {
  finding = each(Finding.wrong, :pending, :withdrawn)
  runs: List<(Size, Score, Finding)> = [(2, 0.9, :right), (2, 0.5, finding), (1, 0.1, :right)]
  expect cutoffs_for(:accept, none, runs) == []
  expect cutoffs_for(:accept, none, runs + [(1, 0.0, :right)]) == [0.0]
}

test "equal scores make up for each other, in either order" {
  runs: List<(Size, Score, Finding)> = [(3, 0.9, :right), (3, 0.9, :wrong)]
  expect cutoffs_for(:accept, none, runs) == [0.9]
  expect cutoffs_for(:accept, none, runs.reversed()) == [0.9]
  expect cutoffs_for(:accept, none, runs + [(1, 0.9, :wrong)]) == []
}

test "a region may narrow or stay without any backing" {
  expect cutoffs_for(:accept, 0.5, [(1, 0.7, :wrong), (1, 0.9, :right)]) == [0.9, 0.7, 0.5]
  expect cutoffs_for(:reject, 0.5, []) == [0.5]
}

test "a region doesn't narrow to a score whose tickets are all withdrawn" {
  runs: List<(Size, Score, Finding)> = [
    (1, 0.9, :right),
    (1, 0.9, :withdrawn),
    (2, 0.7, :withdrawn),
  ]
  expect cutoffs_for(:accept, 0.5, each(runs, runs.reversed())) == [0.9, 0.5]
}

// With so few scores, most lists have ties. Two of them are equal but have different bits.
const scores: List<Score> = [-F64.infinity(), -1.0, -0.0, 0.0, 0.5, F64.infinity()]

type Pick = Int where 0 <= it < 6

test "each candidate is judged on just the observations that it covers" (
  side: Verdict,
  start: Pick?,
  picks: List<(Pick, Finding)>,
) {
  observations = observed(picks.map(((pick, finding)) => (Size(1), scores[pick], finding)))
  candidates = candidates_for(side, start.map(pick => scores[pick]), observations, 2)
  expect candidates[0].cutoff is none
  for at, candidate in candidates {
    covered = observations.filter(seen => covers(side, candidate.cutoff, seen.score))
    expect candidate.tally.right_weight == F64(covered.count(seen => seen.finding is :right))
    expect candidate.tally.wrong_weight == F64(covered.count(seen => seen.finding is :wrong))
    if at > 0 {
      expect candidate.cutoff is some(edge) and not covers(side, candidates[at - 1].cutoff, edge)
    }
  }
}
