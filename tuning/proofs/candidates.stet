// Lemmas about observations in the order that a region reaches them.

part of candidates

spec fn is_outward(side: Verdict, ordered: [Observation]) -> Bool {
  every j in 0..ordered.size {
    every i in 0..j { covers(side, ordered[j].score, ordered[i].score) }
  }
}

// Whether a region with this cutoff would hold the first `count` observations, and no others.
spec fn holds_first(side: Verdict, cutoff: Score?, ordered: [Observation], count: Int) -> Bool {
  0 <= count <= ordered.size
    and every at, seen in ordered { covers(side, cutoff, seen.score) == (at < count) }
}

proof fn tally_of_first(side: Verdict, cutoff: Score?, ordered: [Observation], count: Int) {
  require holds_first(side, cutoff, ordered, count)

  claim identical(tally_within(side, cutoff, ordered), tallied(ordered[..count]))

  filter_none(ordered[count..], seen => covers(side, cutoff, seen.score))
}

proof fn count_between(
  side: Verdict,
  from: Score?,
  to: Score?,
  ordered: [Observation],
  start: Int,
  end: Int,
) {
  require holds_first(side, from, ordered, start), holds_first(side, to, ordered, end), start <= end

  claim right_between(side, from, to, ordered)
    == ordered[start..end].count(seen => seen.finding is :right)
}

spec fn reached(current: Score?, steps: [Candidate]) -> Score? {
  if steps.size == 0 { current } else { steps[steps.size - 1].cutoff }
}

proof fn step_is_backed(
  side: Verdict,
  from: Score?,
  to: Score?,
  ordered: [Observation],
  start: Int,
  end: Int,
  min_verdicts: Int,
) {
  require holds_first(side, from, ordered, start), holds_first(side, to, ordered, end), start <= end

  spec agreeing = ordered[start..end].count(seen => seen.finding is :right)
  spec pending = ordered[start..end].count(seen => seen.finding is :pending)
  claim is_backed_step(side, from, to, ordered, min_verdicts)
    == (agreeing >= max(min_verdicts, pending))

  count_between(side, from, to, ordered, start, end)
  prove pending_between(side, from, to, ordered[start..end]) == pending
}
