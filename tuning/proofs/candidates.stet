// Lemmas about observations in the order that a region reaches them.

part of candidates

spec fn is_outward(side: Verdict, ordered: [Observation]) -> Bool {
  every j in 0..ordered.size {
    every i in 0..j { covers(side, ordered[j].score, ordered[i].score) }
  }
}

// Whether a region with this cutoff would hold the first `count` observations, and no others.
spec fn holds_first(side: Verdict, cutoff: Score?, ordered: [Observation], count: Int) -> Bool {
  0 <= count <= ordered.size
    and every at, seen in ordered { covers(side, cutoff, seen.score) == (at < count) }
}

proof fn tally_of_first(side: Verdict, cutoff: Score?, ordered: [Observation], count: Int) {
  require holds_first(side, cutoff, ordered, count)

  claim identical(tally_within(side, cutoff, ordered), tallied(ordered[..count]))
}

proof fn withdrawn_add_nothing(side: Verdict, cutoff: Score?, observations: [Observation]) {
  claim identical(
    tally_within(side, cutoff, observations),
    tally_within(side, cutoff, not_withdrawn(observations)),
  )

  if observations.size > 0 {
    withdrawn_add_nothing(side, cutoff, observations[..observations.size - 1])
  }
}

proof fn count_between(
  side: Verdict,
  from: Score?,
  to: Score?,
  ordered: [Observation],
  start: Int,
  end: Int,
) {
  require holds_first(side, from, ordered, start), holds_first(side, to, ordered, end), start <= end

  claim right_between(side, from, to, ordered)
    == ordered[start..end].count(seen => seen.finding is :right)
  claim observed_between(side, from, to, ordered) == end - start
  claim error_lead_between(side, from, to, ordered) == error_lead_in(ordered[start..end])
  claim weighted_shortfall_between(side, from, to, ordered)
    == weighted_shortfall_in(ordered[start..end])
}

spec fn reached(current: Score?, steps: [Candidate]) -> Score? {
  if steps.size == 0 { current } else { steps[steps.size - 1].cutoff }
}

// Whether a cutoff could fall just before this observation.
spec fn starts_tie(ordered: [Observation], at: Int) -> Bool {
  not (0 < at < ordered.size) or ordered[at].score != ordered[at - 1].score
}

// How far the agreeing verdicts fall short of the other tickets.
spec fn shortfall_in(observations: [Observation]) -> Int {
  observations.size - 2 * observations.count(seen => seen.finding is :right)
}

spec fn weighted_shortfall_in(observations: [Observation]) -> Int {
  observations.sum(seen => weight_against(seen))
}

spec fn error_lead_in(observations: [Observation]) -> Int {
  observations.count(seen => seen.finding is :wrong)
    - observations.count(seen => seen.finding is :right)
}

// No range of whole scores from `start` on that runs up to `end` has a larger shortfall.
spec fn bounds_shortfalls(bound: Int, ordered: [Observation], start: Int, end: Int) -> Bool {
  0 <= start <= end <= ordered.size and every from in start..=end {
    not starts_tie(ordered, from) or shortfall_in(ordered[from..end]) <= bound
  }
}

// No range of whole scores from `start` on that runs up to `end` has a larger weighted shortfall.
spec fn bounds_weighted_shortfalls(
  bound: Int,
  ordered: [Observation],
  start: Int,
  end: Int,
) -> Bool {
  0 <= start <= end <= ordered.size and every from in start..=end {
    not starts_tie(ordered, from) or weighted_shortfall_in(ordered[from..end]) <= bound
  }
}

// No range of whole scores from `start` on that runs up to `end` has a larger lead of errors.
spec fn bounds_error_leads(bound: Int, ordered: [Observation], start: Int, end: Int) -> Bool {
  0 <= start <= end <= ordered.size and every from in start..=end {
    not starts_tie(ordered, from) or error_lead_in(ordered[from..end]) <= bound
  }
}

spec fn has_no_bad_range(ordered: [Observation], start: Int, end: Int) -> Bool {
  0 <= start <= end <= ordered.size and every to in start..=end {
    every from in start..to {
      not (starts_tie(ordered, from) and starts_tie(ordered, to))
        or error_lead_in(ordered[from..to]) < 30
    }
  }
}

// How many of the observations a region with this cutoff would hold.
spec fn held_by(side: Verdict, cutoff: Score?, ordered: [Observation]) -> Int {
  claim if is_outward(side, ordered) { holds_first(side, cutoff, ordered, result) }

  ordered.find_where(seen => not covers(side, cutoff, seen.score)) else ordered.size
}

proof fn step_is_backed(
  side: Verdict,
  from: Score?,
  to: Score?,
  ordered: [Observation],
  start: Int,
  end: Int,
  min_verdicts: Int,
) {
  require is_outward(side, ordered)
  require holds_first(side, from, ordered, start), holds_first(side, to, ordered, end), start <= end
  require ordered[start..end].count(seen => seen.finding is :right) >= min_verdicts
  require every at in start..end {
    not starts_tie(ordered, at)
      or (shortfall_in(ordered[at..end]) <= 0 and weighted_shortfall_in(ordered[at..end]) <= 0)
  }

  require has_no_bad_range(ordered, start, end)

  claim is_backed_step(side, from, to, ordered, min_verdicts)

  count_between(side, from, to, ordered, start, end)
  prove every inner: Score? {
    every outer: Score? {
      widens(side, inner, from)
        or widens(side, to, outer)
        or error_lead_between(side, inner, outer, ordered) < 30
    }
  } by {
    first = held_by(side, inner, ordered)
    after = held_by(side, outer, ordered)
    if first <= after { count_between(side, inner, outer, ordered, first, after) }
  }

  prove every inner: Score? {
    widens(side, inner, from)
      or (2 * right_between(side, inner, to, ordered) >= observed_between(side, inner, to, ordered)
        and weighted_shortfall_between(side, inner, to, ordered) <= 0)
  } by {
    at = held_by(side, inner, ordered)
    if at <= end { count_between(side, inner, to, ordered, at, end) }
  }
}

proof fn backing_ignores_order(
  side: Verdict,
  from: Score?,
  to: Score?,
  ordered: [Observation],
  observations: [Observation],
  min_verdicts: Int,
) {
  require is_permutation(ordered, observations)

  claim is_backed_step(side, from, to, ordered, min_verdicts)
    == is_backed_step(side, from, to, observations, min_verdicts)
}
