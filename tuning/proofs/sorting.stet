// A sum of floats depends on its order. These lemmas show that withdrawn tickets don't affect the
// order of the others, by following each observation's place in the unsorted list.

part of candidates

proof fn sorting_ignores_withdrawn(side: Verdict, all: [Observation]) {
  claim identical(not_withdrawn(in_order(side, all)), in_order(side, not_withdrawn(all)))

  rest = not_withdrawn(all)
  kept = places_kept(all, range_list(0, all.size))
  prove identical(rest, gathered(all, kept))
  prove every j in 0..kept.size {
    every i in 0..j { kept[i] < kept[j] }
  }

  // Sorting first and sorting last give the same places in the same order.
  sorted_first = places_kept(all, ranking(side, all))
  sorted_last = ranking(side, rest).map(at => kept.get(at) else 0)
  prove is_permutation(sorted_first, kept)
  prove kept == range_list(0, rest.size).map(at => kept.get(at) else 0)
  prove is_ranked(side, all, sorted_first)
  prove is_ranked(side, all, sorted_last)
  permutation_sorted(sorted_first, sorted_last, (i, j) => goes_before(side, all, i, j))

  // So they give the same observations.
  sort_follows_ranking(side, all)
  sort_follows_ranking(side, rest)
  prove every at in 0..rest.size {
    identical(in_order(side, rest)[at], at_place(all, sorted_last[at]))
  }

  gathering_kept(all, ranking(side, all))
}

proof fn sort_follows_ranking(side: Verdict, all: [Observation]) {
  claim identical(in_order(side, all), gathered(all, ranking(side, all)))

  places = ranking(side, all)
  ranked = gathered(all, places)
  prove is_gathered(ranked, all, places)
  keeps_ties_by_indexes(ranked, all, places, (a, b) => is_nearer(side, a, b))
  stable_sorts_agree(ranked, in_order(side, all), all, (a, b) => is_nearer(side, a, b))
}

proof fn gathering_kept(all: [Observation], places: [Int]) {
  claim identical(not_withdrawn(gathered(all, places)), gathered(all, places_kept(all, places)))
}

// The observations' places, in the order that a region reaches them.
spec fn ranking(side: Verdict, all: [Observation]) -> [Int] {
  opaque

  claim is_permutation(result, range_list(0, all.size)) and is_ranked(side, all, result)

  match side {
    :accept => range_list(0, all.size).sorted_by(place => -at_place(all, place).score)
    :reject => range_list(0, all.size).sorted_by(place => at_place(all, place).score)
  }
}

spec fn is_ranked(side: Verdict, all: [Observation], places: [Int]) -> Bool {
  every j in 0..places.size {
    every i in 0..j { goes_before(side, all, places[i], places[j]) }
  }
}

spec fn goes_before(side: Verdict, all: [Observation], i: Int, j: Int) -> Bool {
  is_nearer(side, at_place(all, i), at_place(all, j))
    or (not is_nearer(side, at_place(all, j), at_place(all, i)) and i < j)
}

spec fn is_nearer(side: Verdict, a: Observation, b: Observation) -> Bool {
  if side is :accept { a.score > b.score } else { a.score < b.score }
}

spec fn places_kept(all: [Observation], places: [Int]) -> [Int] {
  places.filter(place => at_place(all, place).finding is not :withdrawn)
}

spec fn gathered(all: [Observation], places: [Int]) -> [Observation] {
  places.map(place => at_place(all, place))
}

// A spec function needs a value for every input. No proof depends on the one for a bad place.
spec fn at_place(all: [Observation], place: Int) -> Observation {
  all.get(place) else Observation { score: 0.0, chance: 1, finding: :pending }
}
