// Returns the findings on accepting some items, which are listed oldest first.
fn findings(reviews: [Review], patience: Size) -> List<Finding> {
  items = Deque.of(reviews.map(review => Item { score: 0.5, chance: 1, review }))
  observe(items, :accept, patience).map(observation => observation.finding)
}

const good = Review.answered(:accept)
const bad = Review.answered(:reject)

test "an item that nobody was asked about is no evidence" {
  expect findings([:not_asked, good, :not_asked, bad], 10) == [:right, :wrong]
}

test "a verdict that's right for one side is wrong for the other" {
  items = Deque.of([Item { score: 0.7, chance: 0.05, review: good }])
  expect observe(items, :accept, 10) == [Observation { score: 0.7, chance: 0.05, finding: :right }]
  expect observe(items, :reject, 10) == [Observation { score: 0.7, chance: 0.05, finding: :wrong }]
}

test "good news waits for earlier tickets, and bad news doesn't" {
  expect findings([good, :waiting, good, bad], 10) == [:right, :pending, :pending, :wrong]
}

test "a ticket is an error once it's overdue, and then holds nothing back" {
  expect findings([:waiting, good, good], 3) == [:pending, :pending, :pending]
  expect findings([:waiting, good, good], 2) == [:wrong, :right, :right]
  expect findings([:waiting], 0) == [:wrong]
}

// Each run is a number of observations at a score of 0.5, with the same finding and chance.
fn rate_of(runs: [(Size, Finding, Chance)]) -> Share? {
  observations = runs.flat_map(((count, finding, chance)) => List.filled(count, Observation {
    score: 0.5,
    chance,
    finding,
  }))

  error_rate(:accept, 0.5, observations)
}

test "in a rate, an audit stands for all the items that it was drawn from" {
  expect rate_of([(60, :right, 1), (1, :wrong, 0.05)]) == 0.25
  expect rate_of([(60, :right, 1)]) == 0 and rate_of([(1, :wrong, 0.07)]) == 1
}

test "without verdicts, there's no rate" {
  expect rate_of([(1000, each(Finding.pending, :withdrawn), 1)]) is none
}
