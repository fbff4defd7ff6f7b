// Returns the findings on accepting some items, which are listed oldest first.
fn findings(reviews: [Review], patience: Size) -> List<Finding> {
  items = Deque.of(reviews.map(review => Item { score: 0.5, chance: 1, review }))
  observe(items, :accept, patience).map(observation => observation.finding)
}

const good = Review.answered(:accept)
const bad = Review.answered(:reject)

test "an item that nobody was asked about is no evidence" {
  expect findings([:not_asked, good, :not_asked, bad], 10) == [:right, :wrong]
}

test "a verdict that's right for one side is wrong for the other" {
  items = Deque.of([Item { score: 0.7, chance: 0.05, review: good }])
  expect observe(items, :accept, 10) == [Observation { score: 0.7, chance: 0.05, finding: :right }]
  expect observe(items, :reject, 10) == [Observation { score: 0.7, chance: 0.05, finding: :wrong }]
}

test "good news waits for earlier tickets, and bad news doesn't" {
  expect findings([good, :waiting, good, bad], 10) == [:right, :pending, :pending, :wrong]
}

test "a ticket is an error once it's overdue, and then holds nothing back" {
  expect findings([:waiting, good, good], 3) == [:pending, :pending, :pending]
  expect findings([:waiting, good, good], 2) == [:wrong, :right, :right]
  expect findings([:waiting], 0) == [:wrong]
}
