test "a verdict goes to its ticket's item, even after older items are forgotten" {
  var history = History.new()
  tickets = [0.1, 0.2, 0.3].map(score => history.add(score, 1, true))
  history.keep_latest(2)
  history.answer(tickets[2], :accept)
  expect history.items.map(item => (item.score, item.review))
    == [(0.2, :waiting), (0.3, :answered(:accept))]

  expect history.answer(tickets[0], :accept) fails :expired
  expect not tickets.has(history.add(0.4, 1, true))
}

test "a second verdict replaces the first" {
  var history = History.new()
  ticket = history.add(0.5, 0.05, true)
  history.answer(ticket, :accept)
  history.answer(ticket, :reject)
  expect history.items == Deque.of([Item { score: 0.5, chance: 0.05, review: :answered(:reject) }])
}

test "a ticket that was never issued is refused" {
  var history = History.new()
  not_sent = history.add(0.5, 0.05, false)
  ticket = each(not_sent, Ticket(1), Ticket(-1), Ticket(Int.min_value()), Ticket(Int.max_value()))
  expect history.answer(ticket, :accept) fails :unknown
}
