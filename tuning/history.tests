test "a verdict goes to its ticket's item, even after older items are forgotten" {
  var history = History.new()
  tickets = [0.1, 0.2, 0.3].map(score => history.add(score, 1, true))
  history.keep_latest(2)
  history.answer(tickets[2], :accept)
  expect history.items.map(item => (item.score, item.review))
    == [(0.2, :waiting), (0.3, :answered(:accept))]

  expect history.answer(tickets[0], :accept) fails :expired
  expect not tickets.has(history.add(0.4, 1, true))
}

test "a second verdict replaces the first" {
  var history = History.new()
  ticket = history.add(0.5, 0.05, true)
  history.answer(ticket, :accept)
  history.answer(ticket, :reject)
  expect history.items == Deque.of([Item { score: 0.5, chance: 0.05, review: :answered(:reject) }])
}

test "a ticket that was never issued is refused" {
  var history = History.new()
  not_sent = history.add(0.5, 0.05, false)
  number = each(not_sent.number, 1, -1, Int.min_value(), Int.max_value())
  ticket = each(Ticket { ..not_sent, number }, Ticket(number))
  expect history.answer(ticket, :accept) fails :unknown
  expect history.withdraw(ticket) fails :unknown
}

test "a ticket is refused unless it has its item's score" {
  var history = History.new()
  ticket = history.add(0.5, 0.05, true)
  score_bits: u64? = each(none, 0.5.bits() + 1, (-0.5).bits(), F64.nan().bits())
  expect history.answer(Ticket { ..ticket, score_bits }, :accept) fails :unknown
}
