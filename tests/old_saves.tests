// Loads the saves and tickets that four earlier versions wrote, oldest first. The bytes are those
// versions' own, so never edit or regenerate them.
import bytes
import codec
import tuner { Cutoffs, Policy, Ticket }
import ./helpers {
  expect_expired, expect_taken, expect_unknown, feed, gone_bad, load, load_ticket, lose_tickets,
  started, watchful, withdraw_all,
}

fn from_hex(hex: Str) -> List<u8> { codec.from_hex(hex) else panic("it's hex") }

// This was saved when a ticket was just a number. It had issued 0 to 6, all for a score of 0.9, and
// has a window of 5. Three acceptances would open its region.
fn save_before_scored_tickets() -> List<u8> {
  hex = "85a20d0312bf3468baaecb641fd088ecf7f50633421f8d5780ca5867152f1fdb70a5c7fca064e71f461d519f91"
    + "9b9fac1a40420f8aaf16891874293b52ed77e388489491a5aef987fe05c072261a20a10703c02b9d041a40420f"
    + "1a40420f0019d0078278a885b7e0e082f60936cba5035334ba42b6501a40420fe2cdccccccccccec3fc072e81a"
    + "40420fe2cdccccccccccec3fc072e81a40420fe2cdccccccccccec3fc072e81a40420fe2cdccccccccccec3fc0"
    + "72e81a40420fe2cdccccccccccec3fc072e802"
  from_hex(hex)
}

test "an old save still loads, and the numbers that it issued can be answered" {
  var moderator = load(save_before_scored_tickets())
  expect moderator.record(Ticket(1), :accept) fails :expired
  expect_taken(edit moderator, [Ticket(2)], :accept)

  // They still can after it has issued more, and has been saved again.
  fresh = feed(edit moderator, 1, 0.1, none).map(ticket => load_ticket(bytes.encode(ticket)))
  moderator = load(bytes.encode(moderator))
  expect_taken(edit moderator, [Ticket(3), Ticket(4), Ticket(5), Ticket(6)], :accept)
  expect_taken(edit moderator, fresh, :reject)
  expect moderator.retune().cutoffs.accept_from == 0.9
}

test "the numbers that an old save issued can be withdrawn" {
  var moderator = load(save_before_scored_tickets())
  expect moderator.withdraw(Ticket(1)) fails :expired
  moderator.withdraw(Ticket(2))
  expect moderator.retune().withdrawn == 1
}

test "a number that was issued after an old save answers none of the loaded tuner's items" {
  var moderator = load(save_before_scored_tickets())
  feed(edit moderator, 2, 0.1, none)
  if each(false, true) { moderator = load(bytes.encode(moderator)) }
  expect_unknown(edit moderator, [Ticket(7), Ticket(8), Ticket(9)])
}

// The version before `recent_window` saved this. After the start, it had 160 more items accepted at
// 0.9, and then 40 rejected.
fn save_before_recent_window() -> List<u8> {
  head =
    "85a20d0312bf3468baaecb641f60c6d64996eff02e1f96d37a922720450e1fe3c755fa15ab0cad1f89b2edaeda"
      + "158f4a1a40420f8aaf16891874293b52ed77e388489491a5aef987fe1aa08601c072261a40420f181ec02b9d19"
      + "10271aa086011a40420f1aa0860119d0078278a885b7e2cdccccccccccec3fe29a9999999999b93f83f60936cb"
      + "82fab99808035334ba42b650"
  hex = head
    + "1a40420fe2cdccccccccccec3fc1dee8c00d76".repeat(1000)
    + "1a40420fe29a9999999999b93fc1dee8c0f24f".repeat(1000)
    + "1a40420fe2cdccccccccccec3fc1dee8c00d76".repeat(160)
    + "1a40420fe2cdccccccccccec3fc1dee8c0f24f".repeat(40)
    + "00199808"
  from_hex(hex)
}

// These are that save's first and last tickets.
fn tickets_before_recent_window() -> List<Ticket> {
  stored = ["82e902766b1fcdccccccccccec3f00", "82e902766b1fcdccccccccccec3f199708"]
  stored.map(ticket => load_ticket(from_hex(ticket)))
}

test "an earlier save loads with no recent window, and its tickets can be answered" {
  var moderator = load(save_before_recent_window())
  expect moderator.policy == Policy { ..watchful, recent_window: none }
  report = moderator.retune()
  expect report.dropped == 0 and report.cutoffs == Cutoffs.of(0.1, 0.9)
  expect report.accept_errors.rate == 0.033334
  expect_expired(moderator, tickets_before_recent_window(), 0)
}

test "setting a recent window on an earlier save finds its drift" {
  var loaded = load(save_before_recent_window())
  var current = gone_bad(40).0
  expect loaded.retune().dropped == 0
  expect loaded.set_policy(watchful) == current.retune()
  expect_expired(loaded, tickets_before_recent_window(), 1)
}

// The version before `withdraw` saved this, after the start and `lose_tickets`.
fn save_before_withdrawals() -> List<u8> {
  head =
    "85a20d0312bf3468baaecb641f4bea346b572657be1f3850b1c4f28b84f31fb52901fc598087371fe0fc17b355"
      + "3e884e1a40420f8baf16891874293b52ed77e388489491a55ac1aef987fe1aa08601c072261a40420f181ec02b"
      + "9d18321aa086011a40420fe01aa0860119d0078278a885b7e2cdccccccccccec3fe29a9999999999b93f83f609"
      + "36cb82fab9fc08035334ba42b650"
  from_hex(
    head
      + "1a40420fe2cdccccccccccec3fc1dee8c00d76".repeat(1000)
      + "1a40420fe29a9999999999b93fc1dee8c0f24f".repeat(1000)
      + "1a40420fe2cdccccccccccec3fc072e8".repeat(200)
      + "1a40420fe29a9999999999b93fc1dee8c0f24f".repeat(100)
      + "0019fc08"
  )
}

// It stored the 200 lost tickets as these bytes, which end in each one's number.
fn tickets_before_withdrawals() -> List<Ticket> {
  List.filled_by(200, at => {
    var stored = from_hex("82e902766b1fcdccccccccccec3f19")
    stored.put_le16(u16(2000 + at))
    load_ticket(stored)
  })
}

test "an earlier save loads, and its tickets can be withdrawn" {
  var loaded = load(save_before_withdrawals()), current = started()
  withdraw_all(edit loaded, tickets_before_withdrawals())
  lost = lose_tickets(edit current)
  withdraw_all(edit current, lost)
  report = loaded.retune()
  expect report == current.retune() and report.withdrawn == 200
}

// The version before batches saved this, from `with_sorted_batch` in forecast.tests. Each x is an
// item at 0.9 that was audited.
fn save_before_batches() -> List<u8> {
  head =
    "85a20d0312bf3468baaecb641f58e14c711e6500d81f89812878eda268701f267c873f52fee03e1fa8e45a9524"
      + "3802101a40420f8baf16891874293b52ed77e388489491a55ac1aef987fe1aa08601c072261a20a107181ec02b"
      + "9d18321aa086011ac02709e01aa0860118648278a885b7e2cdccccccccccec3fe29a9999999999b93f83f60936"
      + "cb82fab9b80b035334ba42b650"
  audits = "xx.....xx..x..x.x...xx.xxxxx....x.x.x.xx..x.x..xx."
    + "x...x..x.x.xxx...x..xxx.xxx.xxx...xxx.x....xxxx..x"
  hex = head
    + "1a40420fe2cdccccccccccec3fc1dee8c00d76".repeat(1000)
    + "1a40420fe29a9999999999b93fc1dee8c0f24f".repeat(1000)
    + "1a40420fe2000000000000e03fc072e8".repeat(900)
    + audits
      .replace("x", "1a20a107e2cdccccccccccec3fc1dee8c00d76")
      .replace(".", "1a20a107e2cdccccccccccec3fc0e788")
    + "0019b80b"
  from_hex(hex)
}

test "an earlier save loads, and its items are in no batch" {
  var moderator = load(save_before_batches()), continued = load(save_before_batches())
  report = moderator.retune()
  expect report.cutoffs == Cutoffs.of(0.1, 0.9) and report.load == 0.5 and report.conflict is none

  feed(edit continued, 100, 0.5, none)
  feed(edit continued, 100, 0.9, :accept)
  expect continued.retune().load == 0.75
}
