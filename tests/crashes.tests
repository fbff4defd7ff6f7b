// Loads an older save while reviewers still hold later tickets, as a service does after a crash.
import bytes
import codec
import tuner { Cutoffs, Policy, Ticket, Tuner, Verdict }
import ./helpers { load, load_ticket }

const usual = Policy {
  accept_error_target: 0.2,
  reject_error_target: 0,
  capacity: 1,
  priority: :error_targets,
  audit_share: 0.5,
}

// Stores a ticket and reads it back, as README.md says to.
fn stored(ticket: Ticket) -> Ticket { load_ticket(bytes.encode(ticket)) }

fn issue(edit moderator: Tuner, count: Size, score: F64) -> List<Ticket> {
  List.filled_by(count, _ => {
    :review(ticket) = moderator.submit(score) else panic("closed regions review everything")
    stored(ticket)
  })
}

fn expect_taken(edit moderator: Tuner, tickets: [Ticket], verdict: Verdict) {
  for ticket in tickets { expect moderator.record(ticket, verdict) succeeds }
}

fn expect_unknown(edit moderator: Tuner, tickets: [Ticket]) {
  before = bytes.encode(moderator)
  for ticket in tickets {
    expect moderator.record(ticket, :accept) fails :unknown
    expect moderator.withdraw(ticket) fails :unknown
  }

  expect bytes.encode(moderator) == before
}

test "verdicts on lost tickets don't open a region on scores that nobody reviewed" {
  var moderator = Tuner.new(usual, 1)
  saved = bytes.encode(moderator)
  lost = issue(edit moderator, 40, 0.9)
  moderator = load(saved)
  fresh = issue(edit moderator, 40, 0.1)
  expect_unknown(edit moderator, lost)
  expect moderator.retune().cutoffs == Cutoffs.closed()

  expect_taken(edit moderator, fresh, :accept)
  expect moderator.retune().cutoffs.accept_from == 0.1
}

test "tickets from before the save and after the load are taken, and not those in between" {
  var moderator = Tuner.new(usual, 1)
  early = issue(edit moderator, 40, 0.9)
  saved = bytes.encode(moderator)
  lost = issue(edit moderator, 40, 0.5)
  moderator = load(saved)
  fresh = issue(edit moderator, 40, 0.1)
  expect_taken(edit moderator, early, :accept)
  expect_taken(edit moderator, fresh, :reject)
  expect_unknown(edit moderator, lost)
  expect moderator.retune().cutoffs.accept_from == 0.9
}

test "a lost ticket answers a replayed item, if its score is equal" {
  (first, replayed) = each((0.9, 0.9), (0.0, -0.0), (-0.0, 0.0), (F64.infinity(), F64.infinity()))
  var moderator = Tuner.new(usual, 1)
  saved = bytes.encode(moderator)
  lost = issue(edit moderator, 40, first)
  moderator = load(saved)
  _ = issue(edit moderator, 40, replayed)
  expect_taken(edit moderator, lost, :accept)
  expect moderator.retune().cutoffs.accept_from == replayed
}

// This was saved when a ticket was just a number. It had issued 0 to 6, all for a score of 0.9, and
// has a window of 5. Three acceptances would open its region.
fn old_save() -> Tuner {
  hex = "85a20d0312bf3468baaecb641fd088ecf7f50633421f8d5780ca5867152f1fdb70a5c7fca064e71f461d519f91"
    + "9b9fac1a40420f8aaf16891874293b52ed77e388489491a5aef987fe05c072261a20a10703c02b9d041a40420f"
    + "1a40420f0019d0078278a885b7e0e082f60936cba5035334ba42b6501a40420fe2cdccccccccccec3fc072e81a"
    + "40420fe2cdccccccccccec3fc072e81a40420fe2cdccccccccccec3fc072e81a40420fe2cdccccccccccec3fc0"
    + "72e81a40420fe2cdccccccccccec3fc072e802"
  load(codec.from_hex(hex) else panic("it's hex"))
}

test "an old save still loads, and the numbers that it issued can be answered" {
  var moderator = old_save()
  expect moderator.record(Ticket(1), :accept) fails :expired
  expect_taken(edit moderator, [Ticket(2)], :accept)

  // They still can after it has issued more, and has been saved again.
  fresh = issue(edit moderator, 1, 0.1)
  moderator = load(bytes.encode(moderator))
  expect_taken(edit moderator, [Ticket(3), Ticket(4), Ticket(5), Ticket(6)], :accept)
  expect_taken(edit moderator, fresh, :reject)
  expect moderator.retune().cutoffs.accept_from == 0.9
}

test "the numbers that an old save issued can be withdrawn" {
  var moderator = old_save()
  expect moderator.withdraw(Ticket(1)) fails :expired
  moderator.withdraw(Ticket(2))
  expect moderator.retune().withdrawn == 1
}

test "a ticket can be a key" {
  var moderator = Tuner.new(usual, 1)
  expect Set.of(issue(edit moderator, 2, 0.9)).size == 2
}

test "a number that was issued after an old save answers none of the loaded tuner's items" {
  var moderator = old_save()
  _ = issue(edit moderator, 2, 0.1)
  if each(false, true) { moderator = load(bytes.encode(moderator)) }
  expect_unknown(edit moderator, [Ticket(7), Ticket(8), Ticket(9)])
}

// Two of these are equal but have different bits, and two are as near as unequal scores can be.
const scores: List<F64> = [-0.0, 0.0, 0.9, 0.9000000000000001, F64.infinity()]

type Pick = Int where 0 <= it < 5
type Step = submit(Pick) | retune | save | load(Pick)

// `stream` has the score of each item so far, or none for one that had no ticket.
data Timeline { saved: List<u8>, stream: List<F64?> }
data Held { ticket: Ticket, place: Int, score: F64 }

test "whichever saves are loaded, a ticket answers just an item with its place and its score" (
  seed: Int,
  steps: List<Step>,
) {
  policy = Policy { ..usual, accept_error_target: 1, min_verdicts: 1, window: 4, patience: 1 }
  var moderator = Tuner.new(policy, seed), stream = List<F64?>(), held = List<Held>()
  var saves: List<Timeline> = [Timeline { saved: bytes.encode(moderator), stream }]
  for step in steps {
    match step {
      :submit(pick) => if moderator.submit(scores[pick]) is :audit(_, ticket) | :review(ticket) {
        held.push(Held { ticket: stored(ticket), place: stream.size, score: scores[pick] })
        stream.push(scores[pick])
      } else {
        stream.push(none)
      }
      :retune => _ = moderator.retune()
      :save => saves.push(Timeline { saved: bytes.encode(moderator), stream })
      :load(pick) => {
        timeline = saves[pick % saves.size]
        moderator = load(timeline.saved)
        stream = timeline.stream
      }
    }

    for Held { ticket, place, score } in held {
      if place < stream.size - policy.window {
        expect moderator.record(ticket, :accept) fails :expired
        expect moderator.withdraw(ticket) fails :expired
      } else if place < stream.size and stream[place] == score {
        expect moderator.withdraw(ticket) succeeds
        expect_taken(edit moderator, [ticket], :accept)
      } else {
        expect_unknown(edit moderator, [ticket])
      }
    }
  }
}
