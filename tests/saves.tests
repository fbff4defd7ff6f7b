// Saves and loads a tuner. Some tests load an older save while reviewers still hold later tickets,
// as a service does after a crash.
import bytes
import tuner { Cutoffs, Policy, Ticket, Tuner }
import ./helpers {
  expect_taken, expect_unknown, feed, fifth_audited, load, load_ticket, started, ticket_of,
}

const usual = Policy {
  accept_error_target: 0.2,
  reject_error_target: 0,
  capacity: 1,
  priority: :error_targets,
  audit_share: 0.5,
}

// Stores a ticket and reads it back, as README.md says to.
fn stored(ticket: Ticket) -> Ticket { load_ticket(bytes.encode(ticket)) }

fn issue(edit moderator: Tuner, count: Size, score: F64) -> List<Ticket> {
  List.filled_by(count, _ => {
    :review(ticket) = moderator.submit(score) else panic("closed regions review everything")
    stored(ticket)
  })
}

test "a saved tuner carries on as the original does" {
  var original = started(fifth_audited)
  ticket = ticket_of(original.submit(0.5)) else panic("0.5 is reviewed")
  var restored = load(bytes.encode(original))
  original.record(ticket, :accept)
  restored.record(ticket, :accept)
  for _ in 0..200 { expect restored.submit(0.9) == original.submit(0.9) }
  expect restored.retune() == original.retune()
}

test "a damaged save is refused, or gives a tuner that still works" {
  var small = Tuner.new(
    Policy {
      ..fifth_audited,
      accept_error_target: 1,
      reject_error_target: 1,
      min_verdicts: 2,
      window: 8,
      patience: 2,
    },
    1,
  )
  feed(edit small, 5, 0.9, :accept)
  feed(edit small, 5, 0.1, :reject)
  _ = small.retune()
  expect small.cutoffs == Cutoffs.of(0.1, 0.9)
  saved = bytes.encode(small)
  for at in 0..saved.size {
    expect bytes.try_decode<Tuner>(saved[..at]) is none
    for byte in [u8(0), 1, 0x7f, 0xff] {
      var damaged = copy saved
      damaged[at] = byte
      var loaded = bytes.try_decode<Tuner>(damaged) else continue
      feed(edit loaded, 3, 0.5, :accept)
      expect loaded.retune().load > 0
    }
  }
}

test "verdicts on lost tickets don't open a region on scores that nobody reviewed" {
  var moderator = Tuner.new(usual, 1)
  saved = bytes.encode(moderator)
  lost = issue(edit moderator, 40, 0.9)
  moderator = load(saved)
  fresh = issue(edit moderator, 40, 0.1)
  expect_unknown(edit moderator, lost)
  expect moderator.retune().cutoffs == Cutoffs.closed()

  expect_taken(edit moderator, fresh, :accept)
  expect moderator.retune().cutoffs.accept_from == 0.1
}

test "tickets from before the save and after the load are taken, and not those in between" {
  var moderator = Tuner.new(usual, 1)
  early = issue(edit moderator, 40, 0.9)
  saved = bytes.encode(moderator)
  lost = issue(edit moderator, 40, 0.5)
  moderator = load(saved)
  fresh = issue(edit moderator, 40, 0.1)
  expect_taken(edit moderator, early, :accept)
  expect_taken(edit moderator, fresh, :reject)
  expect_unknown(edit moderator, lost)
  expect moderator.retune().cutoffs.accept_from == 0.9
}

test "a lost ticket answers a replayed item, if its score is equal" {
  (first, replayed) = each((0.9, 0.9), (0.0, -0.0), (-0.0, 0.0), (F64.infinity(), F64.infinity()))
  var moderator = Tuner.new(usual, 1)
  saved = bytes.encode(moderator)
  lost = issue(edit moderator, 40, first)
  moderator = load(saved)
  _ = issue(edit moderator, 40, replayed)
  expect_taken(edit moderator, lost, :accept)
  expect moderator.retune().cutoffs.accept_from == replayed
}

test "a ticket can be a key" {
  var moderator = Tuner.new(usual, 1)
  expect Set.of(issue(edit moderator, 2, 0.9)).size == 2
}

// Two of these are equal but have different bits, and two are as near as unequal scores can be.
const scores: List<F64> = [-0.0, 0.0, 0.9, 0.9000000000000001, F64.infinity()]

type Pick = Int where 0 <= it < 5
type Step = submit(Pick) | retune | save | load(Pick)

// `stream` has the score of each item so far, or none for one that had no ticket.
data Timeline { saved: List<u8>, stream: List<F64?> }
data Held { ticket: Ticket, place: Int, score: F64 }

test "whichever saves are loaded, a ticket answers just an item with its place and its score" (
  seed: Int,
  steps: List<Step>,
) {
  policy = Policy { ..usual, accept_error_target: 1, min_verdicts: 1, window: 4, patience: 1 }
  var moderator = Tuner.new(policy, seed), stream = List<F64?>(), held = List<Held>()
  var saves: List<Timeline> = [Timeline { saved: bytes.encode(moderator), stream }]
  for step in steps {
    match step {
      :submit(pick) => if moderator.submit(scores[pick]) is :audit(_, ticket) | :review(ticket) {
        held.push(Held { ticket: stored(ticket), place: stream.size, score: scores[pick] })
        stream.push(scores[pick])
      } else {
        stream.push(none)
      }
      :retune => _ = moderator.retune()
      :save => saves.push(Timeline { saved: bytes.encode(moderator), stream })
      :load(pick) => {
        timeline = saves[pick % saves.size]
        moderator = load(timeline.saved)
        stream = timeline.stream
      }
    }

    for Held { ticket, place, score } in held {
      if place < stream.size - policy.window {
        expect moderator.record(ticket, :accept) fails :expired
        expect moderator.withdraw(ticket) fails :expired
      } else if place < stream.size and stream[place] == score {
        expect moderator.withdraw(ticket) succeeds
        expect_taken(edit moderator, [ticket], :accept)
      } else {
        expect_unknown(edit moderator, [ticket])
      }
    }
  }
}
