// Loads an older save while reviewers still hold later tickets, as a service does after a crash.
import bytes
import tuner { Cutoffs, Policy, Ticket, Tuner }
import ./helpers { expect_taken, expect_unknown, load, load_ticket }

const usual = Policy {
  accept_error_target: 0.2,
  reject_error_target: 0,
  capacity: 1,
  priority: :error_targets,
  audit_share: 0.5,
}

// Stores a ticket and reads it back, as README.md says to.
fn stored(ticket: Ticket) -> Ticket { load_ticket(bytes.encode(ticket)) }

fn issue(edit moderator: Tuner, count: Size, score: F64) -> List<Ticket> {
  List.filled_by(count, _ => {
    :review(ticket) = moderator.submit(score) else panic("closed regions review everything")
    stored(ticket)
  })
}

test "verdicts on lost tickets don't open a region on scores that nobody reviewed" {
  var moderator = Tuner.new(usual, 1)
  saved = bytes.encode(moderator)
  lost = issue(edit moderator, 40, 0.9)
  moderator = load(saved)
  fresh = issue(edit moderator, 40, 0.1)
  expect_unknown(edit moderator, lost)
  expect moderator.retune().cutoffs == Cutoffs.closed()

  expect_taken(edit moderator, fresh, :accept)
  expect moderator.retune().cutoffs.accept_from == 0.1
}

test "tickets from before the save and after the load are taken, and not those in between" {
  var moderator = Tuner.new(usual, 1)
  early = issue(edit moderator, 40, 0.9)
  saved = bytes.encode(moderator)
  lost = issue(edit moderator, 40, 0.5)
  moderator = load(saved)
  fresh = issue(edit moderator, 40, 0.1)
  expect_taken(edit moderator, early, :accept)
  expect_taken(edit moderator, fresh, :reject)
  expect_unknown(edit moderator, lost)
  expect moderator.retune().cutoffs.accept_from == 0.9
}

test "a lost ticket answers a replayed item, if its score is equal" {
  (first, replayed) = each((0.9, 0.9), (0.0, -0.0), (-0.0, 0.0), (F64.infinity(), F64.infinity()))
  var moderator = Tuner.new(usual, 1)
  saved = bytes.encode(moderator)
  lost = issue(edit moderator, 40, first)
  moderator = load(saved)
  _ = issue(edit moderator, 40, replayed)
  expect_taken(edit moderator, lost, :accept)
  expect moderator.retune().cutoffs.accept_from == replayed
}

test "a ticket can be a key" {
  var moderator = Tuner.new(usual, 1)
  expect Set.of(issue(edit moderator, 2, 0.9)).size == 2
}

// Two of these are equal but have different bits, and two are as near as unequal scores can be.
const scores: List<F64> = [-0.0, 0.0, 0.9, 0.9000000000000001, F64.infinity()]

type Pick = Int where 0 <= it < 5
type Step = submit(Pick) | retune | save | load(Pick)

// `stream` has the score of each item so far, or none for one that had no ticket.
data Timeline { saved: List<u8>, stream: List<F64?> }
data Held { ticket: Ticket, place: Int, score: F64 }

test "whichever saves are loaded, a ticket answers just an item with its place and its score" (
  seed: Int,
  steps: List<Step>,
) {
  policy = Policy { ..usual, accept_error_target: 1, min_verdicts: 1, window: 4, patience: 1 }
  var moderator = Tuner.new(policy, seed), stream = List<F64?>(), held = List<Held>()
  var saves: List<Timeline> = [Timeline { saved: bytes.encode(moderator), stream }]
  for step in steps {
    match step {
      :submit(pick) => if moderator.submit(scores[pick]) is :audit(_, ticket) | :review(ticket) {
        held.push(Held { ticket: stored(ticket), place: stream.size, score: scores[pick] })
        stream.push(scores[pick])
      } else {
        stream.push(none)
      }
      :retune => _ = moderator.retune()
      :save => saves.push(Timeline { saved: bytes.encode(moderator), stream })
      :load(pick) => {
        timeline = saves[pick % saves.size]
        moderator = load(timeline.saved)
        stream = timeline.stream
      }
    }

    for Held { ticket, place, score } in held {
      if place < stream.size - policy.window {
        expect moderator.record(ticket, :accept) fails :expired
        expect moderator.withdraw(ticket) fails :expired
      } else if place < stream.size and stream[place] == score {
        expect moderator.withdraw(ticket) succeeds
        expect_taken(edit moderator, [ticket], :accept)
      } else {
        expect_unknown(edit moderator, [ticket])
      }
    }
  }
}
