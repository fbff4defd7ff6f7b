// Runs a tuner on a simulated stream of posts. Partway through, the spammers learn to score higher,
// and later the scorer is mended.
import random
import tuner { Policy, Priority, Report, Score, Share, Ticket, Tuner, Verdict }

data Post { score: F64, deserves: Verdict }

// What happened to a batch of posts. Only a simulation can know the errors.
data Outcome { sent: Int = 0, deferred: Int = 0, accepted: Int = 0, wrongly_accepted: Int = 0 }

const batch_size = 1000
const batches_in_a_row = 10

fn next_post(edit rng: random.Rng, spam_mean: F64) -> Post {
  if rng.chance(0.4) {
    Post { score: spam_mean + 12.0 * rng.normal(), deserves: :reject }
  } else {
    Post { score: 72.0 + 12.0 * rng.normal(), deserves: :accept }
  }
}

// Submits a batch of posts, and then records the reviewers' verdicts on those that were sent.
fn run_batch(edit moderator: Tuner, posts: [Post], edit outcome: Outcome) {
  var queue = List<(Ticket, Verdict)>()
  for post in posts {
    decision = moderator.submit(post.score)
    match decision {
      :audit(_, ticket) | :review(ticket) => queue.push((ticket, post.deserves))
      :deferred => outcome.deferred += 1
      :automatic(_) => {}
    }

    if decision is :automatic(:accept) | :audit(:accept, _) {
      outcome.accepted += 1
      outcome.wrongly_accepted += Int(post.deserves is :reject)
    }
  }

  outcome.sent += queue.size
  for (ticket, verdict) in queue { moderator.record(ticket, verdict) }
}

fn percent(part: Int, total: Int) -> Text {
  if total == 0 { "-" } else { "{(100.0 * F64(part) / F64(total)).to_fixed(1)}%" }
}

fn cutoff_text(cutoff: Score?) -> Text {
  if cutoff is some(score) { score.to_fixed(1) } else { "closed" }
}

fn print_row(cells: [Text], note: Str) {
  Console.print("{cells.map(cell => cell.pad_start(10)).join("")}  {note}".trim_end())
}

fn print_outcome(stage: Str, outcome: Outcome, report: Report) {
  posts = batch_size * batches_in_a_row
  print_row(
    [
      stage,
      cutoff_text(report.cutoffs.reject_up_to),
      cutoff_text(report.cutoffs.accept_from),
      percent(outcome.sent, posts),
      percent(outcome.deferred, posts),
      percent(outcome.wrongly_accepted, outcome.accepted),
    ],
    if report.conflict is some(conflict) {
      "conflict: needs {percent(conflict.needed.units, 1_000_000)}"
    } else {
      ""
    },
  )
}

fn run(priority: Priority) {
  policy = Policy {
    accept_error_target: 0.02,
    reject_error_target: 0.02,
    capacity: 0.25,
    priority,
    audit_share: 0.1,
    window: 20_000,
    patience: 2000,
  }

  var moderator = Tuner.new(policy, seed: 1), rng = random.new(2)
  Console.print(
    "Targets of 2%, capacity for 25% of posts, and {priority} first. A row is 10,000 posts."
  )
  print_row(["spam", "reject to", "accept at", "reviewed", "deferred", "let in"], "")
  for (stage, spam_mean) in [("plain", 25.0), ("disguised", 45.0), ("plain", 25.0)] {
    for _ in 0..4 {
      var outcome = Outcome {}, report = moderator.retune()
      for _ in 0..batches_in_a_row {
        run_batch(
          edit moderator,
          List.filled_by(batch_size, _ => next_post(edit rng, spam_mean)),
          edit outcome,
        )
        report = moderator.retune()
      }

      print_outcome(stage, outcome, report)
    }
  }
}

fn main() {
  run(:error_targets)
  Console.print("")
  run(:capacity)
}
