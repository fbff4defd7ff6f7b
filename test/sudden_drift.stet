// Counts the wrong acceptances after the bad items' scores rise, with a recent window and without.
// The runs are too long for a test.
import random
import tuner { Count, Policy, Ticket, Tuner, Verdict }

// The counts are from day 15 on, but drift is noted on any day.
data Outcome { wrongly_accepted: Int = 0, sent: Int = 0, reported_drift: Bool = false }

const days = 26
const changed_on = 15
const batches_a_day = 5
const batch_size = 2000

// Bad items score around 0.3 at first, and around `later_mean` from day 15.
fn run(seed: Int, recent_window: Count?, later_mean: F64) -> Outcome {
  policy = Policy {
    accept_error_target: 0.01,
    reject_error_target: 0.02,
    capacity: 0.25,
    priority: :error_targets,
    recent_window,
  }

  var moderator = Tuner.new(policy, seed), world = random.stream(seed, 1), outcome = Outcome {}
  for day in 1..=days {
    has_changed = day >= changed_on
    bad_mean = if has_changed { later_mean } else { 0.3 }
    for _ in 0..batches_a_day {
      var queue = List<(Ticket, Verdict)>()
      for _ in 0..batch_size {
        (truth, mean) = if world.chance(0.6) {
          (Verdict.accept, 0.7)
        } else {
          (Verdict.reject, bad_mean)
        }

        decision = moderator.submit(mean + 0.1 * world.normal())
        if decision is :audit(_, ticket) | :review(ticket) { queue.push((ticket, truth)) }
        if has_changed
            and truth is :reject
            and decision is :automatic(:accept) | :audit(:accept, _) {
          outcome.wrongly_accepted += 1
        }
      }

      if has_changed { outcome.sent += queue.size }
      for (ticket, verdict) in queue { moderator.record(ticket, verdict) }
      if moderator.retune().dropped > 0 { outcome.reported_drift = true }
    }
  }

  outcome
}

fn wrong_in_three_runs(title: Str, recent_window: Count?) -> Int {
  outcomes = List.filled_by(3, seed => run(seed, recent_window, 0.4))
  wrong = outcomes.sum(outcome => outcome.wrongly_accepted)
  items = outcomes.size * (days - changed_on + 1) * batches_a_day * batch_size
  sent = outcomes.sum(outcome => outcome.sent)
  Console.print("{title}: {wrong} wrong acceptances, and {100 * sent / items}% sent to reviewers")
  wrong
}

fn main() -> u8 {
  unwatched = wrong_in_three_runs("no recent window", none)
  watched = wrong_in_three_runs("a recent window of 10,000", 10_000)
  false_alarms =
    List.filled_by(20, seed => run(seed, 10_000, 0.3)).count(outcome => outcome.reported_drift)
  Console.print("{false_alarms} of 20 steady runs reported drift")

  // One is expected, and more than three would come about in under 2% of such sets.
  if 100 * watched < 60 * unwatched and false_alarms <= 3 { 0 } else { 1 }
}
