// Checks which items the load is forecast from, even when a batch is larger than `load_window` and
// comes in an order that could mislead.
import bytes
import random
import tuner {
  Conflict, Cutoffs, NanScore, Policy, Priority, Report, Ticket, Tuner, Verdict,
  with_doubtful_items,
}
import ./helpers { feed, fifth_audited, load, readme_item, readme_policy, started }

const usual = Policy {
  accept_error_target: 0.1,
  reject_error_target: 0.1,
  capacity: 0.6,
  priority: :error_targets,
  audit_share: 0.5,
  load_window: 100,
  patience: 50,
}

test "the load follows the latest scores, and not the whole window" {
  var moderator = with_doubtful_items(Policy { ..fifth_audited, capacity: 0.6, load_window: 100 })

  // The first batch is the whole window.
  expect moderator.retune().load == 0.52
  feed(edit moderator, 100, 0.1, :reject)
  expect moderator.retune().load == 0.2
  feed(edit moderator, 75, 0.5, none)
  expect moderator.retune().conflict == Conflict { needed: 0.8, available: 0.6 }
}

// Has opened both regions, and has since been given 900 doubtful items and then 100 good ones.
fn with_sorted_batch() -> Tuner {
  var moderator = started(usual)
  feed(edit moderator, 900, 0.5, none)
  feed(edit moderator, 100, 0.9, :accept)
  moderator
}

test "the forecast covers the whole batch until the next one, whenever the tuner is saved" {
  var moderator = with_sorted_batch()
  if each(false, true) { moderator = load(bytes.encode(moderator)) }
  report = moderator.retune()
  expect report.cutoffs == Cutoffs.of(0.1, 0.9) and report.load == 0.95
  expect report.conflict == Conflict { needed: 0.95, available: 0.6 }

  if each(false, true) { moderator = load(bytes.encode(moderator)) }
  expect moderator.retune() == report

  if each(false, true) { moderator = load(bytes.encode(moderator)) }
  feed(edit moderator, 50, 0.9, :accept)
  later = moderator.retune()
  expect later.load == 0.5 and later.conflict is none
}

test "with capacity first, the chance of review is what the whole batch can afford" {
  var moderator = with_sorted_batch()
  report = moderator.set_policy(Policy { ..usual, priority: :capacity })
  expect report.cutoffs == Cutoffs.of(0.1, 0.9) and report.review_chance == 0.611111
  expect report.load == 0.6 and report.conflict?.needed == 0.95
  expect moderator.policy.load_window == 100
}

test "deferred items are part of their batch" {
  var moderator = started(Policy { ..usual, capacity: 1 }, seed: each(1, 2, 3))
  feed(edit moderator, 100, 0.5, none)
  expect moderator.set_policy(Policy { ..usual, priority: :capacity }).review_chance == 0.6

  expect feed(edit moderator, 900, 0.5, none).size < 900
  feed(edit moderator, 100, 0.9, :accept)
  report = moderator.retune()
  expect report.cutoffs == Cutoffs.of(0.1, 0.9) and report.review_chance == 0.611111
  expect report.conflict?.needed == 0.95
}

test "a policy change ends a batch" {
  var moderator = with_sorted_batch()
  _ = moderator.set_policy(usual)
  feed(edit moderator, 50, 0.9, :accept)
  expect moderator.retune().load == 0.5
}

test "a batch goes on through a save, a refused policy and a refused score" {
  var moderator = load(bytes.encode(with_sorted_batch()))
  expect moderator.set_policy(Policy { ..usual, audit_share: 0 }) fails :no_audits
  expect moderator.submit(F64.nan()) fails NanScore {}
  feed(edit moderator, 500, 0.9, :accept)
  expect moderator.retune().load == 0.8
}

test "the forecast leaves out the part of a batch that has left the window" {
  var moderator = with_sorted_batch()
  feed(edit moderator, 100, 0.9, :accept)
  expect moderator.set_policy(Policy { ..usual, window: 500 }).load == 0.8
  expect moderator.set_policy(usual).load == 0.8
}

// What reviewers were sent on one day, and the report from the evening before.
data Day { sent: Int, forecast: Report }

// Runs the README's example with each day's 10,000 items in ascending order. Returns days 11 to 30.
fn sorted_days(priority: Priority, spread: F64) -> List<Day> {
  policy = Policy { ..readme_policy, priority }
  var moderator = Tuner.new(policy, 1), world = random.new(1), forecast = moderator.retune()
  var days = List<Day>()
  for _ in 1..=30 {
    items = List.filled_by(10_000, _ => readme_item(edit world, spread))
    var queue = List<(Ticket, Verdict)>()
    for (score, truth) in items.sorted_by(item => item.0) {
      if moderator.submit(score) is :audit(_, ticket) | :review(ticket) {
        queue.push((ticket, truth))
      }
    }

    for (ticket, verdict) in queue { moderator.record(ticket, verdict) }
    days.push(Day { sent: queue.size, forecast })
    forecast = moderator.retune()
  }

  days.split_off(10)
}

test "with capacity first, sorted batches don't overrun the reviewers" {
  set_time_limit(120s)
  expect 48_000 <= sorted_days(:capacity, 0.2).sum(day => day.sent) <= 52_000
}

test "with the targets first, a sorted batch's load and conflict are reported" {
  set_time_limit(120s)
  for day in sorted_days(:error_targets, 0.15) {
    expect (day.sent - day.forecast.load.units / 100).abs() <= 300
    expect day.sent <= 2800 or day.forecast.conflict is not none
  }
}
