// Runs tuners on long simulated streams, where the truth about every item is known, and measures
// the errors and the load that really come about.
import random
import tuner { Policy, Ticket, Tuner, Verdict }

const usual = Policy {
  accept_error_target: 0.03,
  reject_error_target: 0.03,
  capacity: 0.35,
  priority: :error_targets,
  audit_share: 0.1,
  window: 10_000,
  patience: 1500,
}

// Good items score around 1, and bad ones around `bad_mean`. A reviewer answers after this many
// more items have come in.
data World { bad_mean: F64 = 0.0, good_delay: Int = 50, bad_delay: Int = 50 }

data Stream {
  tuner: Tuner,
  rng: random.Rng,
  submitted: Int = 0,
  due: Map<Int, List<(Ticket, Verdict)>> = Map(),
}

data Measured {
  items: Int,
  sent: Int = 0,
  deferred: Int = 0,
  conflicts: Int = 0,
  automatic: List<(Verdict, Verdict)> = [],
}

fn Stream.new(policy: Policy, seed: Int) -> Stream {
  Stream { tuner: Tuner.new(policy, seed), rng: random.stream(seed, 1) }
}

// Retunes after every 500 items.
fn Stream.run(edit self, world: World, items: Int) -> ignorable Measured {
  var measured = Measured { items }
  for _ in 0..items {
    (truth, mean, delay) = if @rng.chance(0.5) {
      (Verdict.accept, 1.0, world.good_delay)
    } else {
      (Verdict.reject, world.bad_mean, world.bad_delay)
    }

    decision = @tuner.submit(mean + 0.3 * @rng.normal())
    if decision is :automatic(verdict) | :audit(verdict, _) {
      measured.automatic.push((verdict, truth))
    }

    if decision is :deferred { measured.deferred += 1 }
    if decision is :audit(_, ticket) | :review(ticket) {
      measured.sent += 1
      @due.get_or_insert(@submitted + delay, []).push((ticket, truth))
    }

    for (ticket, verdict) in @due.swap_remove(@submitted) else [] { @tuner.record(ticket, verdict) }
    @submitted += 1
    if @submitted % 500 == 0 and @tuner.retune().conflict is not none { measured.conflicts += 1 }
  }

  measured
}

fn Measured.load(self) -> F64 { F64(@sent) / F64(@items) }

// Whether both regions decided at least 100 items, and got no more than this share of them wrong.
fn Measured.errs_within(self, limit: F64) -> Bool {
  Verdict.all.all(side => {
    decided = @automatic.count(((given, _)) => given == side)
    wrong = @automatic.count(((given, truth)) => given == side and truth != side)
    decided >= 100 and F64(wrong) <= limit * F64(decided)
  })
}

test "on a steady stream, the true errors and the load settle within their limits" {
  set_time_limit(120s)
  var stream =
    Stream.new(Policy { ..usual, priority: each(:error_targets, :capacity) }, each(1, 2, 3))
  stream.run(World {}, 10_000)
  settled = stream.run(World {}, 20_000)
  expect settled.errs_within(0.03) and settled.load() <= 0.35 and settled.deferred == 0
}

test "reviewers who are slow on bad items don't fool the tuner, even at the start" {
  set_time_limit(120s)
  var stream = Stream.new(usual, each(1, 2, 3))
  expect stream.run(World { good_delay: 0, bad_delay: 1400 }, 20_000).errs_within(0.03)
}

test "after drift, the error targets are met again if they come first" {
  set_time_limit(120s)

  // The safe regions are narrow after this drift. With 10% of their items audited, there would be
  // too few verdicts to show that they're safe, and they would close.
  var stream = Stream.new(Policy { ..usual, audit_share: 0.3 }, each(1, 2, 3))
  stream.run(World {}, 10_000)
  stream.run(World { bad_mean: 0.4 }, 10_000)
  drifted = stream.run(World { bad_mean: 0.4 }, 20_000)
  expect drifted.errs_within(0.03) and drifted.load() > 0.35 and drifted.conflicts == 40
}

test "after drift, the load stays at the capacity if that comes first" {
  set_time_limit(120s)
  var stream = Stream.new(Policy { ..usual, priority: :capacity }, each(1, 2, 3))
  expect stream.run(World {}, 10_000).load() <= 0.36
  stream.run(World { bad_mean: 0.4 }, 10_000)
  drifted = stream.run(World { bad_mean: 0.4 }, 20_000)
  expect 0.32 <= drifted.load() <= 0.36 and drifted.conflicts == 40 and drifted.deferred == 0
}

test "a score that says nothing never opens a region if the error targets come first" {
  set_time_limit(120s)
  var stream = Stream.new(usual, each(1, 2, 3))
  expect stream.run(World { bad_mean: 1.0 }, 15_000).automatic.is_empty()
}
