// Runs generated steps on a tuner, keeps a plain log of what happened, and checks the rules in
// NOTES.md against that log. It uses only what a caller can see.
import random
import tuner { Cutoffs, Decision, Errors, Policy, Priority, Report, Share, Ticket, Tuner, Verdict }

const scores: List<F64> = [-F64.infinity(), -1.0, -0.0, 0.0, 0.25, 0.5, 3.0, F64.infinity()]

data Logged { score: F64, chance: F64, ticket: Ticket?, verdict: Verdict? = none }

// A caller's side of the story. The policies are tiny, so that a short run reaches every rule.
data Run { tuner: Tuner, log: List<Logged> = [], review_chance: Share, rng: random.Rng }

fn one_of<T: Copy>(edit rng: random.Rng, choices: [T]) -> T { choices[rng.below(choices.size)] }

fn any_policy(edit rng: random.Rng) -> Policy {
  targets: List<Share> = [0, 0.2, 0.4, 0.7, 1]
  capacities: List<Share> = [0.5, 0.6, 0.8, 1]
  audit_shares: List<Share> = [0.25, 0.5]
  Policy {
    accept_error_target: one_of(edit rng, targets),
    reject_error_target: one_of(edit rng, targets),
    capacity: one_of(edit rng, capacities),
    priority: one_of(edit rng, Priority.all),
    audit_share: one_of(edit rng, audit_shares),
    min_verdicts: rng.between(1, 6),
    window: rng.between(30, 120),
    load_window: rng.between(1, 150),
    patience: rng.between(0, 29),
  }
}

fn float_of(share: Share) -> F64 { F64(share.units) / 1e6 }

fn holds(cutoffs: Cutoffs, side: Verdict, score: F64) -> Bool {
  match side {
    :accept => cutoffs.accept_from is some(lowest) and score >= lowest
    :reject => cutoffs.reject_up_to is some(highest) and score <= highest
  }
}

fn is_automatic(cutoffs: Cutoffs, score: F64) -> Bool {
  holds(cutoffs, :accept, score) or holds(cutoffs, :reject, score)
}

fn Run.submit(edit self, score: F64) {
  decision = @tuner.submit(score)
  for side in Verdict.all {
    is_decided = decision is :automatic(verdict) | :audit(verdict, _) and verdict == side
    expect is_decided == holds(@tuner.cutoffs, side, score)
  }

  if decision is :deferred { expect @tuner.policy.priority is :capacity }
  chance = if is_automatic(@tuner.cutoffs, score) {
    @tuner.policy.audit_share
  } else {
    @review_chance
  }

  @log.push(Logged { score, chance: float_of(chance), ticket: ticket_of(decision) })
  @forget()
}

fn ticket_of(decision: Decision) -> Ticket? {
  if decision is :audit(_, ticket) | :review(ticket) { ticket } else { none }
}

fn Run.forget(edit self) { @log = copy @log.last_items(@tuner.policy.window) }

// Reviewers mostly accept the positive scores.
fn Run.answer(edit self, at: Int) {
  ticket = @log[at].ticket else return
  verdict: Verdict = if (@log[at].score > 0.0) == @rng.chance(0.85) { :accept } else { :reject }
  @tuner.record(ticket, verdict)
  @log[at].verdict = verdict
}

fn Run.is_overdue(self, at: Int) -> Bool {
  @log[at].ticket is not none
    and @log[at].verdict is none
    and @log.size - 1 - at >= @tuner.policy.patience
}

// Returns the weighted error rate of a region, as the README defines it.
fn Run.error_rate(self, side: Verdict) -> F64? {
  var right = 0.0, wrong = 0.0, is_held = false
  for at, item in @log {
    if item.ticket is not none and item.verdict is none and not @is_overdue(at) { is_held = true }
    if not holds(@tuner.cutoffs, side, item.score) { continue }
    if item.verdict == side and not is_held { right += 1.0 / item.chance }
    if @is_overdue(at) or (item.verdict is some(given) and given != side) {
      wrong += 1.0 / item.chance
    }
  }

  if right + wrong == 0.0 { none } else { wrong / (right + wrong) }
}

fn Run.check_region(
  self,
  side: Verdict,
  before: Cutoffs,
  errors: Errors,
  target: Share,
  may_exceed: Bool,
) {
  is_new =
    scores.map(score => holds(@tuner.cutoffs, side, score) and not holds(before, side, score))
  if is_new.has(true) {
    backing = @log.count(
      item => item.verdict == side and is_new[scores.find(item.score) else panic("listed")]
    )
    expect backing >= @tuner.policy.min_verdicts
  }

  if @error_rate(side) is some(rate) {
    expect errors.rate is some(reported)
      and (float_of(reported) - rate).abs() < 2e-6
      and reported <= errors.bound
  } else {
    expect errors.rate is none
      and errors.bound == if @tuner.cutoffs.cutoff(side) is none { 0 } else { 1 }
  }

  expect errors.bound <= target or (may_exceed and target > 0)
}

fn Run.check(edit self, before: Cutoffs, report: Report) {
  policy = @tuner.policy
  @review_chance = report.review_chance
  expect report.cutoffs == @tuner.cutoffs
  expect not scores.any(score => Verdict.all.all(side => holds(report.cutoffs, side, score)))
  expect report.overdue
    == List.filled_by(@log.size, at => @is_overdue(at)).count(is_late => is_late)

  may_exceed = policy.priority is :capacity and report.conflict is not none
  @check_region(:accept, before, report.accept_errors, policy.accept_error_target, may_exceed)
  @check_region(:reject, before, report.reject_errors, policy.reject_error_target, may_exceed)

  latest = @log.last_items(policy.load_window)
  chances = latest.map(item => if is_automatic(report.cutoffs, item.score) {
    policy.audit_share
  } else {
    report.review_chance
  })

  if not latest.is_empty() {
    expect report.load.units == chances.sum(chance => chance.units).ceil_div(latest.size)
  }

  match policy.priority {
    :capacity => expect report.load <= policy.capacity
    :error_targets => {
      expect report.review_chance == 1
      expect report.conflict?.needed
        == if report.load > policy.capacity { report.load } else { none }
    }
  }
}

test "the rules hold through any run of scores, verdicts and policies" (seed: Int) {
  var rng = random.new(seed), started = Tuner.new(any_policy(edit rng), seed)
  review_chance = started.retune().review_chance
  var run = Run { tuner: started, review_chance, rng }
  for _ in 0..30 {
    // Some rounds' tickets are answered at once, and others late, twice or never.
    diligence = one_of(edit run.rng, [1.0, 1.0, 1.0, 0.9, 0.0])
    for _ in 0..run.rng.below(25) {
      run.submit(one_of(edit run.rng, scores))
      if run.rng.chance(diligence) { run.answer(run.log.size - 1) }
      if run.rng.chance(0.3) { run.answer(run.rng.below(run.log.size)) }
    }

    before = run.tuner.cutoffs
    report = if run.rng.chance(0.2) {
      run.tuner.set_policy(any_policy(edit run.rng))
    } else {
      run.tuner.retune()
    }

    run.forget()
    run.check(before, report)
  }
}
