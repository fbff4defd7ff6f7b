// Runs generated steps on a tuner, keeps a plain log of what happened, and checks the rules in
// NOTES.md against that log. It uses only what a caller can see.
import big { Integer }
import bytes
import random
import tuner {
  Confidence, Conflict, Cutoffs, Decision, DriftCheck, Errors, Policy, Priority, Report, Score,
  Share, Ticket, Tuner, Verdict,
}

const scores: List<F64> = [-F64.infinity(), -1.0, -0.0, 0.0, 0.25, 0.5, 3.0, F64.infinity()]

data Logged {
  score: F64,
  chance: Share,
  ticket: Ticket?,
  verdict: Verdict? = none,
  is_withdrawn: Bool = false,

  // How many retunes came before it.
  batch: Int,
}

// In the rates and bounds, an item whose ticket is withdrawn counts as one that was never sent.
fn Logged.is_sent(self) -> Bool { @ticket is not none and not @is_withdrawn }

// A caller's side of the story. The policies are tiny, so that a short run reaches every rule.
// `draws` has the tuner's seed, and `rng` makes the test's own choices.
data Run {
  tuner: Tuner,
  log: List<Logged> = [],
  retunes: Int = 0,
  review_chance: Share,
  draws: random.Rng,
  rng: random.Rng,

  // The chance that a reviewer accepts a positive score, or rejects any other.
  agreement: F64 = 0.85,

  // The scores at which a reviewer does the opposite.
  patch: List<F64> = [],
}

fn one_of<T: Copy>(edit rng: random.Rng, choices: [T]) -> T { choices[rng.below(choices.size)] }

fn any_policy(edit rng: random.Rng) -> Policy {
  targets: List<Share> = [0, 0.2, 0.4, 0.7, 1]
  capacities: List<Share> = [0.5, 0.6, 0.8, 1]
  audit_shares: List<Share> = [0.25, 0.5]
  Policy {
    accept_error_target: one_of(edit rng, targets),
    reject_error_target: one_of(edit rng, targets),
    capacity: one_of(edit rng, capacities),
    priority: one_of(edit rng, Priority.all),
    audit_share: one_of(edit rng, audit_shares),
    min_verdicts: rng.between(1, 6),
    confidence: one_of(edit rng, Confidence.all),
    window: rng.between(30, 120),
    load_window: rng.between(1, 150),
    patience: rng.between(0, 29),
  }
}

fn float_of(share: Share) -> F64 { F64(share.units) / 1e6 }

// Returns the weight of some of these items and the weight of them all, over a common denominator.
fn exact_weights(some_of: [Logged], all: [Logged]) -> (Integer, Integer) {
  var some_weight = Integer.from_int(0), all_weight = Integer.from_int(0)
  var denominator = Integer.from_int(1)
  for units in Set.of(all.map(item => item.chance.units)) {
    some_weight = some_weight.mul_int(units)
      .add(denominator.mul_int(some_of.count(item => item.chance.units == units)))
    all_weight = all_weight.mul_int(units)
      .add(denominator.mul_int(all.count(item => item.chance.units == units)))
    denominator = denominator.mul_int(units)
  }

  (some_weight, all_weight)
}

// Returns the weighted share that some of these items are, rounded up, or none if there are no
// items.
fn share_of(some_of: [Logged], all: [Logged]) -> Share? {
  (weight, total) = exact_weights(some_of, all)
  division = try weight.mul_int(1_000_000).div_rem_floor(total)
  units = division.quotient.to_int() else panic("a share is at most 1")
  Share.units(units + division.remainder.sign())
}

// Whether the agreeing verdicts are at least half of the tickets, by number and by weight.
fn is_half(agreeing: [Logged], tickets: [Logged]) -> Bool {
  if 2 * agreeing.size < tickets.size { return false }
  (agreeing_weight, total) = exact_weights(agreeing, tickets)
  agreeing_weight.mul_int(2).compare(total) >= 0
}

fn holds(cutoffs: Cutoffs, side: Verdict, score: F64) -> Bool {
  match side {
    :accept => cutoffs.accept_from is some(lowest) and score >= lowest
    :reject => cutoffs.reject_up_to is some(highest) and score <= highest
  }
}

fn is_automatic(cutoffs: Cutoffs, score: F64) -> Bool {
  holds(cutoffs, :accept, score) or holds(cutoffs, :reject, score)
}

fn Run.submit(edit self, score: F64) {
  decision = @tuner.submit(score)
  for side in Verdict.all {
    is_decided = decision is :automatic(verdict) | :audit(verdict, _) and verdict == side
    expect is_decided == holds(@tuner.cutoffs, side, score)
  }

  if decision is :deferred { expect @tuner.policy.priority is :capacity }
  chance = if is_automatic(@tuner.cutoffs, score) {
    @tuner.policy.audit_share
  } else {
    @review_chance
  }

  expect (ticket_of(decision) is not none) == (@draws.below(1_000_000) < chance.units)
  @log.push(Logged { score, chance, ticket: ticket_of(decision), batch: @retunes })
  @forget()
}

fn ticket_of(decision: Decision) -> Ticket? {
  if decision is :audit(_, ticket) | :review(ticket) { ticket } else { none }
}

fn Run.forget(edit self) { @log = copy @log.last_items(@tuner.policy.window) }

fn Run.answer(edit self, at: Int) {
  ticket = @log[at].ticket else return
  is_good = (@log[at].score > 0.0) != @patch.has(@log[at].score)
  verdict: Verdict = if is_good == @rng.chance(@agreement) { :accept } else { :reject }
  @tuner.record(ticket, verdict)
  @log[at].verdict = verdict
  @log[at].is_withdrawn = false
}

fn Run.withdraw(edit self, at: Int) {
  ticket = @log[at].ticket else return
  before = @tuner.cutoffs
  @tuner.withdraw(ticket)
  expect @tuner.cutoffs == before
  if @log[at].verdict is none { @log[at].is_withdrawn = true }
}

fn Run.is_overdue(self, at: Int) -> Bool {
  @log[at].is_sent() and @log[at].verdict is none and @log.size - 1 - at >= @tuner.policy.patience
}

// Returns the weighted error rate of a region, as the README defines it.
fn Run.error_rate(self, side: Verdict, cutoffs: Cutoffs) -> Share? {
  var counted = List<Logged>(), wrong = List<Logged>(), is_held = false
  for at, item in @log {
    if item.is_sent() and item.verdict is none and not @is_overdue(at) { is_held = true }
    if not holds(cutoffs, side, item.score) { continue }
    if item.verdict == side and not is_held { counted.push(item) }
    if @is_overdue(at) or (item.verdict is some(given) and given != side) {
      counted.push(item)
      wrong.push(item)
    }
  }

  share_of(wrong, counted)
}

fn Run.check_region(
  self,
  side: Verdict,
  before: Cutoffs,
  errors: Errors,
  target: Share,
  may_exceed: Bool,
) {
  is_new =
    scores.map(score => holds(@tuner.cutoffs, side, score) and not holds(before, side, score))
  if is_new.has(true) {
    backing = @log.count(
      item => item.verdict == side and is_new[scores.find(item.score) else panic("listed")]
    )
    expect backing >= @tuner.policy.min_verdicts
  }

  // From any new score out to the cutoff, reviewers have agreed on at least half of the tickets.
  for at, inner in scores {
    if not is_new[at] { continue }
    tickets = @log.filter(
      item => item.ticket is not none
        and holds(@tuner.cutoffs, side, item.score)
        and reaches(side, item.score, inner)
    )
    expect is_half(tickets.filter(item => item.verdict == side), tickets)
  }

  if @error_rate(side, @tuner.cutoffs) is some(rate) {
    expect errors.rate == rate and rate <= errors.bound
  } else {
    expect errors.rate is none
      and errors.bound == if @tuner.cutoffs.cutoff(side) is none { 0 } else { 1 }
  }

  expect errors.bound <= target or (may_exceed and target > 0)
}

// What the README says of a region with this cutoff. The rest of the model is built on this.
data Modeled { cutoff: Score?, right: F64, bound: Share }

fn reaches(side: Verdict, cutoff: Score?, score: F64) -> Bool {
  cutoff is some(edge) and if side is :accept { score >= edge } else { score <= edge }
}

type Counted = right | wrong | not_yet

// Returns each item that counts as sent, and how it counts for this side.
fn Run.counted(self, side: Verdict) -> List<(Logged, Counted)> {
  var counted = List<(Logged, Counted)>(), is_held = false
  for at, item in @log {
    if not item.is_sent() { continue }
    if item.verdict is none and not @is_overdue(at) { is_held = true }
    is_wrong = @is_overdue(at) or (item.verdict is some(given) and given != side)
    counted.push((item, if is_wrong { :wrong } else if is_held { :not_yet } else { :right }))
  }

  counted
}

fn Run.modeled(self, side: Verdict, cutoff: Score?) -> Modeled {
  @modeled_on(@counted(side), side, cutoff)
}

fn Run.modeled_on(self, tickets: [(Logged, Counted)], side: Verdict, cutoff: Score?) -> Modeled {
  var right = 0.0, wrong = 0.0, lowest_chance = float_of(@tuner.policy.audit_share)
  for (item, counted) in tickets {
    if not reaches(side, cutoff, item.score) or counted is :not_yet { continue }
    if counted is :right {
      right += 1.0 / float_of(item.chance)
    } else {
      wrong += 1.0 / float_of(item.chance)
    }

    lowest_chance = min(lowest_chance, float_of(item.chance))
  }

  z = match @tuner.policy.confidence {
    :p90 => 1.2816
    :p95 => 1.6449
    :p99 => 2.3264
  }

  errors = wrong * lowest_chance + 0.5
  most_errors = (z / 2.0 + (errors + z * z / 4.0).sqrt()).powi(2)
  bound = most_errors / ((right + wrong) * lowest_chance + z * z)
  units = if cutoff is none { 0 } else { (bound * 1e6).ceil().to_int_clamped(0, 1_000_000) }
  Modeled { cutoff, right, bound: Share.units(units) }
}

// Whether errors outnumber agreeing verdicts by 30 or more in some range of the added scores.
fn crosses_bad_range(side: Verdict, from: Score?, to: Score, tickets: [(Logged, Counted)]) -> Bool {
  added = tickets.filter(
    ((item, _)) => reaches(side, to, item.score) and not reaches(side, from, item.score)
  )
  scores.any(low => scores.any(high => {
    errors = added.count(((item, how)) => low <= item.score <= high and how is :wrong)
    agreeing = added.count(((item, how)) => low <= item.score <= high and how is :right)
    errors - agreeing >= 30
  }))
}

// Returns the regions that a retune may choose from: the closed one, the one that it had, a
// narrower one that ends at a ticket's score, or a wider one at the end of a backed step.
fn Run.choices(self, side: Verdict, before: Score?) -> List<Modeled> {
  counted = @counted(side)

  // A withdrawn ticket is among those that half must agree on, as an unanswered one is.
  tickets = counted + @log.filter(item => item.is_withdrawn).map(item => (item, Counted.not_yet))
  var cutoffs: List<Score?> = [none, before], step_from = before
  for score in if side is :accept { scores.reversed() } else { scores } {
    if not counted.any(((item, _)) => item.score == score) { continue }
    step = tickets.filter(
      ((item, _)) => reaches(side, score, item.score) and not reaches(side, step_from, item.score)
    )
    is_step = step.count(((_, how)) => how is :right) >= @tuner.policy.min_verdicts
      and scores.all(inner => {
        outer = step.filter(((item, _)) => reaches(side, item.score, inner))
        agreeing = outer.filter(((_, how)) => how is :right)
        is_half(agreeing.map(((item, _)) => item), outer.map(((item, _)) => item))
      })
      and not crosses_bad_range(side, before, score, counted)

    if is_step { step_from = score }
    if is_step or reaches(side, before, score) { cutoffs.push(score) }
  }

  cutoffs.map(cutoff => @modeled(side, cutoff))
}

// The load is with all of the review region reviewed. The overshoot is the worse bound over its
// target, and at least 1.
data Choice { cutoffs: Cutoffs, right: F64, load: Share, overshoot: F64 }

// Returns the latest `load_window` items, or all of the latest batch if that's more.
fn Run.forecast_items(self) -> List<Logged> {
  batch = @log.filter(item => item.batch == @log.last()?.batch)
  latest = @log.last_items(@tuner.policy.load_window)
  if batch.size > latest.size { batch } else { copy latest }
}

fn Run.load_at(self, cutoffs: Cutoffs, review_chance: Share) -> Share {
  latest = @forecast_items()
  if latest.is_empty() { return review_chance }
  automatic = latest.count(item => is_automatic(cutoffs, item.score))
  sent =
    automatic * @tuner.policy.audit_share.units + (latest.size - automatic) * review_chance.units
  Share.units(sent.ceil_div(latest.size))
}

fn overshoot_of(bound: Share, target: Share) -> F64 {
  if bound <= target { 1.0 } else { float_of(bound) / float_of(target) }
}

// Returns every pair of regions that don't overlap, except those that open against a target of 0.
fn Run.pairs(self, before: Cutoffs) -> List<Choice> {
  rejects = @choices(:reject, before.reject_up_to)
  var pairs = List<Choice>()
  for accept in @choices(:accept, before.accept_from) {
    for reject in rejects {
      cutoffs = Cutoffs.of(reject.cutoff, accept.cutoff) else continue
      overshoot = max(
        overshoot_of(accept.bound, @tuner.policy.accept_error_target),
        overshoot_of(reject.bound, @tuner.policy.reject_error_target),
      )
      if not overshoot.is_finite() { continue }
      pairs.push(Choice {
        cutoffs,
        right: accept.right + reject.right,
        load: @load_at(cutoffs, 1),
        overshoot,
      })
    }
  }

  pairs
}

// Returns the cutoffs that narrow just this side's region, and fit with nothing deferred.
fn Run.narrowings(self, side: Verdict, before: Cutoffs, from: Cutoffs) -> List<Cutoffs> {
  edge = from.cutoff(side) else return []
  @choices(side, before.cutoff(side))
    .filter(choice => not reaches(side, choice.cutoff, edge))
    .filter_map(choice => match side {
      :accept => Cutoffs.of(from.reject_up_to, choice.cutoff)
      :reject => Cutoffs.of(choice.cutoff, from.accept_from)
    })
    .filter(cutoffs => @load_at(cutoffs, 1) <= @tuner.policy.capacity)
}

fn Run.is_over_target(self, side: Verdict, cutoffs: Cutoffs) -> Bool {
  @modeled(side, cutoffs.cutoff(side)).bound > @tuner.policy.error_target(side)
}

fn Run.handed_back(self, side: Verdict, before: Cutoffs, from: Cutoffs) -> Cutoffs {
  if not @is_over_target(side, from) { return from }

  // The narrowest is the one that can't narrow again.
  @narrowings(side, before, from).first_where(to => @narrowings(side, before, to).is_empty())
    else from
}

// Returns the side whose error rate is the larger multiple of its target, or acceptance on a tie.
fn Run.first_side(self, cutoffs: Cutoffs) -> Verdict {
  lead = (@error_rate(:accept, cutoffs) else 0).units * @tuner.policy.reject_error_target.units
    - (@error_rate(:reject, cutoffs) else 0).units * @tuner.policy.accept_error_target.units
  if lead >= 0 { :accept } else { :reject }
}

// Tries every pair of cutoffs, and expects that none would have been a better answer.
fn Run.check_choice(self, before: Cutoffs, report: Report) {
  capacity = @tuner.policy.capacity
  expect report.accept_errors.bound == @modeled(:accept, report.cutoffs.accept_from).bound
  expect report.reject_errors.bound == @modeled(:reject, report.cutoffs.reject_up_to).bound

  // No region is over its target while reviewers have room for a narrower one.
  for side in Verdict.all {
    if @is_over_target(side, report.cutoffs) {
      expect @narrowings(side, before, report.cutoffs).is_empty()
    }
  }

  pairs = @pairs(before)
  chosen =
    pairs.first_where(pair => pair.cutoffs == report.cutoffs) else panic("it wasn't a choice")
  on_target = pairs.filter(pair => pair.overshoot == 1.0)
  needed = on_target.map(pair => pair.load).min() else panic("closed regions are on target")
  expect report.conflict
    == if needed > capacity { Conflict { needed, available: capacity } } else { none }

  if needed <= capacity or @tuner.policy.priority is :error_targets {
    rivals = on_target.filter(pair => pair.load <= max(needed, capacity))
    expect rivals.has(chosen) and rivals.all(pair => pair.right <= chosen.right + 1e-6)
    expect report.review_chance == 1
    return
  }

  // Capacity comes first. The tuner stretches a target in millionths, so a smaller gain is a tie.
  expect pairs.all(pair => max(pair.load, capacity) >= chosen.load)
  rivals = pairs.filter(pair => pair.load <= max(chosen.load, capacity))
  stretched = rivals.filter(least => rivals.all(pair => pair.overshoot >= least.overshoot - 1e-6))
  expect stretched.any(pair => {
    first = @first_side(pair.cutoffs)
    second: Verdict = if first is :accept { :reject } else { :accept }
    @handed_back(second, before, @handed_back(first, before, pair.cutoffs)) == report.cutoffs
  })

  expect report.review_chance == 1
    or @load_at(report.cutoffs, Share.units(report.review_chance.units + 1)) > capacity
}

fn Run.check(edit self, before: Cutoffs, report: Report) {
  policy = @tuner.policy
  @review_chance = report.review_chance
  @retunes += 1
  expect report.cutoffs == @tuner.cutoffs
  expect not scores.any(score => Verdict.all.all(side => holds(report.cutoffs, side, score)))
  expect report.overdue
    == List.filled_by(@log.size, at => @is_overdue(at)).count(is_late => is_late)
  expect report.withdrawn == @log.count(item => item.is_withdrawn)

  may_exceed = policy.priority is :capacity and report.conflict is not none
  @check_region(:accept, before, report.accept_errors, policy.accept_error_target, may_exceed)
  @check_region(:reject, before, report.reject_errors, policy.reject_error_target, may_exceed)

  latest = @forecast_items()
  chances = latest.map(item => if is_automatic(report.cutoffs, item.score) {
    policy.audit_share
  } else {
    report.review_chance
  })

  if not latest.is_empty() {
    expect report.load.units == chances.sum(chance => chance.units).ceil_div(latest.size)
  }

  match policy.priority {
    :capacity => expect report.load <= policy.capacity
    :error_targets => {
      expect report.review_chance == 1
      expect report.conflict?.needed
        == if report.load > policy.capacity { report.load } else { none }
    }
  }
}

// Expects what the README says of a region's check for drift, and returns whether it has drifted.
fn Run.check_drift(self, side: Verdict, before: Cutoffs, reported: DriftCheck?) -> Bool {
  policy = @tuner.policy
  cutoff = before.cutoff(side)
  expect (reported is none) == (cutoff is none or policy.recent_window is none)
  check = reported else return false
  recent = @log.last_items(policy.recent_window else panic("it was checked"))
  tickets = recent.filter(item => item.ticket is not none and holds(before, side, item.score))
  expect check.tickets == tickets.size
  expect check.unanswered == tickets.count(item => item.verdict is none)

  var total = 0.0, wrong = 0.0, lowest_chance = float_of(policy.audit_share)
  for item in tickets {
    total += 1.0 / float_of(item.chance)
    if item.verdict is some(given) and given != side { wrong += 1.0 / float_of(item.chance) }
    lowest_chance = min(lowest_chance, float_of(item.chance))
  }

  disagreeing = tickets.filter(item => item.verdict is some(given) and given != side)
  expect check.disagreed == share_of(disagreeing, tickets)

  (n, c, z) = (total * lowest_chance, wrong * lowest_chance - 0.5, 2.3264)
  floor = if c > 0.0 {
    (c + z * z / 2.0 - z * (c + z * z / 4.0).sqrt()) / (n + z * z)
  } else {
    0.0
  }

  expect check.floor.units == (floor * 1e6).floor().to_int_clamped(0, 1_000_000)

  counted = @counted(side)
  older = counted[..counted.size - recent.count(item => item.is_sent())]
  expect check.has_drifted
    == (check.floor > policy.error_target(side)
      and check.floor > @modeled_on(older, side, cutoff).bound)
  check.has_drifted
}

// Expects that all but this many of the latest items have been dropped, and forgets them too.
fn Run.check_dropped(edit self, report: Report, kept: Size) {
  expect report.dropped == @log.size - kept
  for item in @log[..report.dropped] {
    ticket = item.ticket else continue
    expect @tuner.record(ticket, :accept) fails :expired
    expect @tuner.withdraw(ticket) fails :expired
  }

  @log = copy @log.last_items(kept)
}

fn Run.new(policy: Policy, seed: Int, take rng: random.Rng) -> Run {
  var started = Tuner.new(policy, seed)
  review_chance = started.retune().review_chance
  Run { tuner: started, review_chance, draws: random.new(seed), rng }
}

// Some rounds' tickets are answered at once, and others late, twice or never. In some, tickets
// are withdrawn too, whatever has come of them. Some end with a save and a load.
fn Run.work(edit self, fewer_than: Int) {
  diligence = one_of(edit @rng, [1.0, 1.0, 1.0, 0.9, 0.0])
  withdrawing = one_of(edit @rng, [0.0, 0.0, 0.2, 0.8])
  for _ in 0..@rng.below(fewer_than) {
    @submit(one_of(edit @rng, scores))
    if @rng.chance(diligence) { @answer(@log.size - 1) }
    if @rng.chance(0.3) { @answer(@rng.below(@log.size)) }
    if @rng.chance(withdrawing) { @withdraw(@log.size - 1) }
    if @rng.chance(withdrawing) { @withdraw(@rng.below(@log.size)) }
  }

  if @rng.chance(0.2) {
    @tuner = bytes.try_decode<Tuner>(bytes.encode(@tuner)) else panic("it was just saved")
  }
}

// Retunes, under a new policy if there is one, and checks the report.
fn Run.retune(edit self, new_policy: Policy?) -> ignorable Report {
  before = @tuner.cutoffs
  report = if new_policy is some(policy) { @tuner.set_policy(policy) } else { @tuner.retune() }
  @forget()
  drifted = [
    @check_drift(:accept, before, report.accept_drift),
    @check_drift(:reject, before, report.reject_drift),
  ]
  @check_dropped(
    report,
    if drifted.has(true) {
      @tuner.policy.recent_window else panic("it was checked")
    } else {
      @log.size
    },
  )
  @check(before, report)
  @check_choice(before, report)
  report
}

fn Run.start_over(edit self) {
  report = @tuner.start_over()
  var fresh = Tuner.new(@tuner.policy, 0)
  expect Report { ..report, dropped: 0 } == fresh.retune()
  @check_dropped(report, 0)
  @check(Cutoffs.closed(), report)
}

test "the rules hold through any run of scores, verdicts, withdrawals and policies" (seed: Int) {
  var rng = random.stream(seed, 1)
  policy = any_policy(edit rng)
  var run = Run.new(policy, seed, rng)
  for _ in 0..30 {
    run.work(25)
    run.retune(if run.rng.chance(0.2) { any_policy(edit run.rng) } else { none })
  }
}

// Drift takes more tickets to show than the other rules do, so these windows are longer. No
// target is 0 or 1, at which a region would stay closed or could never drift.
fn any_watchful_policy(edit rng: random.Rng) -> Policy {
  targets: List<Share> = [0.2, 0.3, 0.4]
  audit_share = one_of(edit rng, [Share(0.5), 0.8, 1])
  Policy {
    ..any_policy(edit rng),
    accept_error_target: one_of(edit rng, targets),
    reject_error_target: one_of(edit rng, targets),
    audit_share,
    capacity: max(audit_share, one_of(edit rng, [Share(0.6), 0.9, 1])),
    window: rng.between(300, 600),
    recent_window: if rng.chance(0.9) { rng.between(30, 150) } else { none },
  }
}

// The scores go bad in every fifth round. Returns how many retunes dropped items.
fn run_with_drift(seed: Int) -> ignorable Int {
  var rng = random.stream(seed, 1), drifts = 0
  policy = any_watchful_policy(edit rng)
  var run = Run.new(policy, seed, rng)
  for round in 1..=20 {
    run.agreement = if round % 5 == 0 { one_of(edit run.rng, [0.5, 0.2, 0.0]) } else { 0.98 }
    run.work(300)
    if run.rng.chance(0.05) { run.start_over() }
    report = run.retune(if run.rng.chance(0.2) { any_watchful_policy(edit run.rng) } else { none })
    drifts += Int(report.dropped > 0)
  }

  drifts
}

test "the rules hold through drift and starting over" (seed: Int) {
  set_time_limit(120s)
  run_with_drift(seed)
}

test "those runs do reach drift" {
  set_time_limit(120s)
  expect List.filled_by(20, seed => run_with_drift(seed)).sum() >= 5
}

// A range of scores can only stop a region if it has dozens of tickets, so these runs start over
// often, and fill most of a long window before they retune. Their targets leave room to cross it.
test "the rules hold when patches of scores go the other way" (seed: Int) {
  set_time_limit(120s)
  var rng = random.stream(seed, 1)
  policy = Policy {
    ..any_policy(edit rng),
    accept_error_target: one_of(edit rng, [Share(0.4), 0.7, 1]),
    reject_error_target: one_of(edit rng, [Share(0.4), 0.7, 1]),
    window: 600,
  }

  var run = Run.new(policy, seed, rng)
  for _ in 0..4 {
    run.start_over()
    run.agreement = one_of(edit run.rng, [0.85, 1.0])
    run.patch = List.filled_by(run.rng.between(1, 3), _ => one_of(edit run.rng, scores))
    for _ in 0..2 {
      run.work(700)
      run.retune(none)
    }
  }
}
