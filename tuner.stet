// Moves the score cutoffs for automatic acceptance, human review and automatic rejection as
// verdicts come back, within error targets and the reviewers' capacity.
//
// Pass each item's score to `submit`, pass each reviewer's verdict to `record`, and call `retune`
// from time to time.

pub module

import bytes { Bytes }
import random
import ./tuning/cutoffs
import ./tuning/drift
import ./tuning/history { History, Item, latest }
import ./tuning/plan
import ./tuning/plan_rules { describes, is_sound_plan }
import ./tuning/policy as policies
import ./tuning/report as reports

pub type Score = cutoffs.Score
pub type Verdict = cutoffs.Verdict
pub type Region = cutoffs.Region
pub type Cutoffs = cutoffs.Cutoffs
pub type Share = policies.Share
pub type Count = policies.Count
pub type Priority = policies.Priority
pub type Confidence = policies.Confidence
pub type Policy = policies.Policy
pub type PolicyError = policies.PolicyError
pub type Chance = history.Chance
pub type Ticket = history.Ticket
pub type TicketError = history.TicketError
pub type Errors = reports.Errors
pub type Conflict = reports.Conflict
pub type DriftCheck = drift.DriftCheck
pub type Report = reports.Report

// What to do with an item.
// - automatic: apply the verdict.
// - audit: apply the verdict, and send the item to a reviewer as well.
// - review: send the item to a reviewer, who decides.
// - deferred: it needs a reviewer, but there's no room. This only happens if capacity comes first.
pub type Decision = automatic(Verdict) | audit(Verdict, Ticket) | review(Ticket) | deferred

pub data NanScore {}

NanScore is Shown {
  fn text(self) -> Text { "the score is NaN" }
}

// The latest batch that isn't empty. It's open until the retune that ends it. Its size counts any
// of its items that have left the window.
internal data Batch { size: Size = 0, is_open: Bool = false }

pub type Tuner {
  pub readonly policy: Policy,
  pub readonly cutoffs: Cutoffs,
  review_chance: Chance,
  history: History,
  rng: random.Rng,

  // The items of an earlier version's save are in no batch.
  batch: Batch = Batch {},
}
  claim @policy.problem() is none
  claim @review_chance == 1 or @policy.priority is :capacity

// Save a tuner with `bytes.encode`, and its tickets and its draws carry on where they left off.
pub Tuner is Bytes

internal spec fn Tuner.items(self) -> [Item] { @history.items.items() }

internal spec fn Tuner.latest_batch(self) -> Batch { @batch }

// Both automatic regions start closed. The seed determines which items are audited.
pub fn Tuner.new(policy: Policy, seed: i128) -> Tuner fails PolicyError {
  claim fails == (policy.problem() is not none)
  claim if succeeds {
    result.policy == policy
      and result.cutoffs == Cutoffs.closed()
      and result.history.submitted() == 0
      and result.history.first_scored() == 0
      and result.batch == Batch {}
      and identical(result.rng, random.new(seed))
  }

  // The priority holds from the first item, before the caller has retuned.
  claim if succeeds {
    result.review_chance == if policy.priority is :capacity { policy.capacity } else { 1 }
  }

  if policy.problem() is some(problem) { fail problem }
  var tuner = Tuner {
    policy,
    cutoffs: Cutoffs.closed(),
    review_chance: 1,
    history: History.new(),
    rng: random.new(seed),
  }

  _ = tuner.retune()
  tuner
}

// Decides what to do with an item that has this score.
pub fn Tuner.submit(edit self, score: F64) -> Decision fails NanScore {
  claim fails == score.is_nan()
  claim if fails { identical(self, old self) }
  claim identical(self, Tuner { ..old self, history: @history, rng: @rng, batch: @batch })
  claim if succeeds {
    match result {
      :automatic(verdict) | :audit(verdict, _) => @cutoffs.region(score) == :automatic(verdict)
      :review(_) => @cutoffs.region(score) is :review
      :deferred => @cutoffs.region(score) is :review and @policy.priority is :capacity
    }
  }

  // The item is sent on a fresh draw, with its region's chance. It's stored with that same chance
  // and no verdict, and the earlier items stay as they were until they leave the window.
  claim if succeeds {
    draw = next_draw(old @rng)
    drawn_with: Chance = if result is :automatic(_) | :audit(_, _) {
      @policy.audit_share
    } else {
      @review_chance
    }

    has_ticket = result is :audit(_, _) | :review(_)
    item = Item {
      score,
      chance: drawn_with,
      review: if has_ticket { :waiting } else { :not_asked },
    }

    has_ticket == (draw.0 < drawn_with.units)
      and identical(@rng, draw.1)
      and identical(
        @history.items.items(),
        latest((old @history.items).items() + [item], @policy.window),
      )
  }

  // Its ticket has the next number and the item's score, and no other item's ticket changes.
  claim if succeeds { @history.submitted() == (old @history).submitted() + 1 }
  claim @history.first_scored() == (old @history).first_scored()
  claim if succeeds and result is :audit(_, ticket) | :review(ticket) {
    ticket.number == (old @history).submitted() and ticket.score() == score
  }

  // It joins the open batch, or starts one.
  claim if succeeds {
    @batch.is_open and @batch.size == if old @batch.is_open { old @batch.size + 1 } else { 1 }
  }

  if score.is_nan() { fail NanScore {} }
  region = @cutoffs.region(score)
  chance: Chance = if region is :review { @review_chance } else { @policy.audit_share }
  is_sent = @rng.below(policies.whole) < chance.units
  ticket = @history.add(score, chance, is_sent)
  @history.keep_latest(@policy.window)
  if not @batch.is_open { @batch = Batch { is_open: true } }
  @batch.size += 1
  match region {
    :automatic(verdict) => if is_sent { :audit(verdict, ticket) } else { :automatic(verdict) }
    :review => if is_sent { :review(ticket) } else { :deferred }
  }
}

// Returns a generator's next number below a million, and the generator that's left. Only the claim
// on `submit` uses it.
fn next_draw(rng: random.Rng) -> (Int, random.Rng) {
  var after = copy rng
  draw = after.below(1_000_000)
  (draw, after)
}

// Records what a reviewer said the item deserves, in place of any earlier verdict on that ticket.
pub fn Tuner.record(edit self, ticket: Ticket, verdict: Verdict) fails TicketError {
  spec before = old @history

  // Just the tickets that were issued for the items in the window can be answered.
  claim succeeds == before.can_answer(ticket)
  claim if fails { identical(self, old self) }

  // A verdict changes its own item and nothing else.
  claim if succeeds and before.item(ticket.number) is some(item) {
    identical(@history.item(ticket.number), Item { ..item, review: :answered(verdict) })
  }

  claim every other: Int {
    other == ticket.number or identical(@history.item(other), before.item(other))
  }

  claim @history.items.size == before.items.size and @history.submitted() == before.submitted()
  claim @history.first_scored() == before.first_scored()
  claim identical(self, Tuner { ..old self, history: @history })

  @history.answer(ticket, verdict)
}

// Gives up on a ticket that nobody can answer, as when its item has been deleted. In the rates and
// bounds, the item then counts as one that was never sent to a reviewer, unless a verdict comes
// after all. But it's still among the tickets that half must agree on in a widening, and a check
// for drift has it as an unanswered one. If it's answered or withdrawn already, nothing changes.
pub fn Tuner.withdraw(edit self, ticket: Ticket) fails TicketError {
  spec before = old @history

  claim succeeds == before.can_answer(ticket)
  claim if succeeds and before.item(ticket.number) is some(item) and item.review is :waiting {
    identical(@history.item(ticket.number), Item { ..item, review: :withdrawn })
  } else {
    identical(self, old self)
  }

  // No verdict is lost or changed, and nor is any other item.
  claim every number: Int {
    if number != ticket.number or before.item(number)?.review is some(:answered(_)) {
      identical(@history.item(number), before.item(number))
    }
  }

  claim @history.items.size == before.items.size and @history.submitted() == before.submitted()
  claim @history.first_scored() == before.first_scored()
  claim identical(self, Tuner { ..old self, history: @history })

  @history.withdraw(ticket)
}

// Resets both cutoffs from the verdicts in the window. If a region has drifted, the older items are
// dropped first.
pub fn Tuner.retune(edit self) -> Report {
  claim is_retune(result, old self, self, (old self).items())
  claim @policy == old @policy
  claim result.reports_drift() or identical(@history, old @history)

  accept_drift = drift.check(:accept, @cutoffs, @history.items, @policy)
  reject_drift = drift.check(:reject, @cutoffs, @history.items, @policy)
  size_before = @history.items.size
  if accept_drift?.has_drifted == true or reject_drift?.has_drifted == true {
    @history.keep_latest(@policy.recent_window else panic("only a recent window shows drift"))
  }

  @batch.is_open = false

  // A batch may be sorted by score, so its last items alone are no guide to the next one's load.
  forecast_size = max(@policy.load_window, @batch.size)
  report = plan.plan(@history.items, @cutoffs, forecast_size, @policy)
  @cutoffs = report.cutoffs
  @review_chance = report.review_chance
  Report { ..report, accept_drift, reject_drift, dropped: size_before - @history.items.size }
}

// Replaces the policy, as when the capacity changes, and retunes under it at once.
pub fn Tuner.set_policy(edit self, policy: Policy) -> Report fails PolicyError {
  claim fails == (policy.problem() is not none)
  claim if fails { identical(self, old self) } else { @policy == policy }

  // A smaller window drops the oldest items, before any go as stale.
  claim if succeeds {
    is_retune(result, old self, self, latest((old self).items(), policy.window))
  }

  if policy.problem() is some(problem) { fail problem }
  @policy = policy
  @review_chance = 1  // The old chance may not suit the new priority. The retune sets it again.
  @history.keep_latest(policy.window)
  @retune()
}

// Drops every item and closes both regions, as when the scorer has been replaced. The policy stays,
// and the draws and the tickets' numbers carry on, so every earlier ticket has expired.
pub fn Tuner.start_over(edit self) -> Report {
  claim @history.items.size == 0 and result.dropped == old @history.items.size
  claim @history.submitted() == (old @history).submitted()
  claim @history.first_scored() == (old @history).first_scored()
  claim @policy == old @policy and identical(@rng, old @rng) and not @batch.is_open

  // The report is a new tuner's, whatever came before.
  claim @cutoffs == Cutoffs.closed() and result.cutoffs == Cutoffs.closed()
  claim @review_chance == if @policy.priority is :capacity { @policy.capacity } else { 1 }
  claim result.review_chance == @review_chance and result.load == @review_chance
  claim result.keeps_priority(@policy) and describes(result, [], [], @policy)

  dropped = @history.items.size
  @history.keep_latest(0)
  @cutoffs = Cutoffs.closed()
  Report { ..@retune(), dropped }
}

// All that's claimed of a retune, which turns one tuner into another and starts from these items.
// It's judged by the policy that's in force afterward.
spec fn is_retune(report: Report, before: Tuner, after: Tuner, items: [Item]) -> Bool {
  Tuner { policy, batch, .. } = after

  // Drift is judged at the cutoffs that were in force, before anything is dropped.
  drops_only_stale = checks_drift(report, before.cutoffs, items, policy)
    and drops_stale(report, items, after.items(), policy)

  // The plan is for the items that are left. Its forecast covers all of the latest batch.
  forecast_size = if batch.size > policy.load_window { batch.size } else { policy.load_window }
  follows_plan = is_sound_plan(report, before.cutoffs, after.history.items, forecast_size, policy)
    and identical(after.cutoffs, report.cutoffs)
    and after.review_chance == report.review_chance

  // The batch ends, and the tickets' numbers and the draws carry on.
  carries_on = batch == Batch { ..before.batch, is_open: false }
    and after.history.submitted() == before.history.submitted()
    and after.history.first_scored() == before.history.first_scored()
    and identical(after.rng, before.rng)

  drops_only_stale and follows_plan and carries_on
}

// The report has each region's check for drift, on these items and at these cutoffs.
spec fn checks_drift(report: Report, in_force: Cutoffs, items: [Item], policy: Policy) -> Bool {
  drift.is_checked(report.accept_drift, :accept, in_force, items, policy)
    and drift.is_checked(report.reject_drift, :reject, in_force, items, policy)
    and drift.has_grounds(report.accept_drift, :accept, in_force, items, policy)
    and drift.has_grounds(report.reject_drift, :reject, in_force, items, policy)
}

// Items are dropped just when drift is reported. Then all the older ones go, and no recent one.
spec fn drops_stale(report: Report, before: [Item], after: [Item], policy: Policy) -> Bool {
  report.dropped == before.size - after.size
    and (report.dropped > 0) == report.reports_drift()
    and if report.reports_drift() {
      policy.recent_window is some(recent) and identical(after, latest(before, recent))
    } else {
      identical(after, before)
    }
}
