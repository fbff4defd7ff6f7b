// Moves the score cutoffs for automatic acceptance, human review and automatic rejection as
// verdicts come back, within error targets and the reviewers' capacity.
//
// Pass each item's score to `submit`, pass each reviewer's verdict to `record`, and call `retune`
// from time to time.

pub module

import bytes { Bytes }
import random
import ./tuning/cutoffs
import ./tuning/history { History }
import ./tuning/plan
import ./tuning/policy as policies

pub type Score = cutoffs.Score
pub type Verdict = cutoffs.Verdict
pub type Region = cutoffs.Region
pub type Cutoffs = cutoffs.Cutoffs
pub type Share = policies.Share
pub type Count = policies.Count
pub type Priority = policies.Priority
pub type Confidence = policies.Confidence
pub type Policy = policies.Policy
pub type PolicyError = policies.PolicyError
pub type Chance = history.Chance
pub type Ticket = history.Ticket
pub type TicketError = history.TicketError
pub type Errors = plan.Errors
pub type Conflict = plan.Conflict
pub type Report = plan.Report

// What to do with an item.
// - automatic: apply the verdict.
// - audit: apply the verdict, and send the item to a reviewer as well.
// - review: send the item to a reviewer, who decides.
// - deferred: it needs a reviewer, but there's no room. This only happens if capacity comes first.
pub type Decision = automatic(Verdict) | audit(Verdict, Ticket) | review(Ticket) | deferred

pub data NanScore {}

NanScore is Shown {
  fn text(self) -> Text { "the score is NaN" }
}

pub type Tuner {
  pub readonly policy: Policy,
  pub readonly cutoffs: Cutoffs,
  review_chance: Chance,
  history: History,
  rng: random.Rng,
}
  claim @policy.problem() is none
  claim @review_chance == 1 or @policy.priority is :capacity

// Save a tuner with `bytes.encode`, and its tickets and its draws carry on where they left off.
pub Tuner is Bytes

// Both automatic regions start closed. The seed determines which items are audited.
pub fn Tuner.new(policy: Policy, seed: i128) -> Tuner fails PolicyError {
  if policy.problem() is some(problem) { fail problem }
  var tuner = Tuner {
    policy,
    cutoffs: Cutoffs.closed(),
    review_chance: 1,
    history: History.new(),
    rng: random.new(seed),
  }

  _ = tuner.retune()
  tuner
}

// Decides what to do with an item that has this score.
pub fn Tuner.submit(edit self, score: F64) -> Decision fails NanScore {
  claim fails == score.is_nan()
  claim if fails { identical(self, old self) }
  claim identical(@cutoffs, old @cutoffs)
  claim if succeeds {
    match result {
      :automatic(verdict) | :audit(verdict, _) => @cutoffs.region(score) == :automatic(verdict)
      :review(_) => @cutoffs.region(score) is :review
      :deferred => @cutoffs.region(score) is :review and @policy.priority is :capacity
    }
  }

  if score.is_nan() { fail NanScore {} }
  region = @cutoffs.region(score)
  chance: Chance = if region is :review { @review_chance } else { @policy.audit_share }
  is_sent = @rng.below(policies.whole) < chance.units
  ticket = @history.add(score, chance, is_sent)
  @history.keep_latest(@policy.window)
  match region {
    :automatic(verdict) => if is_sent { :audit(verdict, ticket) } else { :automatic(verdict) }
    :review => if is_sent { :review(ticket) } else { :deferred }
  }
}

// Records what a reviewer said the item deserves, in place of any earlier verdict on that ticket.
pub fn Tuner.record(edit self, ticket: Ticket, verdict: Verdict) fails TicketError {
  @history.answer(ticket, verdict)
}

// Resets both cutoffs from the verdicts in the window.
pub fn Tuner.retune(edit self) -> Report {
  claim identical(@cutoffs, result.cutoffs) and @review_chance == result.review_chance
  claim result.keeps_priority(@policy)
  claim identical(@history, old @history) and @policy == old @policy
  claim plan.is_backed_move(old @cutoffs, @cutoffs, @history.items.items(), @policy.min_verdicts)

  report = plan.plan(@history.items, @cutoffs, @policy)
  @cutoffs = report.cutoffs
  @review_chance = report.review_chance
  report
}

// Replaces the policy, as when the capacity changes, and retunes under it at once.
pub fn Tuner.set_policy(edit self, policy: Policy) -> Report fails PolicyError {
  claim fails == (policy.problem() is not none)
  claim if fails { identical(self, old self) } else { @policy == policy }
  claim if succeeds {
    identical(@cutoffs, result.cutoffs) and result.keeps_priority(policy)
  }

  claim if succeeds {
    plan.is_backed_move(old @cutoffs, @cutoffs, @history.items.items(), policy.min_verdicts)
  }

  if policy.problem() is some(problem) { fail problem }
  @policy = policy
  @review_chance = 1  // The old chance may not suit the new priority. The retune sets it again.
  @history.keep_latest(policy.window)
  @retune()
}
