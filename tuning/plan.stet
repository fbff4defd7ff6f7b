// Works out the cutoffs that the history and the policy call for.

part proofs/plan

import ./candidates {
  Candidate, candidates_for, crosses_no_bad_range, in_order, is_backed_step,
  is_half_right_by_weight, tally_ignores_withdrawn, tally_within,
}
import ./choice {
  Limits, Option, Options, Pair, Rates, best_pair, handed_back, is_in_order, is_narrowest,
  is_no_better, starts_closed, stretched_pair,
}
import ./cutoffs { Cutoffs, Score, Verdict, are_apart, covers, widens }
import ./drift { DriftCheck, has_grounds, is_checked }
import ./evidence {
  Observation, count_missing, error_rate, evidence_in, is_error_rate, is_overdue_at, observe,
  rate_ignores_withdrawn, tickets_between, verdicts_between, withdrawn_is_never_sent,
}
import ./history { Chance, Item }
import ./tally { Tally }
import ./load { Traffic, automatic_needed }
import ./policy { Policy, Share }

// How often a region's decisions are wrong. The rate is the best guess, or none if there's nothing
// to go on, and the bound is what's held to the target.
pub data Errors { rate: Share?, bound: Share }

// Meeting the error targets needs a larger share of the items reviewed than is available.
pub data Conflict { needed: Share, available: Share }

pub data Report {
  cutoffs: Cutoffs,
  accept_errors: Errors,
  reject_errors: Errors,

  // The chance that an item in the review region goes to a reviewer and isn't deferred. It's below
  // 1 only if capacity comes first, and the verdicts don't back regions that are wide enough.
  review_chance: Chance,

  // The share of the items that reviewers can expect to be sent, including audits.
  load: Share,
  conflict: Conflict?,

  // How many tickets are overdue. Each counts as an error until it's answered or withdrawn.
  overdue: Size,

  // How many of the window's tickets are withdrawn.
  withdrawn: Size = 0,

  // Each is none if its region wasn't checked, because it was closed or there's no recent window.
  accept_drift: DriftCheck? = none,
  reject_drift: DriftCheck? = none,

  // How many items this call dropped from the window as stale.
  dropped: Size = 0,
}

// Whichever of the error targets and the capacity comes first is kept, and the other is given up
// only with a report of the conflict.
pub spec fn Report.keeps_priority(self, policy: Policy) -> Bool {
  meets_targets = @accept_errors.bound <= policy.accept_error_target
    and @reject_errors.bound <= policy.reject_error_target
  reviews_all = @review_chance == 1
  fits = @load <= policy.capacity
  if @conflict is none { return meets_targets and reviews_all and fits }
  match policy.priority {
    :error_targets => meets_targets and reviews_all and not fits
    :capacity => fits
  }
}

pub spec fn checks_drift(report: Report, in_force: Cutoffs, items: [Item], policy: Policy) -> Bool {
  is_checked(report.accept_drift, :accept, in_force, items, policy)
    and is_checked(report.reject_drift, :reject, in_force, items, policy)
    and has_grounds(report.accept_drift, :accept, in_force, items, policy)
    and has_grounds(report.reject_drift, :reject, in_force, items, policy)
}

pub spec fn Report.reports_drift(self) -> Bool {
  @accept_drift?.has_drifted == true or @reject_drift?.has_drifted == true
}

// Items are dropped just when drift is reported. Then all the older ones go, and no recent one.
pub spec fn drops_stale(report: Report, before: [Item], after: [Item], policy: Policy) -> Bool {
  report.dropped == before.size - after.size
    and (report.dropped > 0) == report.reports_drift()
    and if report.reports_drift() {
      policy.recent_window is some(recent) and identical(after, history.latest(before, recent))
    } else {
      identical(after, before)
    }
}

// The numbers that `keeps_priority` compares are those of these items, under this policy.
pub spec fn describes(report: Report, items: [Item], policy: Policy) -> Bool {
  Report { cutoffs, accept_errors, reject_errors, review_chance, load, overdue, .. } = report
  accept_errors.bound == bound_at(:accept, cutoffs.accept_from, items, policy)
    and reject_errors.bound == bound_at(:reject, cutoffs.reject_up_to, items, policy)
    and is_rate_at(accept_errors.rate, :accept, cutoffs.accept_from, items, policy)
    and is_rate_at(reject_errors.rate, :reject, cutoffs.reject_up_to, items, policy)
    and load.units
      == load_at(cutoffs.reject_up_to, cutoffs.accept_from, review_chance, items, policy)
    and overdue == range_list(0, items.size).count(at => is_overdue_at(items, at, policy.patience))
    and report.withdrawn == items.count(item => item.review is :withdrawn)
}

spec fn is_rate_at(
  rate: Share?,
  side: Verdict,
  cutoff: Score?,
  items: [Item],
  policy: Policy,
) -> Bool {
  is_error_rate(rate, side, cutoff, evidence_in(items, side, policy.patience))
}

spec fn bound_at(side: Verdict, cutoff: Score?, items: [Item], policy: Policy) -> Share {
  bound_on(side, cutoff, evidence_in(items, side, policy.patience), policy)
}

// The formula for the bound is the code's own, so only tests check that. A tuner's audit share is
// never 0.
spec fn bound_on(
  side: Verdict,
  cutoff: Score?,
  observations: [Observation],
  policy: Policy,
) -> Share {
  opaque

  if cutoff is none or policy.audit_share == 0 { return 0 }
  tally_within(side, cutoff, in_order(side, observations))
    .error_bound(policy.audit_share, policy.confidence)
}

spec fn tally_at(side: Verdict, cutoff: Score?, items: [Item], policy: Policy) -> Tally {
  tally_within(side, cutoff, in_order(side, evidence_in(items, side, policy.patience)))
}

// A region's rate and bound are what they would be if a withdrawn ticket's item had never been
// sent.
pub proof fn withdrawn_is_no_evidence(
  side: Verdict,
  cutoff: Score?,
  items: [Item],
  at: Int,
  rate: Share?,
  policy: Policy,
) {
  require 0 <= at < items.size, items[at].review is :withdrawn

  spec never_sent = items.with_item_at(at, Item { ..items[at], review: :not_asked })
  claim identical(tally_at(side, cutoff, items, policy), tally_at(side, cutoff, never_sent, policy))
  claim is_rate_at(rate, side, cutoff, items, policy)
    == is_rate_at(rate, side, cutoff, never_sent, policy)

  withdrawn_is_never_sent(items, at, side, policy.patience)
  with_it = evidence_in(items, side, policy.patience)
  without_it = evidence_in(never_sent, side, policy.patience)
  tally_ignores_withdrawn(side, cutoff, with_it)
  tally_ignores_withdrawn(side, cutoff, without_it)
  rate_ignores_withdrawn(rate, side, cutoff, with_it)
  rate_ignores_withdrawn(rate, side, cutoff, without_it)  // Other tickets may be withdrawn too.
}

// The mean chance of a ticket among the latest items, in millionths and rounded up.
spec fn load_at(
  reject_up_to: Score?,
  accept_from: Score?,
  review_chance: Share,
  items: [Item],
  policy: Policy,
) -> Int {
  opaque

  recent = history.latest(items, policy.load_window)
  if recent.size == 0 { return review_chance.units }
  automatic = recent.count(
    item => covers(:accept, accept_from, item.score) or covers(:reject, reject_up_to, item.score)
  )
  (automatic * policy.audit_share.units + (recent.size - automatic) * review_chance.units).ceil_div(
    recent.size
  )
}

// Reviewers aren't left idle while items are deferred: a higher chance of review wouldn't fit.
pub spec fn defers_least(report: Report, items: [Item], policy: Policy) -> Bool {
  Report { cutoffs, review_chance, .. } = report
  review_chance == 1
    or load_at(
      cutoffs.reject_up_to,
      cutoffs.accept_from,
      Share.units(review_chance.units + 1),
      items,
      policy,
    ) > policy.capacity.units
}

// Nor are they left idle while a region is over its target: no narrower candidate for it would fit
// the capacity with nothing deferred.
pub spec fn hands_back_enough(
  report: Report,
  current: Cutoffs,
  items: Deque<Item>,
  policy: Policy,
) -> Bool {
  accepts =
    candidates_in(:accept, current.accept_from, items, policy).map(candidate => candidate.cutoff)
  rejects =
    candidates_in(:reject, current.reject_up_to, items, policy).map(candidate => candidate.cutoff)
  (report.accept_errors.bound <= policy.accept_error_target
      or cannot_narrow(:accept, accepts, report.cutoffs, items.items(), policy))
    and (report.reject_errors.bound <= policy.reject_error_target
      or cannot_narrow(:reject, rejects, report.cutoffs, items.items(), policy))
}

spec fn cannot_narrow(
  side: Verdict,
  candidates: [Score?],
  cutoffs: Cutoffs,
  items: [Item],
  policy: Policy,
) -> Bool {
  opaque

  every candidate in candidates {
    load = match side {
      :accept => load_at(cutoffs.reject_up_to, candidate, 1, items, policy)
      :reject => load_at(candidate, cutoffs.accept_from, 1, items, policy)
    }

    not widens(side, candidate, cutoffs.cutoff(side)) or load > policy.capacity.units
  }
}

// A conflict is reported only if no candidate cutoffs that are on target fit the capacity. It gives
// the lowest load that any of them has.
pub spec fn is_real(
  conflict: Conflict,
  current: Cutoffs,
  items: Deque<Item>,
  policy: Policy,
) -> Bool {
  accepts =
    candidates_in(:accept, current.accept_from, items, policy).map(candidate => candidate.cutoff)
  rejects =
    candidates_in(:reject, current.reject_up_to, items, policy).map(candidate => candidate.cutoff)
  conflict.needed > conflict.available
    and conflict.available == policy.capacity
    and is_least(conflict.needed.units, rejects, accepts, items.items(), policy)
}

spec fn is_least(
  load: Int,
  rejects: [Score?],
  accepts: [Score?],
  items: [Item],
  policy: Policy,
) -> Bool {
  opaque

  is_reached = any accept in accepts {
    any reject in rejects {
      is_on_target(reject, accept, items, policy)
        and load_at(reject, accept, 1, items, policy) == load
    }
  }

  is_reached and every accept in accepts {
    every reject in rejects {
      not is_on_target(reject, accept, items, policy)
        or load_at(reject, accept, 1, items, policy) >= load
    }
  }
}

spec fn is_on_target(
  reject_up_to: Score?,
  accept_from: Score?,
  items: [Item],
  policy: Policy,
) -> Bool {
  are_apart(reject_up_to, accept_from)
    and bound_at(:accept, accept_from, items, policy) <= policy.accept_error_target
    and bound_at(:reject, reject_up_to, items, policy) <= policy.reject_error_target
}

pub spec fn is_backed_move(from: Cutoffs, to: Cutoffs, items: [Item], policy: Policy) -> Bool {
  is_backed(:accept, from.accept_from, to.accept_from, items, policy)
    and is_backed(:reject, from.reject_up_to, to.reject_up_to, items, policy)
}

// A region doesn't widen, unless reviewers gave its verdict to enough items among the added scores.
// They also gave it to at least half of the tickets between the new cutoff and any of those scores,
// by number and by weight, so the verdicts on safer scores can't make up for the ones at the
// region's new edge. Nor can those at the new edge make up for a bad range on the way.
spec fn is_backed(side: Verdict, from: Score?, to: Score?, items: [Item], policy: Policy) -> Bool {
  if not widens(side, from, to) { return true }
  verdicts_between(side, from, to, items) >= policy.min_verdicts
    and crosses_no_bad_range(side, from, to, evidence_in(items, side, policy.patience))
    and is_half_right_by_weight(side, from, to, evidence_in(items, side, policy.patience))
    and every inner: Score? {
      widens(side, inner, from)
        or 2 * verdicts_between(side, inner, to, items) >= tickets_between(side, inner, to, items)
    }
}

pub fn plan(items: Deque<Item>, current: Cutoffs, policy: Policy) -> Report {
  require policy.problem() is none

  claim result.keeps_priority(policy)
  claim describes(result, items.items(), policy)
  claim defers_least(result, items.items(), policy)
  claim hands_back_enough(result, current, items, policy)
  claim if result.conflict is some(conflict) { is_real(conflict, current, items, policy) }
  claim is_backed_move(current, result.cutoffs, items.items(), policy)

  latest = latest_scores(items, policy.load_window).sorted()
  for_accept = observe(items, :accept, policy.patience)
  for_reject = observe(items, :reject, policy.patience)
  options = Options {
    accept: options_for(:accept, current.accept_from, for_accept, latest, policy),
    reject: options_for(:reject, current.reject_up_to, for_reject, latest, policy),
  }

  targets = Limits {
    accept: policy.accept_error_target.units,
    reject: policy.reject_error_target.units,
  }

  needed = automatic_needed(latest.size, policy.audit_share, policy.capacity)
  on_target = best_pair(options, targets, needed)
  conflict = conflict_of(Traffic.of(latest, cutoffs_of(on_target)), policy)
  proof load_is_exact(cutoffs_of(on_target), 1, items.items(), latest, policy)
  proof least_load(options, on_target, targets, needed, items.items(), latest, policy)

  must_cut_review = conflict is not none and policy.priority is :capacity

  pair = if must_cut_review {
    stretched = stretched_pair(options, targets, needed)
    handed_back(options, stretched, rates_of(stretched, for_accept, for_reject), targets, needed)
  } else {
    on_target
  }

  cutoffs = cutoffs_of(pair)
  traffic = Traffic.of(latest, cutoffs)
  review_chance: Chance = if must_cut_review {
    traffic.affordable_chance(policy.audit_share, policy.capacity)
  } else {
    1
  }

  rates = rates_of(pair, for_accept, for_reject)
  missing = count_missing(items, policy.patience)

  // The reported load is that of the latest items, though it's worked out from their sorted scores.
  proof load_is_exact(cutoffs, review_chance, items.items(), latest, policy)
  proof narrower_is_over(options, pair, cutoffs, needed, items.items(), latest, policy)
  Report {
    cutoffs,
    accept_errors: Errors { rate: rates.accept, bound: pair.accept.error_bound },
    reject_errors: Errors { rate: rates.reject, bound: pair.reject.error_bound },
    review_chance,
    load: traffic.load(policy.audit_share, review_chance),
    conflict,
    overdue: missing.overdue,
    withdrawn: missing.withdrawn,
  }
}

fn conflict_of(on_target: Traffic, policy: Policy) -> Conflict? {
  needed = on_target.load(policy.audit_share, 1)
  if needed > policy.capacity { Conflict { needed, available: policy.capacity } } else { none }
}

fn latest_scores(items: Deque<Item>, count: Size) -> List<Score> {
  claim identical(result, history.latest(items.items(), count).map(item => item.score))

  first = max(items.size - count, 0)
  List.filled_by(items.size - first, at => items[first + at].score)
}

// The latest scores are in ascending order.
fn options_for(
  side: Verdict,
  current: Score?,
  observations: [Observation],
  latest: [Score],
  policy: Policy,
) -> List<Option> {
  proved require latest.is_sorted()

  claim starts_closed(result) and is_in_order(side, result)
  claim identical(
    result.map(option => option.cutoff),
    candidates_for(side, current, observations, policy.min_verdicts)
      .map(candidate => candidate.cutoff),
  )
  claim every option in result {
    option.covered == latest.count(score => covers(side, option.cutoff, score))
  }

  claim every option in result {
    not widens(side, current, option.cutoff)
      or is_backed_step(side, current, option.cutoff, observations, policy.min_verdicts)
  }

  claim every option in result {
    option.error_bound == bound_on(side, option.cutoff, observations, policy)
  }

  // Pairs are ranked by this weight, so an error must add nothing to it.
  claim every option in result {
    identical(
      option.right_weight,
      tally_within(side, option.cutoff, in_order(side, observations)).right_weight,
    )
  }

  prove every narrow: Score? {
    every wide: Score? {
      if not widens(side, wide, narrow) {
        latest.count(score => covers(side, narrow, score))
          <= latest.count(score => covers(side, wide, score))
      }
    }
  }

  candidates_for(side, current, observations, policy.min_verdicts).map(candidate => Option {
    cutoff: candidate.cutoff,

    // A closed region makes no decisions, so it makes no errors.
    error_bound: if candidate.cutoff is none {
      0
    } else {
      candidate.tally.error_bound(policy.audit_share, policy.confidence)
    },
    right_weight: candidate.tally.right_weight,
    covered: count_covered(side, candidate.cutoff, latest),
  })
}

// Only the claims use this.
fn candidates_in(
  side: Verdict,
  current: Score?,
  items: Deque<Item>,
  policy: Policy,
) -> List<Candidate> {
  candidates_for(side, current, observe(items, side, policy.patience), policy.min_verdicts)
}

fn count_covered(side: Verdict, cutoff: Score?, ascending: [Score]) -> Size {
  claim if ascending.is_sorted() {
    result == ascending.count(score => covers(side, cutoff, score))
  }

  match side {
    :accept => ascending.size - ascending.partition_point(score => not covers(side, cutoff, score))
    :reject => ascending.partition_point(score => covers(side, cutoff, score))
  }
}

fn cutoffs_of(pair: Pair) -> Cutoffs {
  Cutoffs.of(pair.reject.cutoff, pair.accept.cutoff) else panic("a pair never overlaps")
}

fn rates_of(pair: Pair, for_accept: [Observation], for_reject: [Observation]) -> Rates {
  Rates {
    accept: error_rate(:accept, pair.accept.cutoff, for_accept),
    reject: error_rate(:reject, pair.reject.cutoff, for_reject),
  }
}
