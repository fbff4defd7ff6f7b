// The rules that `plan` is proved to keep. Only claims use these, and they stay apart from the code
// that they check, so that one slip can't change both.

import ./backing { crosses_no_bad_range, is_half_right_by_weight }
import ./candidates { Candidate, candidates_for, in_order, tally_within }
import ./cutoffs { Cutoffs, Score, Verdict, are_apart, covers, widens }
import ./evidence {
  Observation, evidence_in, is_error_rate, is_overdue_at, observe, tickets_between,
  verdicts_between,
}
import ./history { Item, latest }
import ./policy { Policy, Share }
import ./report { Report }

// All that's claimed of a plan that starts from the current cutoffs. The errors are measured on all
// of the items, and the loads on the latest `forecast_size` of them.
pub spec fn is_sound_plan(
  report: Report,
  current: Cutoffs,
  items: Deque<Item>,
  forecast_size: Int,
  policy: Policy,
) -> Bool {
  forecast = latest(items.items(), forecast_size)
  report.keeps_priority(policy)
    and describes(report, items.items(), forecast, policy)
    and defers_least(report, forecast, policy)
    and hands_back_enough(report, current, items, forecast, policy)
    and has_no_false_conflict(report, current, items, forecast, policy)
    and is_backed_move(current, report.cutoffs, items.items(), policy)
}

// The numbers that `keeps_priority` compares are those of these items. Here and below, `forecast`
// is the items that the load is forecast from.
pub spec fn describes(report: Report, items: [Item], forecast: [Item], policy: Policy) -> Bool {
  Report { cutoffs, accept_errors, reject_errors, review_chance, load, overdue, .. } = report
  accept_errors.bound == bound_at(:accept, cutoffs.accept_from, items, policy)
    and reject_errors.bound == bound_at(:reject, cutoffs.reject_up_to, items, policy)
    and is_rate_at(accept_errors.rate, :accept, cutoffs.accept_from, items, policy)
    and is_rate_at(reject_errors.rate, :reject, cutoffs.reject_up_to, items, policy)
    and load.units
      == load_at(cutoffs.reject_up_to, cutoffs.accept_from, review_chance, forecast, policy)
    and overdue == range_list(0, items.size).count(at => is_overdue_at(items, at, policy.patience))
    and report.withdrawn == items.count(item => item.review is :withdrawn)
}

pub spec fn is_rate_at(
  rate: Share?,
  side: Verdict,
  cutoff: Score?,
  items: [Item],
  policy: Policy,
) -> Bool {
  is_error_rate(rate, side, cutoff, evidence_in(items, side, policy.patience))
}

pub spec fn bound_at(side: Verdict, cutoff: Score?, items: [Item], policy: Policy) -> Share {
  bound_on(side, cutoff, evidence_in(items, side, policy.patience), policy)
}

// The formula for the bound is the code's own, so only tests check that. A tuner's audit share is
// never 0.
pub spec fn bound_on(
  side: Verdict,
  cutoff: Score?,
  observations: [Observation],
  policy: Policy,
) -> Share {
  opaque

  if cutoff is none or policy.audit_share == 0 { return 0 }
  tally_within(side, cutoff, in_order(side, observations))
    .error_bound(policy.audit_share, policy.confidence)
}

// The mean chance of a ticket among the forecast's items, in millionths and rounded up.
pub spec fn load_at(
  reject_up_to: Score?,
  accept_from: Score?,
  review_chance: Share,
  forecast: [Item],
  policy: Policy,
) -> Int {
  opaque

  if forecast.size == 0 { return review_chance.units }
  automatic = forecast.count(
    item => covers(:accept, accept_from, item.score) or covers(:reject, reject_up_to, item.score)
  )
  sent = automatic * policy.audit_share.units + (forecast.size - automatic) * review_chance.units
  sent.ceil_div(forecast.size)
}

// Reviewers aren't left idle while items are deferred: a higher chance of review wouldn't fit.
spec fn defers_least(report: Report, forecast: [Item], policy: Policy) -> Bool {
  Report { cutoffs, review_chance, .. } = report
  review_chance == 1
    or load_at(
      cutoffs.reject_up_to,
      cutoffs.accept_from,
      Share.units(review_chance.units + 1),
      forecast,
      policy,
    ) > policy.capacity.units
}

// Nor are they left idle while a region is over its target: no narrower candidate for it would fit
// the capacity with nothing deferred.
spec fn hands_back_enough(
  report: Report,
  current: Cutoffs,
  items: Deque<Item>,
  forecast: [Item],
  policy: Policy,
) -> Bool {
  accepts =
    candidates_in(:accept, current.accept_from, items, policy).map(candidate => candidate.cutoff)
  rejects =
    candidates_in(:reject, current.reject_up_to, items, policy).map(candidate => candidate.cutoff)
  (report.accept_errors.bound <= policy.accept_error_target
      or cannot_narrow(:accept, accepts, report.cutoffs, forecast, policy))
    and (report.reject_errors.bound <= policy.reject_error_target
      or cannot_narrow(:reject, rejects, report.cutoffs, forecast, policy))
}

pub spec fn cannot_narrow(
  side: Verdict,
  candidates: [Score?],
  cutoffs: Cutoffs,
  forecast: [Item],
  policy: Policy,
) -> Bool {
  opaque

  every candidate in candidates {
    load = match side {
      :accept => load_at(cutoffs.reject_up_to, candidate, 1, forecast, policy)
      :reject => load_at(candidate, cutoffs.accept_from, 1, forecast, policy)
    }

    not widens(side, candidate, cutoffs.cutoff(side)) or load > policy.capacity.units
  }
}

// A conflict is reported only if no candidate cutoffs that are on target fit the capacity. It gives
// the lowest load that any of them has.
spec fn has_no_false_conflict(
  report: Report,
  current: Cutoffs,
  items: Deque<Item>,
  forecast: [Item],
  policy: Policy,
) -> Bool {
  conflict = report.conflict else return true
  accepts =
    candidates_in(:accept, current.accept_from, items, policy).map(candidate => candidate.cutoff)
  rejects =
    candidates_in(:reject, current.reject_up_to, items, policy).map(candidate => candidate.cutoff)
  conflict.needed > conflict.available
    and conflict.available == policy.capacity
    and is_least(conflict.needed.units, rejects, accepts, items.items(), forecast, policy)
}

pub spec fn is_least(
  load: Int,
  rejects: [Score?],
  accepts: [Score?],
  items: [Item],
  forecast: [Item],
  policy: Policy,
) -> Bool {
  opaque

  is_reached = any accept in accepts {
    any reject in rejects {
      is_on_target(reject, accept, items, policy)
        and load_at(reject, accept, 1, forecast, policy) == load
    }
  }

  is_reached and every accept in accepts {
    every reject in rejects {
      not is_on_target(reject, accept, items, policy)
        or load_at(reject, accept, 1, forecast, policy) >= load
    }
  }
}

pub spec fn is_on_target(
  reject_up_to: Score?,
  accept_from: Score?,
  items: [Item],
  policy: Policy,
) -> Bool {
  are_apart(reject_up_to, accept_from)
    and bound_at(:accept, accept_from, items, policy) <= policy.accept_error_target
    and bound_at(:reject, reject_up_to, items, policy) <= policy.reject_error_target
}

pub spec fn is_backed_move(from: Cutoffs, to: Cutoffs, items: [Item], policy: Policy) -> Bool {
  is_backed(:accept, from.accept_from, to.accept_from, items, policy)
    and is_backed(:reject, from.reject_up_to, to.reject_up_to, items, policy)
}

// A region doesn't widen, unless reviewers gave its verdict to enough items among the added scores.
// They also gave it to at least half of the tickets between the new cutoff and any of those scores,
// by number and by weight, so the verdicts on safer scores can't make up for the ones at the
// region's new edge. Nor can those at the new edge make up for a bad range on the way.
spec fn is_backed(side: Verdict, from: Score?, to: Score?, items: [Item], policy: Policy) -> Bool {
  if not widens(side, from, to) { return true }
  verdicts_between(side, from, to, items) >= policy.min_verdicts
    and crosses_no_bad_range(side, from, to, evidence_in(items, side, policy.patience))
    and is_half_right_by_weight(side, from, to, evidence_in(items, side, policy.patience))
    and every inner: Score? {
      widens(side, inner, from)
        or 2 * verdicts_between(side, inner, to, items) >= tickets_between(side, inner, to, items)
    }
}

// The candidates are the code's own, and `candidates_for` has the claims about them.
fn candidates_in(
  side: Verdict,
  current: Score?,
  items: Deque<Item>,
  policy: Policy,
) -> List<Candidate> {
  candidates_for(side, current, observe(items, side, policy.patience), policy.min_verdicts)
}
