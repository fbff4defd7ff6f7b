// Works out the cutoffs that the history and the policy call for.

part proofs/plan

import ./backing { is_backed_step }
import ./candidates { candidates_for, in_order, tally_within }
import ./choice {
  Limits, Option, Options, Pair, Rates, best_pair, handed_back, is_in_order, is_narrowest,
  is_no_better, starts_closed, stretched_pair,
}
import ./cutoffs { Cutoffs, Score, Verdict, are_apart, covers, widens }
import ./evidence { Observation, count_missing, error_rate, observe }
import ./history { Chance, Item }
import ./load { Traffic, automatic_needed }
import ./plan_rules {
  bound_at, bound_on, cannot_narrow, is_backed_move, is_least, is_on_target, is_sound_plan, load_at,
}
import ./policy { Policy, Share }
import ./report { Conflict, Errors, Report }

// The errors are measured on all of the items, and the load is forecast from the latest
// `forecast_size` of them. That's the caller's choice, so the policy's `load_window` isn't read
// here.
pub fn plan(items: Deque<Item>, current: Cutoffs, forecast_size: Size, policy: Policy) -> Report {
  require policy.problem() is none

  claim is_sound_plan(result, current, items, forecast_size, policy)

  spec forecast = history.latest(items.items(), forecast_size)
  latest = latest_scores(items, forecast_size).sorted()
  for_accept = observe(items, :accept, policy.patience)
  for_reject = observe(items, :reject, policy.patience)
  options = Options {
    accept: options_for(:accept, current.accept_from, for_accept, latest, policy),
    reject: options_for(:reject, current.reject_up_to, for_reject, latest, policy),
  }

  targets = Limits {
    accept: policy.accept_error_target.units,
    reject: policy.reject_error_target.units,
  }

  needed = automatic_needed(latest.size, policy.audit_share, policy.capacity)
  on_target = best_pair(options, targets, needed)
  conflict = conflict_of(Traffic.of(latest, cutoffs_of(on_target)), policy)
  proof load_is_exact(cutoffs_of(on_target), 1, forecast, latest, policy)
  proof least_load(options, on_target, targets, needed, items.items(), forecast, latest, policy)

  must_cut_review = conflict is not none and policy.priority is :capacity

  pair = if must_cut_review {
    stretched = stretched_pair(options, targets, needed)
    handed_back(options, stretched, rates_of(stretched, for_accept, for_reject), targets, needed)
  } else {
    on_target
  }

  cutoffs = cutoffs_of(pair)
  prove is_backed_move(current, cutoffs, items.items(), policy)
  traffic = Traffic.of(latest, cutoffs)
  review_chance: Chance = if must_cut_review {
    traffic.affordable_chance(policy.audit_share, policy.capacity)
  } else {
    1
  }

  rates = rates_of(pair, for_accept, for_reject)
  missing = count_missing(items, policy.patience)

  // The reported load is that of the latest items, though it's worked out from their sorted scores.
  proof load_is_exact(cutoffs, review_chance, forecast, latest, policy)
  proof narrower_is_over(options, pair, cutoffs, needed, forecast, latest, policy)
  Report {
    cutoffs,
    accept_errors: Errors { rate: rates.accept, bound: pair.accept.error_bound },
    reject_errors: Errors { rate: rates.reject, bound: pair.reject.error_bound },
    review_chance,
    load: traffic.load(policy.audit_share, review_chance),
    conflict,
    overdue: missing.overdue,
    withdrawn: missing.withdrawn,
  }
}

fn conflict_of(on_target: Traffic, policy: Policy) -> Conflict? {
  needed = on_target.load(policy.audit_share, 1)
  if needed > policy.capacity { Conflict { needed, available: policy.capacity } } else { none }
}

fn latest_scores(items: Deque<Item>, count: Size) -> List<Score> {
  claim identical(result, history.latest(items.items(), count).map(item => item.score))

  first = max(items.size - count, 0)
  List.filled_by(items.size - first, at => items[first + at].score)
}

// The latest scores are in ascending order.
fn options_for(
  side: Verdict,
  current: Score?,
  observations: [Observation],
  latest: [Score],
  policy: Policy,
) -> List<Option> {
  proved require latest.is_sorted()

  claim starts_closed(result) and is_in_order(side, result)
  claim identical(
    result.map(option => option.cutoff),
    candidates_for(side, current, observations, policy.min_verdicts)
      .map(candidate => candidate.cutoff),
  )
  claim every option in result {
    option.covered == latest.count(score => covers(side, option.cutoff, score))
  }

  claim every option in result {
    not widens(side, current, option.cutoff)
      or is_backed_step(side, current, option.cutoff, observations, policy.min_verdicts)
  }

  claim every option in result {
    option.error_bound == bound_on(side, option.cutoff, observations, policy)
  }

  // Pairs are ranked by this weight, so an error must add nothing to it.
  claim every option in result {
    identical(
      option.right_weight,
      tally_within(side, option.cutoff, in_order(side, observations)).right_weight,
    )
  }

  prove every narrow: Score? {
    every wide: Score? {
      if not widens(side, wide, narrow) {
        latest.count(score => covers(side, narrow, score))
          <= latest.count(score => covers(side, wide, score))
      }
    }
  }

  candidates_for(side, current, observations, policy.min_verdicts).map(candidate => Option {
    cutoff: candidate.cutoff,

    // A closed region makes no decisions, so it makes no errors.
    error_bound: if candidate.cutoff is none {
      0
    } else {
      candidate.tally.error_bound(policy.audit_share, policy.confidence)
    },
    right_weight: candidate.tally.right_weight,
    covered: count_covered(side, candidate.cutoff, latest),
  })
}

fn count_covered(side: Verdict, cutoff: Score?, ascending: [Score]) -> Size {
  claim if ascending.is_sorted() {
    result == ascending.count(score => covers(side, cutoff, score))
  }

  match side {
    :accept => ascending.size - ascending.partition_point(score => not covers(side, cutoff, score))
    :reject => ascending.partition_point(score => covers(side, cutoff, score))
  }
}

fn cutoffs_of(pair: Pair) -> Cutoffs {
  Cutoffs.of(pair.reject.cutoff, pair.accept.cutoff) else panic("a pair never overlaps")
}

fn rates_of(pair: Pair, for_accept: [Observation], for_reject: [Observation]) -> Rates {
  Rates {
    accept: error_rate(:accept, pair.accept.cutoff, for_accept),
    reject: error_rate(:reject, pair.reject.cutoff, for_reject),
  }
}
