// Lemmas that tie the loads which `plan` works out to the items.

part of plan

spec fn are_scores_of(scores: [Score], forecast: [Item]) -> Bool {
  is_permutation(scores, forecast.map(item => item.score))
}

proof fn load_is_exact(
  cutoffs: Cutoffs,
  review_chance: Share,
  forecast: [Item],
  scores: List<Score>,
  policy: Policy,
) {
  require are_scores_of(scores, forecast)

  claim if Traffic.of(scores, cutoffs) returns traffic {
    traffic.exact_load(policy.audit_share, review_chance.units)
      == load_at(cutoffs.reject_up_to, cutoffs.accept_from, review_chance, forecast, policy)
  }

  prove scores.count(score => cutoffs.region(score) is :review)
    == forecast.count(item => cutoffs.region(item.score) is :review)
  prove forecast.count(item => cutoffs.region(item.score) is :review) + forecast.count(
    item => covers(:accept, cutoffs.accept_from, item.score)
      or covers(:reject, cutoffs.reject_up_to, item.score)
  ) == forecast.size
}

spec fn is_counted(side: Verdict, option: Option, scores: [Score]) -> Bool {
  option.covered == scores.count(score => covers(side, option.cutoff, score))
}

// In a `require`, this would start a long search for a proof that the bound's formula can't panic.
spec fn has_true_bounds(options: Options, items: [Item], policy: Policy) -> Bool {
  options.accept.all(
    option => option.error_bound == bound_at(:accept, option.cutoff, items, policy)
  )
    and options.reject.all(
      option => option.error_bound == bound_at(:reject, option.cutoff, items, policy)
    )
}

spec fn sent_with(automatic: Int, total: Int, policy: Policy) -> Int {
  automatic * policy.audit_share.units + (total - automatic) * 1_000_000
}

proof fn load_by_cover(
  accept: Option,
  reject: Option,
  forecast: [Item],
  scores: [Score],
  policy: Policy,
) {
  require are_scores_of(scores, forecast), are_apart(reject.cutoff, accept.cutoff)
  require is_counted(:accept, accept, scores), is_counted(:reject, reject, scores)

  claim accept.covered + reject.covered <= scores.size
  claim load_at(reject.cutoff, accept.cutoff, 1, forecast, policy)
    == if scores.size == 0 {
      1_000_000
    } else {
      sent_with(accept.covered + reject.covered, scores.size, policy).ceil_div(scores.size)
    }

  prove accept.covered + reject.covered == forecast.count(
    item => covers(:accept, accept.cutoff, item.score) or covers(:reject, reject.cutoff, item.score)
  )
}

proof fn load_falls_with_cover(fewer: Int, more: Int, total: Int, policy: Policy) {
  require total > 0

  claim if fewer <= more {
    sent_with(more, total, policy).ceil_div(total)
      <= sent_with(fewer, total, policy).ceil_div(total)
  }

  claim if sent_with(more, total, policy) <= total * policy.capacity.units {
    sent_with(more, total, policy).ceil_div(total) <= policy.capacity.units
  }
}

// If the best pair is over capacity, it doesn't cover the needed items, so no pair covers more.
proof fn least_load(
  options: Options,
  best: Pair,
  targets: Limits,
  needed: Int,
  items: [Item],
  forecast: [Item],
  scores: [Score],
  policy: Policy,
) {
  require are_scores_of(scores, forecast), best.is_from(options)
  require targets.accept == policy.accept_error_target.units,
    targets.reject == policy.reject_error_target.units
  require best.accept.error_bound.units <= targets.accept,
    best.reject.error_bound.units <= targets.reject
  require every option in options.accept { is_counted(:accept, option, scores) }
  require every option in options.reject { is_counted(:reject, option, scores) }
  require every accept in options.accept {
    is_no_better(accept, options.reject, targets, needed, best)
  }

  require sent_with(needed, scores.size, policy) <= scores.size * policy.capacity.units

  spec load = load_at(best.reject.cutoff, best.accept.cutoff, 1, forecast, policy)
  claim if load > policy.capacity.units and has_true_bounds(options, items, policy) {
    is_least(
      load,
      options.reject.map(option => option.cutoff),
      options.accept.map(option => option.cutoff),
      items,
      forecast,
      policy,
    )
  }

  if load <= policy.capacity.units or not has_true_bounds(options, items, policy) { return }
  covered = best.accept.covered + best.reject.covered
  load_by_cover(best.accept, best.reject, forecast, scores, policy)

  // Covering the needed items would have fitted the capacity.
  if scores.size > 0 {
    load_falls_with_cover(needed, covered, scores.size, policy)
    load_falls_with_cover(needed, needed, scores.size, policy)
    prove covered < needed
  }

  prove every accept in options.accept {
    every reject in options.reject {
      if is_on_target(reject.cutoff, accept.cutoff, items, policy) {
        load_at(reject.cutoff, accept.cutoff, 1, forecast, policy) >= load
      }
    }
  } by {
    load_by_cover(accept, reject, forecast, scores, policy)
    if scores.size > 0 {
      load_falls_with_cover(accept.covered + reject.covered, covered, scores.size, policy)
    }
  }

  // The best pair is among those that the least load is taken over.
  prove options.accept.map(option => option.cutoff).has(best.accept.cutoff)
  prove options.reject.map(option => option.cutoff).has(best.reject.cutoff)
}

// A pair that doesn't cover the needed items is over capacity.
proof fn short_pair_is_over(
  accept: Option,
  reject: Option,
  needed: Int,
  forecast: [Item],
  scores: [Score],
  policy: Policy,
) {
  require are_scores_of(scores, forecast), are_apart(reject.cutoff, accept.cutoff)
  require is_counted(:accept, accept, scores), is_counted(:reject, reject, scores)
  require is_fewest(needed, scores.size, policy), accept.covered + reject.covered < needed

  claim load_at(reject.cutoff, accept.cutoff, 1, forecast, policy) > policy.capacity.units

  load_by_cover(accept, reject, forecast, scores, policy)
}

// No fewer automatic decisions than this would fit the capacity.
spec fn is_fewest(needed: Int, total: Int, policy: Policy) -> Bool {
  needed <= total and every automatic in 0..needed {
    sent_with(automatic, total, policy) > total * policy.capacity.units
  }
}

proof fn narrower_is_over(
  options: Options,
  pair: Pair,
  cutoffs: Cutoffs,
  needed: Int,
  forecast: [Item],
  scores: [Score],
  policy: Policy,
) {
  require are_scores_of(scores, forecast), pair.is_from(options)
  require identical(cutoffs.accept_from, pair.accept.cutoff),
    identical(cutoffs.reject_up_to, pair.reject.cutoff)
  require every option in options.accept { is_counted(:accept, option, scores) }
  require every option in options.reject { is_counted(:reject, option, scores) }
  require is_fewest(needed, scores.size, policy)

  claim if is_narrowest(:accept, options.accept, pair.accept, needed - pair.reject.covered) {
    cannot_narrow(:accept, options.accept.map(option => option.cutoff), cutoffs, forecast, policy)
  }

  claim if is_narrowest(:reject, options.reject, pair.reject, needed - pair.accept.covered) {
    cannot_narrow(:reject, options.reject.map(option => option.cutoff), cutoffs, forecast, policy)
  }

  prove every accept in options.accept {
    if widens(:accept, accept.cutoff, pair.accept.cutoff)
        and accept.covered + pair.reject.covered < needed {
      load_at(pair.reject.cutoff, accept.cutoff, 1, forecast, policy) > policy.capacity.units
    }
  } by {
    short_pair_is_over(accept, pair.reject, needed, forecast, scores, policy)
  }

  prove every reject in options.reject {
    if widens(:reject, reject.cutoff, pair.reject.cutoff)
        and pair.accept.covered + reject.covered < needed {
      load_at(reject.cutoff, pair.accept.cutoff, 1, forecast, policy) > policy.capacity.units
    }
  } by {
    short_pair_is_over(pair.accept, reject, needed, forecast, scores, policy)
  }
}
