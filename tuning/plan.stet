// Works out the cutoffs that the history and the policy call for.

import ./candidates { candidates_for }
import ./choice { Limits, Option, Options, best_pair }
import ./cutoffs { Cutoffs, Score, Verdict }
import ./evidence { observe }
import ./history { Item }
import ./policy { Policy, Share }

// How often a region's decisions are wrong. The rate is the best guess, or none if there's nothing
// to go on, and the bound is what's held to the target.
pub data Errors { rate: Share?, bound: Share }

pub data Report { cutoffs: Cutoffs, accept_errors: Errors, reject_errors: Errors }

pub fn plan(items: Deque<Item>, current: Cutoffs, policy: Policy) -> Report {
  options = Options {
    accept: options_for(:accept, current.accept_from, items, policy),
    reject: options_for(:reject, current.reject_up_to, items, policy),
  }

  targets = Limits {
    accept: policy.accept_error_target.units,
    reject: policy.reject_error_target.units,
  }

  pair = best_pair(options, targets)
  Report {
    cutoffs: Cutoffs.of(pair.reject.cutoff, pair.accept.cutoff) else panic("a pair never overlaps"),
    accept_errors: errors_of(pair.accept),
    reject_errors: errors_of(pair.reject),
  }
}

fn options_for(side: Verdict, current: Score?, items: Deque<Item>, policy: Policy) -> List<Option> {
  observations = observe(items, side, policy.patience)
  candidates_for(side, current, observations, policy.min_verdicts).map(candidate => Option {
    cutoff: candidate.cutoff,
    error_rate: candidate.tally.error_rate(),

    // A closed region makes no decisions, so it makes no errors.
    error_bound: if candidate.cutoff is none {
      0
    } else {
      candidate.tally.error_bound(policy.audit_share, policy.confidence)
    },
    right_weight: candidate.tally.right_weight,
  })
}

fn errors_of(option: Option) -> Errors {
  Errors { rate: option.error_rate, bound: option.error_bound }
}
