// What a retune tells its caller.

import ./cutoffs { Cutoffs }
import ./drift { DriftCheck }
import ./history { Chance }
import ./policy { Policy, Share }

// How often a region's decisions are wrong. The rate is the best guess, or none if there's nothing
// to go on, and the bound is what's held to the target.
pub data Errors { rate: Share?, bound: Share }

// Meeting the error targets needs a larger share of the items reviewed than is available.
pub data Conflict { needed: Share, available: Share }

pub data Report {
  cutoffs: Cutoffs,
  accept_errors: Errors,
  reject_errors: Errors,

  // The chance that an item in the review region goes to a reviewer and isn't deferred. It's below
  // 1 only if capacity comes first, and the verdicts don't back regions that are wide enough.
  review_chance: Chance,

  // The share of the items that reviewers can expect to be sent, including audits.
  load: Share,
  conflict: Conflict?,

  // How many tickets are overdue. Each counts as an error until it's answered or withdrawn.
  overdue: Size,

  // How many of the window's tickets are withdrawn.
  withdrawn: Size = 0,

  // Each is none if its region wasn't checked, because it was closed or there's no recent window.
  accept_drift: DriftCheck? = none,
  reject_drift: DriftCheck? = none,

  // How many items this call dropped from the window as stale.
  dropped: Size = 0,
}

// Whichever of the error targets and the capacity comes first is kept, and the other is given up
// only with a report of the conflict.
pub spec fn Report.keeps_priority(self, policy: Policy) -> Bool {
  meets_targets = @accept_errors.bound <= policy.accept_error_target
    and @reject_errors.bound <= policy.reject_error_target
  reviews_all = @review_chance == 1
  fits = @load <= policy.capacity
  if @conflict is none { return meets_targets and reviews_all and fits }
  match policy.priority {
    :error_targets => meets_targets and reviews_all and not fits
    :capacity => fits
  }
}

pub spec fn Report.reports_drift(self) -> Bool {
  @accept_drift?.has_drifted == true or @reject_drift?.has_drifted == true
}
