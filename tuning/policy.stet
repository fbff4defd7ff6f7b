// What the user declares: the error targets, the reviewers' capacity, and which of them comes
// first.

import ./cutoffs { Verdict }

// A part of a whole, or a chance, exact to a millionth. 0.05 is 5%.
pub type Share = Decimal(6) where 0 <= it <= 1

// The units in a Share of 1.
pub const whole = 1_000_000

pub type Count = Size where it >= 1

// What is kept when the error targets need more review than the reviewers have capacity for.
pub type Priority = error_targets | capacity

// How sure the tuner has to be that a region meets its target. Each case has the standard normal
// quantile for a one-sided bound.
pub table Confidence | quantile: F64 {
  p90                | 1.2816
  p95                | 1.6449
  p99                | 2.3264
}

pub data Policy {
  // The most of the automatically accepted items that may deserve rejection, and the reverse. A
  // target of 0 keeps that region closed under either priority.
  accept_error_target: Share,
  reject_error_target: Share,

  // The share of all items that the reviewers can look at, including audits.
  capacity: Share,
  priority: Priority,

  // The chance that an automatic decision is sent for audit.
  audit_share: Share = 0.05,

  // How many verdicts have to agree with a region before it widens into their scores.
  min_verdicts: Count = 30,
  confidence: Confidence = :p95,

  // How many of the latest items the error rates are measured on. Older ones are forgotten.
  window: Count = 100_000,

  // How many of the window's latest items the reviewers' load is forecast from. If the latest batch
  // has more, the forecast covers all of those. A batch is the items between two retunes.
  load_window: Count = 2_000,

  // A ticket is overdue once this many later items have been submitted.
  patience: Size = 10_000,

  // How many of the window's latest items are checked for drift. With none, there's no check.
  recent_window: Count? = none,
}

pub type PolicyError =
  | no_audits
  | audits_exceed_capacity
  | patience_exceeds_window
  | recent_window_exceeds_window

pub PolicyError is Shown {
  fn text(self) -> Text {
    match self {
      :no_audits => "audit_share must be more than 0"
      :audits_exceed_capacity => "audit_share must not be more than capacity"
      :patience_exceeds_window => "patience must be less than window"
      :recent_window_exceeds_window => "recent_window must be less than window"
    }
  }
}

// Returns what would stop a tuner from working under this policy, if anything would.
pub fn Policy.problem(self) -> PolicyError? {
  claim (result is none)
    == (0 < @audit_share <= @capacity and @patience < @window and (@recent_window else 0) < @window)

  // Nothing would show that a region had gone bad.
  if @audit_share == 0 { return :no_audits }

  // No cutoffs could fit the capacity.
  if @audit_share > @capacity { return :audits_exceed_capacity }

  // An unanswered ticket would be forgotten before it could count as an error.
  if @patience >= @window { return :patience_exceeds_window }

  // There would be no older items to compare the recent ones with.
  if @recent_window is some(recent) and recent >= @window { return :recent_window_exceeds_window }
  none
}

pub fn Policy.error_target(self, side: Verdict) -> Share {
  match side {
    :accept => @accept_error_target
    :reject => @reject_error_target
  }
}
