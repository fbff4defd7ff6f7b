// Moves the score cutoffs for automatic acceptance, human review and automatic rejection as
// verdicts come back, within error targets and the reviewers' capacity.

pub module

import ./tuning/cutoffs
import ./tuning/policy

pub type Count = policy.Count

pub type Score = cutoffs.Score
pub type Verdict = cutoffs.Verdict
pub type Region = cutoffs.Region
pub type Cutoffs = cutoffs.Cutoffs
pub type Share = policy.Share
pub type Priority = policy.Priority
pub type Confidence = policy.Confidence
pub type Policy = policy.Policy
pub type PolicyError = policy.PolicyError
