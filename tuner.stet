// Moves the score cutoffs for automatic acceptance, human review and automatic rejection as
// verdicts come back, within error targets and the reviewers' capacity.

pub module

import ./tuning/cutoffs

pub type Score = cutoffs.Score
pub type Verdict = cutoffs.Verdict
pub type Region = cutoffs.Region
pub type Cutoffs = cutoffs.Cutoffs
