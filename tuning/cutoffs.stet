// The two cutoffs, and the three regions that they divide the scores into.

import bytes { Bytes }

// A higher score means that an item is more likely to deserve acceptance. Any scale will do.
pub type Score = F64 where not it.is_nan()

// What a reviewer says of an item. It also names the automatic region that gives the same answer.
pub type Verdict = accept | reject

pub type Region = automatic(Verdict) | review

// Each cutoff belongs to its automatic region. A cutoff of none means that the region is closed.
pub type Cutoffs { pub readonly reject_up_to: Score?, pub readonly accept_from: Score? }
  claim are_apart(@reject_up_to, @accept_from)

pub Cutoffs is Bytes

// Returns cutoffs that leave every score to the reviewers.
pub fn Cutoffs.closed() -> Cutoffs { Cutoffs { reject_up_to: none, accept_from: none } }

// Returns none if the regions would overlap.
pub fn Cutoffs.of(reject_up_to: Score?, accept_from: Score?) -> Cutoffs? {
  if are_apart(reject_up_to, accept_from) { Cutoffs { reject_up_to, accept_from } } else { none }
}

pub fn Cutoffs.cutoff(self, side: Verdict) -> Score? {
  match side {
    :accept => @accept_from
    :reject => @reject_up_to
  }
}

pub fn Cutoffs.region(self, score: Score) -> Region {
  claim (result == :automatic(:accept)) == (@accept_from is some(lowest) and score >= lowest)
  claim (result == :automatic(:reject)) == (@reject_up_to is some(highest) and score <= highest)

  if covers(:accept, @accept_from, score) { return :automatic(:accept) }
  if covers(:reject, @reject_up_to, score) { return :automatic(:reject) }
  :review
}

pub fn are_apart(reject_up_to: Score?, accept_from: Score?) -> Bool {
  highest_rejected = reject_up_to else return true
  lowest_accepted = accept_from else return true
  highest_rejected < lowest_accepted
}

// Whether the region on this side would hold the score, if it had this cutoff.
pub fn covers(side: Verdict, cutoff: Score?, score: Score) -> Bool {
  edge = cutoff else return false
  match side {
    :accept => score >= edge
    :reject => score <= edge
  }
}

// Whether moving a region's cutoff adds any scores to it.
pub spec fn widens(side: Verdict, from: Score?, to: Score?) -> Bool {
  to is some(edge) and not covers(side, from, edge)
}

pub proof fn regions_never_overlap(cutoffs: Cutoffs, score: Score) {
  claim not (covers(:accept, cutoffs.accept_from, score)
    and covers(:reject, cutoffs.reject_up_to, score))
}

// This includes 0.0 and -0.0, which are equal though their bits differ.
pub proof fn equal_scores_share_a_region(cutoffs: Cutoffs, a: Score, b: Score) {
  require a == b

  claim cutoffs.region(a) == cutoffs.region(b)
}
