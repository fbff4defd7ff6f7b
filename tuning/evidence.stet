// What the history shows about the decisions of one automatic region.

import ./cutoffs { Score, Verdict, covers }
import ./history { Chance, Item, Review }

// What one item says of an automatic decision. An item that's `unseen` or `pending` says nothing.
pub type Finding = right | wrong | pending | unseen

pub data Observation { score: Score, chance: Chance, finding: Finding }

// Returns what each item that was sent to a reviewer says of giving it this side's verdict.
pub fn observe(items: Deque<Item>, side: Verdict, patience: Size) -> List<Observation> {
  // No range of scores is credited with more right decisions than reviewers have confirmed there.
  claim every from: Score? {
    every to: Score? {
      right_between(side, from, to, result) <= verdicts_between(side, from, to, items.items())
    }
  }

  first_in_time = first_still_in_time(items, patience)

  // Reviewers may be slowest on the items that are wrong, so the verdicts that come back first are
  // no fair sample. One that agrees is held until every earlier ticket is answered or overdue.
  var first_held = first_in_time
  while first_held < items.size and items[first_held].review is not :waiting { first_held += 1 }

  var observations = List<Observation>()
  for at, item in items {
    invariant every from: Score? {
      every to: Score? {
        right_between(side, from, to, observations)
          <= verdicts_between(side, from, to, items.items()[..at])
      }
    }

    finding =
      finding_of(item.review, side, is_overdue: at < first_in_time, is_held: at >= first_held)
    if finding is not :unseen {
      observations.push(Observation { score: item.score, chance: item.chance, finding })
    }
  }

  observations
}

pub fn count_overdue(items: Deque<Item>, patience: Size) -> Size {
  var overdue = 0
  for at in 0..first_still_in_time(items, patience) { overdue += Int(items[at].review is :waiting) }
  overdue
}

// Returns the position of the oldest item that has fewer than `patience` items after it.
fn first_still_in_time(items: Deque<Item>, patience: Size) -> Size { max(items.size - patience, 0) }

fn finding_of(review: Review, side: Verdict, is_overdue: Bool, is_held: Bool) -> Finding {
  // Only a reviewer can show that a decision was right, and bad news is never held back.
  claim if result is :right { review == :answered(side) }
  claim if review is :answered(verdict) and verdict != side { result is :wrong }

  match review {
    :not_asked => :unseen
    :waiting => if is_overdue { :wrong } else { :pending }
    :answered(verdict) if verdict != side => :wrong
    :answered(_) => if is_held { :pending } else { :right }
  }
}

// How many items got this side's verdict, among the scores that moving its cutoff would add.
pub spec fn verdicts_between(side: Verdict, from: Score?, to: Score?, items: [Item]) -> Int {
  items.count(
    item => item.review == :answered(side)
      and covers(side, to, item.score)
      and not covers(side, from, item.score)
  )
}

// How many observations were found right, among those same scores.
pub spec fn right_between(
  side: Verdict,
  from: Score?,
  to: Score?,
  observations: [Observation],
) -> Int {
  observations.count(
    seen => seen.finding is :right
      and covers(side, to, seen.score)
      and not covers(side, from, seen.score)
  )
}
