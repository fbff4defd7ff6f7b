// What the history shows about the decisions of one automatic region.

import ./cutoffs { Score, Verdict, covers }
import ./history { Chance, Item, Review }
import ./policy { Share }
import ./weights { ExactRatio, exact_weight, is_share }

// What one ticket says of an automatic decision. Only one that's `right` or `wrong` counts toward
// an error rate. One that's `pending` or `withdrawn` is still a ticket that a widening has to
// answer for.
pub type Finding = right | wrong | pending | withdrawn

pub data Observation { score: Score, chance: Chance, finding: Finding }

// How many tickets' verdicts are no longer waited for.
pub data Missing { overdue: Size, withdrawn: Size }

// Returns what each item that was sent to a reviewer says of giving it this side's verdict.
pub fn observe(items: Deque<Item>, side: Verdict, patience: Size) -> List<Observation> {
  claim identical(result, evidence_in(items.items(), side, patience))
  claim is_true_to(result, side, items.items())

  observe_oldest(items, items.size, side, patience)
}

// Observes just the oldest `count` items. It takes the whole window, since the later items still
// count toward making a ticket overdue.
pub fn observe_oldest(
  items: Deque<Item>,
  count: Size,
  side: Verdict,
  patience: Size,
) -> List<Observation> {
  require count <= items.size

  claim identical(result, oldest_evidence_in(items.items(), count, side, patience))
  claim is_true_to(result, side, items.items()[..count])

  first_in_time = first_still_in_time(items, patience)

  // Reviewers may be slowest on the items that are wrong, so the verdicts that come back first are
  // no fair sample. One that agrees is held until every earlier ticket is answered, overdue or
  // withdrawn.
  var is_held = false
  var observations = List<Observation>()
  for at in 0..count {
    invariant is_held == any earlier in first_in_time..at { items[earlier].review is :waiting }
    invariant identical(observations, oldest_evidence_in(items.items(), at, side, patience))
    invariant is_true_to(observations, side, items.items()[..at])

    item = items[at]
    if item.review is :waiting and at >= first_in_time { is_held = true }
    finding = finding_of(item.review, side, is_overdue: at < first_in_time, is_held) else continue
    seen = Observation { score: item.score, chance: item.chance, finding }
    prove identical(observation_at(items.items(), at, side, patience), seen)
    observations.push(seen)
  }

  observations
}

// Returns the best guess at a region's error rate, or none if there's no evidence.
pub fn error_rate(side: Verdict, cutoff: Score?, observations: [Observation]) -> Share? {
  claim is_error_rate(result, side, cutoff, observations)

  var ratio = ExactRatio.new()
  for at, seen in observations {
    invariant ratio.wrong_weight() == weight_found(:wrong, side, cutoff, observations[..at])
    invariant ratio.total()
      == ratio.wrong_weight() + weight_found(:right, side, cutoff, observations[..at])

    if seen.finding is :right | :wrong and covers(side, cutoff, seen.score) {
      ratio.add(seen.chance, is_wrong: seen.finding is :wrong)
    }
  }

  ratio.share()
}

// Counts the overdue tickets and the withdrawn ones in one pass, since a second pass would slow a
// retune by as much as a quarter.
pub fn count_missing(items: Deque<Item>, patience: Size) -> Missing {
  claim result.overdue
    == range_list(0, items.size).count(at => is_overdue_at(items.items(), at, patience))
  claim result.withdrawn == items.items().count(item => item.review is :withdrawn)

  // A ticket is overdue only if it's still waited for.
  claim result.overdue <= items.items().count(item => item.review is :waiting)

  first_in_time = first_still_in_time(items, patience)
  var overdue = 0, withdrawn = 0
  for at, item in items {
    invariant overdue == range_list(0, at).count(i => is_overdue_at(items.items(), i, patience))
    invariant withdrawn == items.items()[..at].count(seen => seen.review is :withdrawn)
    invariant overdue <= items.items()[..at].count(seen => seen.review is :waiting)

    if item.review is :not_asked { continue }
    overdue += Int(item.review is :waiting and at < first_in_time)
    withdrawn += Int(item.review is :withdrawn)
  }

  Missing { overdue, withdrawn }
}

// Returns the position of the oldest item that has fewer than `patience` items after it.
fn first_still_in_time(items: Deque<Item>, patience: Size) -> Size { max(items.size - patience, 0) }

// Returns none for an item that was never sent to a reviewer.
fn finding_of(review: Review, side: Verdict, is_overdue: Bool, is_held: Bool) -> Finding? {
  // Only a reviewer can show that a decision was right, and bad news is never held back.
  claim if result == :right { review == :answered(side) }
  claim if review is :answered(verdict) and verdict != side { result == :wrong }

  match review {
    :not_asked => none
    :withdrawn => :withdrawn
    :waiting => if is_overdue { :wrong } else { :pending }
    :answered(verdict) if verdict != side => :wrong
    :answered(_) => if is_held { :pending } else { :right }
  }
}

// README.md's rules on missing verdicts. Each item that was sent to a reviewer appears once.
pub spec fn evidence_in(items: [Item], side: Verdict, patience: Int) -> [Observation] {
  oldest_evidence_in(items, items.size, side, patience)
}

pub spec fn oldest_evidence_in(
  items: [Item],
  count: Int,
  side: Verdict,
  patience: Int,
) -> [Observation] {
  require count <= items.size

  range_list(0, count).filter_map(at => observation_at(items, at, side, patience))
}

spec fn observation_at(items: [Item], at: Int, side: Verdict, patience: Int) -> Observation? {
  require 0 <= at < items.size

  item = items[at]
  if item.review is :not_asked { return none }
  finding: Finding = if item.review is :withdrawn {
    :withdrawn
  } else if is_overdue_at(items, at, patience)
      or (item.review is :answered(given) and given != side) {
    :wrong
  } else if any earlier in 0..at + 1 {
    items[earlier].review is :waiting and not is_overdue_at(items, earlier, patience)
  } {
    :pending
  } else {
    :right
  }

  Observation { score: item.score, chance: item.chance, finding }
}

// No range of scores is credited with more right decisions than reviewers have confirmed there, and
// none of its tickets is left out.
spec fn is_true_to(observations: [Observation], side: Verdict, items: [Item]) -> Bool {
  every from: Score? {
    every to: Score? {
      right_between(side, from, to, observations) <= verdicts_between(side, from, to, items)
        and observed_between(side, from, to, observations) == tickets_between(side, from, to, items)
    }
  }
}

// A withdrawn ticket is never overdue or an error, and holds nothing back. The other tickets'
// evidence is just what it would be if its item had never been sent.
pub proof fn withdrawn_is_never_sent(items: [Item], at: Int, side: Verdict, patience: Int) {
  require 0 <= at < items.size, items[at].review is :withdrawn

  spec never_sent = items.with_item_at(at, Item { ..items[at], review: :not_asked })
  claim not is_overdue_at(items, at, patience)
  claim identical(
    not_withdrawn(evidence_in(items, side, patience)),
    not_withdrawn(evidence_in(never_sent, side, patience)),
  )

  // No other item's finding depends on it.
  prove every other in 0..items.size {
    other == at
      or identical(
        observation_at(items, other, side, patience),
        observation_at(never_sent, other, side, patience),
      )
  }

  prove every count in 0..=items.size {
    identical(
      not_withdrawn(oldest_evidence_in(items, count, side, patience)),
      not_withdrawn(oldest_evidence_in(never_sent, count, side, patience)),
    )
  }
}

// Leaving out the withdrawn tickets doesn't change a region's error rate.
pub proof fn rate_ignores_withdrawn(
  rate: Share?,
  side: Verdict,
  cutoff: Score?,
  observations: [Observation],
) {
  claim is_error_rate(rate, side, cutoff, observations)
    == is_error_rate(rate, side, cutoff, not_withdrawn(observations))
}

pub spec fn not_withdrawn(observations: [Observation]) -> [Observation] {
  observations.filter(seen => seen.finding is not :withdrawn)
}

// Whether this is the weighted share of a region's counted tickets that were found wrong.
pub spec fn is_error_rate(
  rate: Share?,
  side: Verdict,
  cutoff: Score?,
  observations: [Observation],
) -> Bool {
  opaque

  wrong = weight_found(:wrong, side, cutoff, observations)
  is_share(rate, wrong, wrong + weight_found(:right, side, cutoff, observations))
}

// The exact weight of a region's tickets that have this finding.
spec fn weight_found(
  finding: Finding,
  side: Verdict,
  cutoff: Score?,
  observations: [Observation],
) -> Int {
  observations.sum(seen => if seen.finding == finding and covers(side, cutoff, seen.score) {
    exact_weight(seen.chance)
  } else {
    0
  })
}

// Whether this item is still waited for, though `patience` more have come after it.
pub spec fn is_overdue_at(items: [Item], at: Int, patience: Int) -> Bool {
  items.get(at)?.review == :waiting and items.size - 1 - at >= patience
}

// How many items got this side's verdict, among the scores that moving its cutoff would add.
pub spec fn verdicts_between(side: Verdict, from: Score?, to: Score?, items: [Item]) -> Int {
  items.count(
    item => item.review == :answered(side)
      and covers(side, to, item.score)
      and not covers(side, from, item.score)
  )
}

// How many items were sent to a reviewer, among the scores that moving the cutoff would add.
pub spec fn tickets_between(side: Verdict, from: Score?, to: Score?, items: [Item]) -> Int {
  items.count(
    item => item.review is not :not_asked
      and covers(side, to, item.score)
      and not covers(side, from, item.score)
  )
}

// How many observations there are, among the scores that moving the cutoff would add.
pub spec fn observed_between(
  side: Verdict,
  from: Score?,
  to: Score?,
  observations: [Observation],
) -> Int {
  observations.count(seen => covers(side, to, seen.score) and not covers(side, from, seen.score))
}

// How many observations were found right, among the scores that moving the cutoff would add.
pub spec fn right_between(
  side: Verdict,
  from: Score?,
  to: Score?,
  observations: [Observation],
) -> Int {
  observations.count(
    seen => seen.finding is :right
      and covers(side, to, seen.score)
      and not covers(side, from, seen.score)
  )
}

// The number of errors minus the number of right decisions, among the scores that moving the cutoff
// would add.
pub spec fn error_lead_between(
  side: Verdict,
  from: Score?,
  to: Score?,
  observations: [Observation],
) -> Int {
  observations.count(
    seen => seen.finding is :wrong
      and covers(side, to, seen.score)
      and not covers(side, from, seen.score)
  ) - right_between(side, from, to, observations)
}

// The weight of the tickets that weren't found right minus the weight of those that were, among the
// scores that moving the cutoff would add.
pub spec fn weighted_shortfall_between(
  side: Verdict,
  from: Score?,
  to: Score?,
  observations: [Observation],
) -> Int {
  observations.sum(seen => if covers(side, to, seen.score) and not covers(side, from, seen.score) {
    weight_against(seen)
  } else {
    0
  })
}

// A ticket's exact weight, which is negative if it was found right.
pub spec fn weight_against(seen: Observation) -> Int {
  if seen.finding is :right { -exact_weight(seen.chance) } else { exact_weight(seen.chance) }
}
