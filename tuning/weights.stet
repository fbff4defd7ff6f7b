// A ticket's weight is one over the chance that its item had of being sent to a reviewer. An item
// that had one chance in twenty stands for twenty items. Weights are added up in two ways:
//
// - Exactly, where a rule turns on a tie or a whole millionth. A weight is seldom a whole number or
//   a float, so a rounded sum can't tell a tie from a near miss. `ExactBalance` says whether half
//   of a widening's weight agrees, and `ExactRatio` gives an error rate or the share that disagreed
//   in a check for drift.
// - In floats, by `float_weight`, where the answer is an estimate anyway. `FloatTally`, in
//   tally.stet, gives a region's error bound and the weight of right decisions that ranks a pair of
//   cutoffs. `FloatWeights`, in drift.stet, gives a check's floor.
//
// `exact_weight` is only for the claims about the exact sums, and never runs.

import big { Integer }
import ./history { Chance }
import ./policy { Share, whole }

pub fn float_weight(chance: Chance) -> F64 { F64(whole) / F64(chance.units) }

// This many tickets that had this chance. A negative count takes their weight away.
data Term { chance: Chance, count: Int }

// An estimate counts a weight as this over its chance's units, rounded down.
const estimate_scale = 1 << 62

// A sum of weights whose sign is known exactly. The estimate is never off by more than the slack,
// so the terms only have to be added up when the sum is very near to 0.
pub type ExactBalance { terms: List<Term>, estimate: i128, slack: Int }
  claim is_near(@estimate, @slack, total_of(@terms))

pub spec fn ExactBalance.total(self) -> Int { total_of(@terms) }

pub fn ExactBalance.new() -> ExactBalance {
  claim result.total() == 0

  ExactBalance { terms: [], estimate: 0, slack: 0 }
}

pub fn ExactBalance.add(edit self, chance: Chance, count: Int) {
  claim @total() == (old self).total() + count * exact_weight(chance)

  proof estimate_is_near(chance, count)
  add_term(edit @terms, Term { chance, count })
  @estimate += i128(count) * i128(estimate_scale / chance.units)
  @slack += count.abs()
}

pub fn ExactBalance.clear(edit self) {
  claim @total() == 0

  @terms.clear()
  @estimate = 0
  @slack = 0
}

pub fn ExactBalance.is_positive(edit self) -> Bool {
  claim result == (@total() > 0) and @total() == (old self).total()

  if @estimate > @slack { return true }
  if @estimate <= -@slack { return false }

  // The merged terms are kept, so that a sum that stays near 0 isn't merged again from its start.
  @terms = merged(@terms)
  has_positive_total(@terms)
}

// The exact weight of some tickets, and of the part of them that were wrong.
pub type ExactRatio { wrong: List<Term>, all: List<Term> }
  claim 0 <= total_of(@wrong) <= total_of(@all)

pub spec fn ExactRatio.wrong_weight(self) -> Int { total_of(@wrong) }

pub spec fn ExactRatio.total(self) -> Int { total_of(@all) }

pub fn ExactRatio.new() -> ExactRatio {
  claim result.wrong_weight() == 0 and result.total() == 0

  ExactRatio { wrong: [], all: [] }
}

pub fn ExactRatio.add(edit self, chance: Chance, is_wrong: Bool) {
  claim @total() == (old self).total() + exact_weight(chance)
  claim @wrong_weight()
    == (old self).wrong_weight() + if is_wrong { exact_weight(chance) } else { 0 }

  add_term(edit @all, Term { chance, count: 1 })
  if is_wrong { add_term(edit @wrong, Term { chance, count: 1 }) }
}

// Returns the wrong tickets' share of the weight, rounded up, or none if there are no tickets.
pub fn ExactRatio.share(self) -> Share? {
  claim is_share(result, @wrong_weight(), @total())

  wrong = merged(@wrong)
  all = merged(@all)
  if not outweighs(all, 1, [], 0) { return none }
  var low = 0, high = whole
  while low < high {
    invariant 0 <= low <= high <= whole
    invariant (low - 1) * @total() < @wrong_weight() * whole <= high * @total()

    middle = (low + high) / 2
    if outweighs(wrong, whole, all, middle) { low = middle + 1 } else { high = middle }
  }

  Share.units(low)
}

fn outweighs(these: [Term], times: Int, others: [Term], others_times: Int) -> Bool {
  claim result == (total_of(these) * times > total_of(others) * others_times)

  var balance = ExactBalance.new()
  balance.add_all(these, times)
  balance.add_all(others, -others_times)
  balance.is_positive()
}

fn ExactBalance.add_all(edit self, terms: [Term], times: Int) {
  claim @total() == (old self).total() + total_of(terms) * times

  for at, term in terms {
    invariant @total() == (old self).total() + total_of(terms[..at]) * times

    @add(term.chance, term.count * times)
  }
}

// Returns one term for each chance whose counts don't cancel out.
fn merged(terms: [Term]) -> List<Term> {
  claim total_of(result) == total_of(terms)

  by_chance = terms.sorted_by(term => term.chance.units)
  var kept = List<Term>()
  for at, term in by_chance {
    invariant total_of(kept) == total_of(by_chance[..at])

    add_term(edit kept, term)
  }

  kept
}

// A run of terms with the same chance becomes one term, or none if they cancel out.
fn add_term(edit terms: List<Term>, term: Term) {
  claim total_of(terms) == total_of(old terms) + term.count * exact_weight(term.chance)

  var count = term.count
  if terms.last() is some(last) and last.chance == term.chance {
    count += last.count
    terms.pop()
  }

  if count != 0 { terms.push(Term { chance: term.chance, count }) }
}

// Adds the terms up as one fraction.
fn has_positive_total(terms: [Term]) -> Bool {
  claim result == (total_of(terms) > 0)

  var numerator = Integer.from_int(0), denominator = Integer.from_int(1)
  for at, term in terms {
    invariant denominator.value() > 0
    invariant numerator.value() * common_multiple() == total_of(terms[..at]) * denominator.value()

    numerator = numerator.mul_int(term.chance.units).add(denominator.mul_int(term.count))
    denominator = denominator.mul_int(term.chance.units)
  }

  numerator.sign() > 0
}

spec fn total_of(terms: [Term]) -> Int { terms.sum(term => term.count * exact_weight(term.chance)) }

spec fn is_near(estimate: Int, slack: Int, total: Int) -> Bool {
  (estimate - slack) * common_multiple()
    <= total * estimate_scale
    <= (estimate + slack) * common_multiple()
}

proof fn estimate_is_near(chance: Chance, count: Int) {
  claim is_near(count * (estimate_scale / chance.units), count.abs(), count * exact_weight(chance))

  each_one = estimate_scale / chance.units
  prove is_near(each_one, 1, exact_weight(chance))
}

// Whether this is the part's share of the total, rounded up to a millionth, or none if there's no
// total.
pub spec fn is_share(share: Share?, part: Int, total: Int) -> Bool {
  found = share else return total == 0
  total > 0 and (found.units - 1) * total < part * 1_000_000 <= found.units * total
}

// A ticket's weight, in a unit so small that every weight is a whole number of them.
pub spec fn exact_weight(chance: Chance) -> Int {
  opaque

  claim result > 0 and result * chance.units == common_multiple()

  common_multiple() / chance.units
}

// A multiple of every chance's units. The factorial is never computed: a spec function isn't built
// into the program, and the proofs only need to know that such a number exists.
spec fn common_multiple() -> Int {
  opaque

  claim result > 0 and every units in 1..=1_000_000 { result % units == 0 }

  factorial(1_000_000)
}

spec fn factorial(n: Int) -> Int {
  opaque

  claim result > 0 and every factor in 1..=n { result % factor == 0 }

  if n <= 0 { 1 } else { n * factorial(n - 1) }
}
