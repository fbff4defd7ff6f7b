// Rules about several calls or histories. This file is only here for its proofs, and users can't
// import it.

import ./tuner { Policy, Report, Score, Share, Ticket, TicketError, Tuner, Verdict }
import ./tuning/candidates { in_order, tally_ignores_withdrawn, tally_within }
import ./tuning/evidence { evidence_in, rate_ignores_withdrawn, withdrawn_is_never_sent }
import ./tuning/history { Item, latest }
import ./tuning/plan_rules { describes, is_rate_at }
import ./tuning/tally { FloatTally }

// A reviewer's verdict on one score never counts for an item with another. The tuner that's given
// the verdict can be in any state at all, so this covers one that was loaded from an older save.
pub fn submit_then_record(edit issuer: Tuner, edit loaded: Tuner, score: F64, verdict: Verdict) {
  spec before = (old loaded).items()

  claim loaded.items().size == before.size
  claim every at, item in loaded.items() { item.score == score or identical(item, before[at]) }

  if issuer.submit(score) is :audit(_, ticket) | :review(ticket) { loaded.record(ticket, verdict) }
}

// Withdrawing a ticket fails just when recording a verdict on it would, and with the same error.
pub fn withdraw_or_record(
  tuner: Tuner,
  ticket: Ticket,
  verdict: Verdict,
) -> (TicketError?, TicketError?) {
  claim result.0 == result.1

  var withdrawing = copy tuner, recording = copy tuner
  var errors: (TicketError?, TicketError?) = (none, none)
  withdrawing.withdraw(ticket) catch error { errors.0 = error }
  recording.record(ticket, verdict) catch error { errors.1 = error }
  errors
}

// A region's rate and bound are what they would be if a withdrawn ticket's item had never been
// sent.
pub proof fn withdrawn_is_no_evidence(
  side: Verdict,
  cutoff: Score?,
  items: [Item],
  at: Int,
  rate: Share?,
  policy: Policy,
) {
  require 0 <= at < items.size, items[at].review is :withdrawn

  spec never_sent = items.with_item_at(at, Item { ..items[at], review: :not_asked })
  claim identical(tally_at(side, cutoff, items, policy), tally_at(side, cutoff, never_sent, policy))
  claim is_rate_at(rate, side, cutoff, items, policy)
    == is_rate_at(rate, side, cutoff, never_sent, policy)

  withdrawn_is_never_sent(items, at, side, policy.patience)
  with_it = evidence_in(items, side, policy.patience)
  without_it = evidence_in(never_sent, side, policy.patience)
  tally_ignores_withdrawn(side, cutoff, with_it)
  tally_ignores_withdrawn(side, cutoff, without_it)
  rate_ignores_withdrawn(rate, side, cutoff, with_it)
  rate_ignores_withdrawn(rate, side, cutoff, without_it)  // Other tickets may be withdrawn too.
}

spec fn tally_at(side: Verdict, cutoff: Score?, items: [Item], policy: Policy) -> FloatTally {
  tally_within(side, cutoff, in_order(side, evidence_in(items, side, policy.patience)))
}

// The forecast covers all of a batch that's still in the window, whatever came before it. It goes
// on doing so in a second retune.
pub fn submit_batch(edit tuner: Tuner, scores: [Score], retunes_twice: Bool) -> Report {
  require scores.size > 0

  spec covered = max((old tuner).policy.load_window, scores.size)
  claim succeeds and describes(result, tuner.items(), latest(tuner.items(), covered), tuner.policy)

  _ = tuner.retune()
  for at, score in scores {
    invariant tuner.policy == (old tuner).policy and tuner.latest_batch().is_open == (at > 0)
    invariant at == 0 or tuner.latest_batch().size == at

    _ = tuner.submit(score)
  }

  if retunes_twice { _ = tuner.retune() }
  tuner.retune()
}
