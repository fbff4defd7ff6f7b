// Rules about several calls. This file is only here for its proofs, and users can't import it.

import ./tuner { Policy, Report, Score, Ticket, TicketError, Tuner, Verdict }
import ./tuning/plan

// A reviewer's verdict on one score never counts for an item with another. The tuner that's given
// the verdict can be in any state at all, so this covers one that was loaded from an older save.
pub fn submit_then_record(edit issuer: Tuner, edit loaded: Tuner, score: F64, verdict: Verdict) {
  spec before = (old loaded).items()

  claim loaded.items().size == before.size
  claim every at, item in loaded.items() { item.score == score or identical(item, before[at]) }

  if issuer.submit(score) is :audit(_, ticket) | :review(ticket) { loaded.record(ticket, verdict) }
}

// Withdrawing a ticket fails just when recording a verdict on it would, and with the same error.
pub fn withdraw_or_record(
  tuner: Tuner,
  ticket: Ticket,
  verdict: Verdict,
) -> (TicketError?, TicketError?) {
  claim result.0 == result.1

  var withdrawing = copy tuner, recording = copy tuner
  var errors: (TicketError?, TicketError?) = (none, none)
  withdrawing.withdraw(ticket) catch error { errors.0 = error }
  recording.record(ticket, verdict) catch error { errors.1 = error }
  errors
}

// The forecast covers all of a batch that's still in the window, whatever came before it. It goes
// on doing so in a second retune.
pub fn submit_batch(edit tuner: Tuner, scores: [Score], retunes_twice: Bool) -> Report {
  require scores.size > 0

  spec covered = max((old tuner).policy.load_window, scores.size)
  claim succeeds
    and plan.describes(result, tuner.items(), Policy { ..tuner.policy, load_window: covered })

  _ = tuner.retune()
  for at, score in scores {
    invariant tuner.policy == (old tuner).policy and tuner.latest_batch().is_open == (at > 0)
    invariant at == 0 or tuner.latest_batch().size == at

    _ = tuner.submit(score)
  }

  if retunes_twice { _ = tuner.retune() }
  tuner.retune()
}
