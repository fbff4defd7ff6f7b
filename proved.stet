// Rules about several calls. This file is only here for its proofs, and users can't import it.

import ./tuner { Ticket, TicketError, Tuner, Verdict }

// A reviewer's verdict on one score never counts for an item with another. The tuner that's given
// the verdict can be in any state at all, so this covers one that was loaded from an older save.
pub fn submit_then_record(edit issuer: Tuner, edit loaded: Tuner, score: F64, verdict: Verdict) {
  spec before = (old loaded).items()

  claim loaded.items().size == before.size
  claim every at, item in loaded.items() { item.score == score or identical(item, before[at]) }

  if issuer.submit(score) is :audit(_, ticket) | :review(ticket) { loaded.record(ticket, verdict) }
}

// Withdrawing a ticket fails just when recording a verdict on it would, and with the same error.
pub fn withdraw_or_record(
  tuner: Tuner,
  ticket: Ticket,
  verdict: Verdict,
) -> (TicketError?, TicketError?) {
  claim result.0 == result.1

  var withdrawing = copy tuner, recording = copy tuner
  var errors: (TicketError?, TicketError?) = (none, none)
  withdrawing.withdraw(ticket) catch error { errors.0 = error }
  recording.record(ticket, verdict) catch error { errors.1 = error }
  errors
}
