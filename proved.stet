// Rules about several calls. This file is only here for its proofs, and users can't import it.

import ./tuner { Tuner, Verdict }

// A reviewer's verdict on one score never counts for an item with another. The tuner that's given
// the verdict can be in any state at all, so this covers one that was loaded from an older save.
pub fn submit_then_record(edit issuer: Tuner, edit loaded: Tuner, score: F64, verdict: Verdict) {
  spec before = (old loaded).items()

  claim loaded.items().size == before.size
  claim every at, item in loaded.items() { item.score == score or identical(item, before[at]) }

  if issuer.submit(score) is :audit(_, ticket) | :review(ticket) { loaded.record(ticket, verdict) }
}
