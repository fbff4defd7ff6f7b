# Notes

## Open questions about the spec
None.

## Rules that must always hold
1. No score is both accepted and rejected automatically.
2. Under the same cutoffs, equal scores fall in the same region.
3. An item that nobody has reviewed never counts as a correct decision.
4. Whatever the priority, an automatic region widens only into scores that enough verdicts back. The added scores have at least `min_verdicts` agreeing verdicts. From any of them out to the new cutoff, agreeing verdicts are at least half of the tickets, both by number and by weight, so verdicts on safer scores never make up for tickets further out that disagree, are unanswered or are withdrawn. And in no range of them do the errors outnumber the agreeing verdicts by 30 or more.
5. A verdict counts once, weighted by how unlikely its item was to be seen when it was submitted. It never counts for an item with another score, even after I load an older save.
6. If my error targets need more review than I have, I'm told, and the priority that I declared is kept: either no region is over its error target, or the planned review fits my capacity. With capacity first, no region is over its target while a narrower candidate for it would still fit my capacity with nothing deferred.
7. The forecast covers all of my latest batch that's still in the window.
8. An unanswered ticket is never a sign of drift.
9. A retune drops items as stale just when it reports drift, and never drops a recent one. A dropped item never counts toward an error rate, a bound or a widening, so rules 4 and 6 are judged on the items that are left.
10. A withdrawn ticket is never overdue, and never counts as an error. Withdrawing it never removes or changes a verdict, and never changes another item.

## Other rules that a user would notice
- Every item in the window counts alike, however old it is.
- The cutoffs move only in `retune`, `set_policy` and `start_over`, and not as each verdict is recorded or ticket withdrawn.
- Infinite scores are allowed, and 0.0 and -0.0 are the same score.
- An automatic region has no outer end, so it also takes scores that are more extreme than any seen so far.
- In a step of widening, a held verdict is treated like an unanswered ticket.
- If both regions could take the same scores, the cutoffs that get the most decisions right are chosen, among those that fit the capacity.
- With capacity first, both targets are stretched by the same factor, and then each is pulled back as far as the capacity allows, acceptance first. Scores are handed back after that.
- The order of handing back goes by error rates as a report gives them, rounded up to a millionth. A rate of none counts as 0.
- A deferred item has no ticket, and the tuner doesn't keep it for later. The caller may hold it, or submit it again.
- With no items, as at first or after starting over, the forecast assumes that everything needs review, so the first reports show a conflict unless the capacity is 1.
- Lowering `audit_share` can close a region at once, since its evidence is counted as if it had been audited at that share.
- A ticket doesn't name its tuner, so another tuner takes it if that has a ticket at the same place for an equal score.
- If an earlier version issued a bare number twice, after a crash, rule 5 isn't kept for that number until its item leaves the window.
- A region's recent tickets are all those whose scores it holds at the check, even if they were issued for review before it held them.
- The recent items count toward making an older ticket overdue, in the bound on the older items alone. So an older ticket counts there just as it does in a report.
- A withdrawn ticket among the older items is left out of their bound. So withdrawing overdue ones can lower it enough for the recent verdicts to show drift.
- A deferred item is part of its batch. A refused score isn't, and a refused policy doesn't end a batch.
- A policy change checks for drift under the new policy. If its window is smaller, the items that no longer fit leave first, and aren't counted as stale.
- The audit draws follow from the seed's low 64 bits, by a generator that isn't cryptographic.
