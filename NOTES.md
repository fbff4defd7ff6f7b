# Notes

## Open questions about the spec
- **May a region widen into scores where it's mostly wrong, if its target has room?** It's taken that it may not, since those scores aren't backed. So a conflict can be reported, or items deferred, where the targets alone would allow an automatic decision. The alternative lets in most of a rare kind of spam.
- **May a step cross scores that no ticket has had?** It may, since scores have no scale by which a gap is large. From 0.9, 29 acceptances at 0.89 and one at 0.1 move the cutoff to 0.1. Stopping a whole step short of the last verdict would prevent that, and would ask for more review.
- **With capacity first, should the errors have a ceiling?** They have none. If the scorer turns upside down, the regions stay open and most decisions are wrong for a while, with a conflict reported. Past a ceiling, items could be deferred instead.
- **How soon must the cutoffs follow a drift?** Every item in the window counts alike, so a region can be far over its target on new items for most of a window while its bound says that it isn't. Also checking the latest verdicts by themselves would react sooner, with more false alarms.
- **What is an error target a share of?** It's taken as a share of the region's own decisions: a target of 1% for acceptance means that at most 1% of the automatically accepted items should have been rejected. It isn't a share of all the bad items.
- **What if capacity comes first, but the verdicts don't back regions that are wide enough?** The rule about enough verdicts wins. Reviewers get a random share of the review region that fits their capacity, and the rest is handed back undecided.
- **What about an item that was sent to a reviewer and never came back?** Once it's overdue, it counts as an error for either region. That's the safe reading, but reviewers who drop 2% of their work make a 1% target unreachable.

## Rules that must always hold
1. No score is both accepted and rejected automatically.
2. Under the same cutoffs, equal scores fall in the same region.
3. An item that nobody has reviewed never counts as a correct decision.
4. An automatic region widens only into scores that enough verdicts back, whatever the priority. Verdicts on safer scores never make up for tickets further out that disagree or are unanswered.
5. A verdict counts once, weighted by how unlikely its item was to be seen when it was submitted.
6. If my error targets need more review than I have, I'm told.
7. The priority that I declared is kept: either no region is over its error target, or the planned review fits my capacity.
8. A reviewer's verdict on one score never counts for an item with another score, even after I load an older save.
9. With capacity first, no region is over its target while a narrower candidate for it would still fit my capacity with nothing deferred.

## Other rules that a user would notice
- The cutoffs move only in `retune` and `set_policy`, and not as each verdict is recorded.
- Infinite scores are allowed, and 0.0 and -0.0 are the same score.
- An automatic region has no outer end, so it also takes scores that are more extreme than any seen so far.
- In a step of widening, an agreeing verdict that doesn't count yet is treated like an unanswered ticket. Tickets are counted there without their weights.
- If both regions could take the same scores, the cutoffs that get the most decisions right are chosen, among those that fit the capacity.
- With capacity first, both targets are stretched by the same factor, and then each is pulled back as far as the capacity allows, acceptance first. Scores are handed back after that.
- The order of handing back goes by error rates as a report gives them, rounded up to a millionth. A rate of none counts as 0.
- A deferred item has no ticket, and the tuner doesn't keep it for later. The caller may hold it, or submit it again.
- With no items yet, the forecast assumes that everything needs review, so the first reports show a conflict unless the capacity is 1.
- Lowering `audit_share` can close a region at once, since its evidence is counted as if it had been audited at that share.
- A ticket doesn't name its tuner, so another tuner takes it if that has a ticket at the same place for an equal score.
- The audit draws follow from the seed's low 64 bits, by a generator that isn't cryptographic.
