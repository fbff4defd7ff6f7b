# Notes

## Open questions about the spec
- **What is an error target a share of?** It's taken as a share of the region's own decisions: a target of 1% for acceptance means that at most 1% of the automatically accepted items should have been rejected. It isn't a share of all the bad items.
- **What if capacity comes first, but the verdicts don't back regions that are wide enough?** The rule about enough verdicts wins. Reviewers get a random share of the review region that fits their capacity, and the rest is handed back undecided.
- **What about an item that was sent to a reviewer and never came back?** Once it's overdue, it counts as an error for either region. That's the safe reading, but reviewers who drop 2% of their work make a 1% target unreachable.

## Rules that must always hold
1. No score is both accepted and rejected automatically.
2. Under the same cutoffs, equal scores fall in the same region.
3. An item that nobody has reviewed never counts as a correct decision.
4. An automatic region widens only into scores that enough verdicts back, whatever the priority.
5. A verdict counts once, weighted by how unlikely its item was to be seen when it was submitted.
6. If my error targets need more review than I have, I'm told.
7. The priority that I declared is kept: either no region is over its error target, or the planned review fits my capacity.
