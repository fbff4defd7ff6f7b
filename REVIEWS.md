# Reviews

## 2027-01-07, at 0865826
One bug was found, and it's a harmless one. No call gave a wrong cutoff, lost data, panicked or was slow.

### What was tried
All of it was from a separate program that added the package, as a user would.
- The README's example, the demo, and the ticket's cases 1 and 5, with withdrawals repeated and answered late.
- Saves of a full window from four earlier versions. Each gave its own version's cutoffs, bounds and load. Bare numbers were taken from just the two versions that issued them, even after saving again.
- Every one-bit change to a save, and saving and loading a window of ten million items.
- Sorted, reversed, repeating and tied scores on a million items. No retune took over 0.6 s.
- The smallest and largest settings, huge and tiny scores, and both zeros.
- A stream that's 1.1%, 1.3% or 2% wrong at every score, with a 1% target. Acceptance was open after none of 1,800 retunes.
- The README's figures on drift, on more seeds. They hold: 1,034 wrong acceptances fall to 415, and 22 of 400 steady runs had a false alarm.

### Bug: a rate that's a whole number of millionths can be reported a millionth too high
- **Input:** both targets are 0.5 and come first, the capacity and the audit share are 1, and `patience` is 50. Submit 10,000 items at 0.9, accept 9,921, reject 79, and retune.
- **Right answer:** an acceptance rate of 0.007900. That's 79 / 10,000 exactly, and NOTES.md says that rates are rounded up to a millionth.
- **What it did:** it reported 0.007901. So does a drift check's `disagreed`, with a `recent_window` of 10,000 and those items after 1,000 accepted ones and a retune.

### For the owner to decide
These follow the written rules, but could hurt a user. Unless one says otherwise, both targets are 1% and come first, the capacity and the audit share are 1, and `patience` is 50.
1. **Verdicts that are lost in a crash can close both regions for most of a window.** Run the README's example with `:error_targets` first and a seed of 1. On day 15, save before recording the day's 798 verdicts, record them, and load the save. Those tickets go overdue, and the load is 100% from day 16 to day 24, where it was 8%. The reports show the overdue count and a conflict. But the README doesn't say to record again whatever came after the save, and a tuner can't list the tickets that it's waiting for.
2. **A region can widen across any number of withdrawn tickets.** This is the open question in NOTES.md. With acceptance from 0.9 on 1,000 verdicts, accept 29 at 0.89, withdraw 10,000 at 0.5, and accept one at 0.1. Acceptance moves to 0.1, with a bound of 0.003522, though nine in ten of its items are at a score that has no verdict. It stays at 0.9 if the 10,000 are left unanswered. With no items at 0.5, it also moves to 0.1.
3. **Withdrawn tickets can hide drift.** With 10% targets, a `recent_window` of 1,000 and acceptance open on 5,000 verdicts at 0.9, withdraw 900 more and reject 100. Every recent verdict disagrees, yet there's no drift, and the region stays open with a bound of 0.023204. If all of a region's new tickets are withdrawn, its bound stays as it was until its older verdicts leave the window.
4. **A damaged save can load, with other cutoffs and no warning.** Of the 16,416 one-bit changes to a save of 100 items, 7,592 loaded, and 4,013 of those changed the next report. One moved acceptance from 0.9 to 0.225, where a retune kept it.
5. **With capacity first, retuning may never settle.** Take the README's example with a capacity of 0.4 and a seed of 13, and answer the tickets of its first 2,000 items. After 1,000 retunes with nothing new, the cutoffs still jump, as from 0.375 and 0.693 to 0.212 and 0.565, which takes rejection's bound from 0.107 to 0.356. In 1,800 such early states, 40 were still moving after twelve retunes.
6. **With capacity first, errors have no ceiling.** With a capacity of 0.1 and 5% audits, submit 100,000 good items at 0.9, retune, and submit 40,000 bad ones. Acceptance stays open at a rate of 41%, and defers nothing. It does report the conflict.
7. **Scores inside a region can go bad and stay in it.** With acceptance from 0.6 on 50,000 verdicts at 0.9 and 30 at 0.6, reject 400 at 0.6. That score is still accepted, though it's wrong 93% of the time.
8. **A ticket that's lost in a crash acts on a later item with the same place and score.** Save, submit 100 at 0.9, load the save, and submit 100 more. The lost tickets answer all of the new items, or withdraw them. That's likeliest with a scorer that has few distinct scores.

## 2027-01-07, at 246923c
This second review looked where the first didn't. It found no new bug, but the rounding bug above isn't quite harmless, since it can move a cutoff.

### What was tried
It was from a separate program that added the package, with long streams and reviewers who are slow, away or mistaken.
- 37,000 retunes on random policies, with drift, ties, withdrawals, policy changes and starting over. Scaling every score by 10³⁰⁰ scaled just the cutoffs. Saving before each retune, inside a caller's own record with another tuner and a Map of tickets, changed nothing.
- The same runs with the two sides swapped. Conflicts and drift matched. Where the cutoffs differed with the targets kept, the two pairs were equally right.
- More capacity, or a looser target for acceptance, never brought a conflict or deferred more. With the targets first, repeated retunes always settled.
- Stretching the targets with every item a candidate. It took 0.08 s on the default window, and 0.8 s on a million items.
- Slow drift, and a second jump two days after the first. With a `recent_window`, neither had more wrong acceptances than without.
- `stet release`, on a copy. It passes.

### Bug: a rate that's a millionth too high can hand back the wrong region
- **Input:** the targets are 0.002 for acceptance and 0.001 for rejection, and come first. The capacity is 0.725, the audit share is 0.5, and `load_window` is 20,000. At 0.9, accept 842 and reject 158. At 0.8, accept 9,000. At 0.1, reject 921 and accept 79. At 0.2, reject 9,000. Then put capacity first, by `set_policy`.
- **Right answer:** acceptance from 0.9, and rejection up to 0.2. The stretched regions' rates are exactly 0.0158 and 0.0079, each 7.9 times its target, and README.md says that acceptance hands back first on a tie. It does with 156 and 78 errors, or 160 and 80.
- **What it did:** acceptance from 0.8, at a rate of 0.015801, and rejection up to 0.1. It takes a tie, so few users will meet it.

### For the owner to decide
These follow the written rules, but could hurt a user. Unless one says otherwise, it has the policy and the stream of the README's example, and a seed of 1.

9. **If batches come sorted by score, neither the capacity nor the conflict holds, and no report shows it.** Give the scores a spread of 0.2 in place of 0.1, and submit each day's in ascending order. From day 11 to day 30, with capacity first at 25%, 85% of the items went to reviewers, while the last report gave a load of 0.249975. With a spread of 0.15 and the targets first, 51% went, with no conflict on any of those days and a last load of 0.05. The forecast sees only the last 2,000 items of a batch. A `load_window` of 10,000 mends the first case, but the README doesn't say that it has to cover a whole batch.
10. **With the targets first, two days off can close both regions for good.** From day 15, reviewers take two days off, and then answer 2,500 tickets a day, oldest first. That's the declared capacity, and three times what was needed. The load goes from 8% to 100% on day 16, and is still there on day 100, with 631,537 tickets waiting. A new tuner never opens either, even at 5,000 a day. The README warns of reviewers who can't keep up, but these could. Withdrawing the backlog on day 19 reopened both regions at once.
11. **A region can widen into a score that its own weights show to be 90% wrong.** With the targets first, accept 20,000 at 0.9 and 60 at 0.5, and retune. Submit 500 bad items at 0.5, reject the 27 that are audited, and retune: acceptance narrows to 0.9. Submit 70,000 good ones at 0.9, accept their audits, and retune: it's back at 0.5, with no new verdict there, since 60 tickets outnumber 27. NOTES.md says that a step counts tickets without their weights, but also that a region doesn't widen into scores where it's mostly wrong. Here the two disagree.
12. **With capacity first, a spam score that isn't negated lets in all the spam.** Negate the example's scores. From day 2, every bad item is accepted, as are about two thirds of the good ones. One step crosses all the rejections, since as many acceptances lie beyond them. The reports do show a conflict and a rate of 50%. With the targets first, 400 rejections at 0.8 are crossed with no conflict, given 90,000 good items at 0.9 and 400 at 0.7.
13. **A `window` under twice `patience` can keep both regions closed.** Take 5% targets that come first, a `window` of 15,000 and the default `patience`, and lose one ticket in 1,000. Everything was reviewed for all 60 days, and the last report had just 5 overdue. With no ticket lost, or a `window` of 20,000, the load is 5%. Held verdicts count against a widening, and no report says how many there are.
14. **Reviewers who take half of `recent_window` can hide drift.** In test/sudden_drift.stet's stream, return each verdict 5,000 items late. Drift was noticed in 13 of 20 runs, with 806 wrong acceptances on average. With prompt verdicts it's all 20, and 436. The README only asks for a `recent_window` that's longer than reviewers take.
15. **Seven mistaken verdicts can drop nine days of evidence.** With the targets first and a `recent_window` of 10,000, change 7 of day 14's 293 agreeing audits of acceptances to rejections, and retune. 90,000 items are dropped, acceptance closes, and the load goes from 7% to 67%. Correcting the seven changes nothing, as the README warns.
16. **Deferred items that are submitted again add to the reviewers' work.** The capacity is a share of the submissions, and not of new items. Submitting day 1's 7,410 again on day 2 sent 4,255 tickets, where a quarter of a day's items is 2,500.
