# Reviews

## 2027-01-07, at 0865826
One bug was found, and it's a harmless one. No call gave a wrong cutoff, lost data, panicked or was slow.

### What was tried
All of it was from a separate program that added the package, as a user would.
- The README's example, the demo, and the ticket's cases 1 and 5, with withdrawals repeated and answered late.
- Saves of a full window from four earlier versions. Each gave its own version's cutoffs, bounds and load. Bare numbers were taken from just the two versions that issued them, even after saving again.
- Every one-bit change to a save, and saving and loading a window of ten million items.
- Sorted, reversed, repeating and tied scores on a million items. No retune took over 0.6 s.
- The smallest and largest settings, huge and tiny scores, and both zeros.
- A stream that's 1.1%, 1.3% or 2% wrong at every score, with a 1% target. Acceptance was open after none of 1,800 retunes.
- The README's figures on drift, on more seeds. They hold: 1,034 wrong acceptances fall to 415, and 22 of 400 steady runs had a false alarm.

### Bug: a rate that's a whole number of millionths can be reported a millionth too high
- **Input:** both targets are 0.5 and come first, the capacity and the audit share are 1, and `patience` is 50. Submit 10,000 items at 0.9, accept 9,921, reject 79, and retune.
- **Right answer:** an acceptance rate of 0.007900. That's 79 / 10,000 exactly, and NOTES.md says that rates are rounded up to a millionth.
- **What it did:** it reported 0.007901. So does a drift check's `disagreed`, with a `recent_window` of 10,000 and those items after 1,000 accepted ones and a retune.

### For the owner to decide
These follow the written rules, but could hurt a user. Unless one says otherwise, both targets are 1% and come first, the capacity and the audit share are 1, and `patience` is 50.
1. **Verdicts that are lost in a crash can close both regions for most of a window.** Run the README's example with `:error_targets` first and a seed of 1. On day 15, save before recording the day's 798 verdicts, record them, and load the save. Those tickets go overdue, and the load is 100% from day 16 to day 24, where it was 8%. The reports show the overdue count and a conflict. But the README doesn't say to record again whatever came after the save, and a tuner can't list the tickets that it's waiting for.
2. **A region can widen across any number of withdrawn tickets.** This is the open question in NOTES.md. With acceptance from 0.9 on 1,000 verdicts, accept 29 at 0.89, withdraw 10,000 at 0.5, and accept one at 0.1. Acceptance moves to 0.1, with a bound of 0.003522, though nine in ten of its items are at a score that has no verdict. It stays at 0.9 if the 10,000 are left unanswered. With no items at 0.5, it also moves to 0.1.
3. **Withdrawn tickets can hide drift.** With 10% targets, a `recent_window` of 1,000 and acceptance open on 5,000 verdicts at 0.9, withdraw 900 more and reject 100. Every recent verdict disagrees, yet there's no drift, and the region stays open with a bound of 0.023204. If all of a region's new tickets are withdrawn, its bound stays as it was until its older verdicts leave the window.
4. **A damaged save can load, with other cutoffs and no warning.** Of the 16,416 one-bit changes to a save of 100 items, 7,592 loaded, and 4,013 of those changed the next report. One moved acceptance from 0.9 to 0.225, where a retune kept it.
5. **With capacity first, retuning may never settle.** Take the README's example with a capacity of 0.4 and a seed of 13, and answer the tickets of its first 2,000 items. After 1,000 retunes with nothing new, the cutoffs still jump, as from 0.375 and 0.693 to 0.212 and 0.565, which takes rejection's bound from 0.107 to 0.356. In 1,800 such early states, 40 were still moving after twelve retunes.
6. **With capacity first, errors have no ceiling.** With a capacity of 0.1 and 5% audits, submit 100,000 good items at 0.9, retune, and submit 40,000 bad ones. Acceptance stays open at a rate of 41%, and defers nothing. It does report the conflict.
7. **Scores inside a region can go bad and stay in it.** With acceptance from 0.6 on 50,000 verdicts at 0.9 and 30 at 0.6, reject 400 at 0.6. That score is still accepted, though it's wrong 93% of the time.
8. **A ticket that's lost in a crash acts on a later item with the same place and score.** Save, submit 100 at 0.9, load the save, and submit 100 more. The lost tickets answer all of the new items, or withdraw them. That's likeliest with a scorer that has few distinct scores.
