# Notes

## Open questions about the spec
None.

## Rules that must always hold
1. A regression never moves backward, except from fixed to recurred, and never leaves the ledger. Once cleared or accepted, it never changes.
2. Every regression belongs to a benchmark that's in the ledger.
3. One slow night never confirms a regression or makes one recur.
4. A speedup is credited against only one regression, of its own benchmark, and never exceeds the loss that remains by more than the tolerance. It fixes the regression only if it's within the tolerance of that loss, and otherwise leaves it open, with exactly the loss that's left.
5. When a fix leaves a benchmark with nothing standing, its baseline is no more than the noise above the time that it had to get back to.
6. A regression is cleared only after its own benchmark has had enough healthy results in a row. Clearing isn't a credit, and may follow one on the same night.
7. A slowdown that becomes a recurrence is counted exactly once in the unrecovered total.
8. No night is counted twice, and no result is skipped without my being told.
9. If I give today's date, no night more than a day after it is added to my ledger.
10. Accepting a regression takes exactly its remaining loss off the unrecovered total, and changes no other regression. No saved ledger that loads makes an acceptance crash.
11. A rename changes no regression's number, stage, loss or history, nor the unrecovered total. A name that has meant a benchmark always means that one, and no other.
12. A crash, a bad file or a second run at the same time never damages my ledger, or loses an acceptance or a rename that succeeded.

## Other rules
**Slowdowns**
- A night on which a benchmark has no result neither counts toward a confirmation nor interrupts one.
- A detected regression's loss is the smallest slowdown of its nights, so a spike doesn't inflate it. When it's confirmed, recurs or is accepted, the baseline rises by that loss. A result that's much slower still is detected as another regression.
- A recurrence reopens the fixed regression whose loss was nearest, or the newest of those, however far off that is. The one that's dismissed for it still shows that `loss`, with none remaining. Accepting a detected regression makes none recur.

**Speedups**
- A speedup goes to a regression that it would fix before one that it would only reduce, then to the one whose remaining loss is nearest, and then to the newest.
- A speedup that's under the threshold counts only if it fixes a regression and also returns the benchmark to within the tolerance of its time before that regression. Otherwise the last part of a loss could never be recovered.
- A speedup that isn't credited moves the baseline only after as many nights in a row as confirm a regression, and then to the slowest of them. Otherwise one lucky night would make every normal night look slow.
- A result is judged healthy or not after the other rules, and under that night's policy. So the night that confirms a regression is never healthy, one that only detects or repeats a slowdown may be, and a regression that's partly recovered and cleared on one night gets a line for each. No night is judged again when the policy, the healthy time or the package's version changes.

**Names and reasons**
- A benchmark has one result a night under all of its names together. A second is refused under the name that it came with.
- A rename drops only ASCII white space around the new name, but refuses one that's all white space of any kind. The benchmark's own name is looked up exactly as it's given, and a reason is kept exactly as it's given.
- White space of any kind, in a name or a reason, means Unicode's spaces and the zero-width characters U+200B to U+200D, U+2060 and U+FEFF.
- If several refusals apply to an acceptance or a rename, it gives the first in README.md's list.

**Files**
- A `.csv` file is refused if its name doesn't start with a date, a time is 0 or less, it has two `benchmark` or two `nanoseconds` columns, or a row has more or fewer cells than the header. Other columns may share a name.
- A result file that's a link is judged by the file that it points to, and counts as deleted once that is.
- A file that an earlier version recorded has no checksum. The next update judges it by its size, and saves its checksum.
- An update, an acceptance or a rename leaves an empty `.ledger.lock` in the folder, even if it's refused. The folder has to exist. `load` doesn't need the lock.

**The saved ledger**
- It's refused as damaged if it has an unknown field, since the next save would drop that. So it is if a regression is out of sequence, names no benchmark in it, or has a remaining loss that doesn't fit its stage or its loss.
- It's refused if a detected regression isn't measured from its benchmark's baseline, its loss and the time before it add up to more than a time can hold, or its benchmark has fast nights counted or another that's detected. Of two that are detected, the later is named.
- It's refused if an earlier name is for a benchmark that isn't in it, or is also a benchmark's present name.
- A healthy time is dropped on loading if its benchmark has nothing standing.
- An earlier version refuses a ledger that has something it doesn't know: a `recurrence_of`, a healthy time, a cleared or accepted regression, or an earlier name.
