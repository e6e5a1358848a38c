# Notes

## Open questions about the spec
None.

## Rules that must always hold
1. A regression never moves backward, except from fixed to recurred, and never leaves the ledger.
2. One slow night never confirms a regression or makes one recur.
3. A speedup is credited only if it's within the tolerance of the loss that remains, and only against one regression, of its own benchmark.
4. A partial recovery leaves the regression open, with exactly the loss that's left. Clearing isn't a credit, and may follow on the same night.
5. Every regression belongs to a benchmark that's in the ledger.
6. No night is counted twice, and no result is skipped without my being told.
7. A crash, a bad file or a second run at the same time never damages my ledger.
8. A slowdown that becomes a recurrence is counted exactly once in the unrecovered total.
9. If I give today's date, no night more than a day after it is added to my ledger.
10. A regression is cleared only after its own benchmark has had enough healthy results in a row, and once cleared or accepted it never changes.
11. Accepting a regression takes exactly its remaining loss off the unrecovered total, and changes no other regression.
12. An acceptance or a rename that succeeded is never lost to a crash, or to an update running at the same time.
13. A rename changes no regression's number, stage, loss or history, nor the unrecovered total.
14. A name that has meant a benchmark always means that one, and no other.
15. When a fix leaves a benchmark with nothing standing, its baseline is no more than the noise above the time that it had to get back to.
16. A speedup fixes a regression only if it's within the tolerance of the loss that remains.
17. No saved ledger that loads makes an acceptance crash.

## Other rules
- A slowdown that doesn't repeat ends in a fifth stage, `dismissed`, which never recurs.
- The tolerance limits how far a speedup may exceed the remaining loss, and how far it may fall short and still count as a fix. A smaller speedup is a partial recovery.
- A recurred regression can be fixed again, which is a move forward.
- A night on which a benchmark has no result neither counts toward a confirmation nor interrupts one.
- A detected regression's loss is the smallest slowdown of its nights, so a spike doesn't inflate it. If the confirming night is much slower than that, the rest is detected as another regression.
- A speedup goes to a regression that it would fix before one that it would only reduce, then to the one whose remaining loss is nearest, and then to the newest.
- A recurrence reopens the fixed regression whose loss was nearest to the one that would be confirmed, or the newest of those, however far off that is. The baseline moves as at a confirmation, and if that night is much slower still, the rest is detected as another regression.
- A regression that's dismissed as a recurrence still shows the `loss` that it handed over, with none remaining.
- The nights that an earlier version recorded aren't judged again. So a regression that it reopened after one night stays recurred, and a shortfall that it took into a baseline stays there. An earlier version refuses a ledger that has a `recurrence_of`, so remove those to go back.
- A speedup that's too large is credited to nothing, even if it undoes two regressions in one night. They stay open until they're cleared or accepted.
- One night is enough for a credit, since waiting leaves more regressions wrongly open, and it becomes the baseline unless it's a fix that falls short. So after a loss from 1000 to 1500, one lucky 1400 and three more nights of 1500 split the loss into 400 and 100, and the real fix is then too large for either, and clears them instead. A fix whose first night is a lucky 950 recurs after three nights of 1000.
- A speedup that's under the threshold counts only if it fixes a regression and also returns the benchmark to within the tolerance of its time before that regression. Otherwise the last part of a loss could never be recovered.
- A speedup that isn't credited moves the baseline only after as many nights in a row as confirm a regression, and then to the slowest of them. Otherwise one lucky night would make every normal night look slow.
- A benchmark that's no longer run keeps its open regressions until they're accepted. A name that the ledger doesn't know starts a new benchmark.
- A benchmark has one result a night under all of its names together. A second is refused like any repeated night, under the name that it came with.
- Two benchmarks are never joined, since one would lose its baseline and its nights. So once an update has recorded a name, no other benchmark can be renamed to it. That's a known limit.
- A rename drops only ASCII white space around the new name, as a result file does, but refuses one that's all white space of any kind. The benchmark's own name is looked up exactly as it's given. If several refusals apply, an unknown benchmark comes first, and then a blank name.
- A result is judged healthy or not after the other rules have been applied to it. So the night that confirms a regression is never healthy, one that only detects or repeats a slowdown may be, and a regression that's partly recovered and cleared on one night gets a line for each.
- A healthy result is judged, and the count is compared with `nights_to_confirm`, under that night's policy. Earlier results aren't judged again when the policy or the healthy time changes.
- Accepting a large regression may let a small one clear that nobody fixed, since it's within the noise of the new time. After 1000 and three nights each of 1060 and 9000, accepting the second makes the healthy time 8940, and three more nights of 9000 clear the first. That's a known limit.
- Accepting a detected regression moves the baseline by its loss, which is the smallest slowdown of its nights. It makes no fixed one recur, and if later nights are much slower still, the rest is detected as another regression.
- White space of any kind, in a name or a reason, means Unicode's spaces and the zero-width characters U+200B to U+200D, U+2060 and U+FEFF. Other invisible characters, such as a soft hyphen or a direction mark, count as part of a name.
- A reason is kept exactly as it's given. If several refusals apply, an unknown number comes first, and then a closed regression.
- A `.csv` file whose name doesn't start with a date is refused, and so is a time of 0 or less.
- A file with two `benchmark` columns or two `nanoseconds` columns is refused, and so is a row with more or fewer cells than the header. Other columns may share a name.
- A result file that's a link is judged by the file that it points to, and counts as deleted once that is.
- A file that an earlier version recorded has no checksum. The next update judges it by its size, and saves its checksum.
- A ledger is refused as damaged if a detected regression isn't measured from its benchmark's baseline, or its benchmark has fast nights counted or another that's detected. Of two that are detected, the later is named. It's also refused if a detected regression's loss and the time before it add up to more than a time can hold.
- A healthy time in `ledger.json` is dropped on loading if its benchmark has nothing standing. An earlier version refuses a ledger that has a healthy time, or a cleared or accepted regression.
- A ledger is refused as damaged if an earlier name is for a benchmark that isn't in it, or is also a benchmark's present name. An earlier version refuses a ledger in which a benchmark has been renamed.
- An unknown field in `ledger.json` is refused, since the next save would drop it.
- An update, an acceptance or a rename leaves an empty `.ledger.lock` in the folder, even if it's refused. The folder has to exist.
