# Reviews
Each review describes the version that it names. The owner has since decided every case:
- **Mended:** the bug of speed, cases 11 and 13, the second example in case 1, and the panic in case 9. In case 13, other invisible characters are still part of a name, as NOTES.md says.
- **Known limits:** all the rest, including the first example in case 1 and the other edits in case 9.

## 2027-01-07, at 7b91fe9
**No bug found.** There are some cases below for the owner to decide.

### What I tried
All of it went through callers that aren't committed, on a real disk. One was README.md's example, in a new project that added the package.
- **Result files:** odd numbers, encodings, line endings, quotes and file names, the same content twice, files cut short or replaced, links, a pipe, and one results folder inside another. Each was read rightly or refused by name, apart from case 6.
- **The rules:** the edges of the threshold and the tolerance, the smallest and largest times, and extreme policies. 150 noisy histories with a known answer gave that answer, and gave the same regressions and baselines when split among updates and random renames.
- **The ledger's file:** cut at every byte, doubled, and given a repeated key. Each was refused as damaged. One that is a link is never saved, and the call fails.
- **Runs at once:** four processes made 50 renames, 25 acceptances and 25 updates, while a kill was sent to two tries in five. Nothing was lost.
- **Size:** five noisy years of 2,000 benchmarks, with 817,000 regressions, took 17 s to record and 3 s to rename, in 1.1 GB. Five nights of 300,000 benchmarks took under 2 s.

### For the owner to decide
These follow the written rules, but could hurt a user. The worst come first. Times are one benchmark's nights under the default policy, and "1500 x3" is three nights of 1500.

1. **A fix's first night becomes the baseline, and can hide a slowdown for good.** After 1000, 1060 x3, one lucky 1020, and 1060 x10, the regression is fixed and the total is 0, though the benchmark is as slow as ever. After 1000, 1500 x3, 1050, 1000 x5, 1100 x10, it's still fixed, though the benchmark has just slowed by 10%. NOTES.md gives the rule, but its examples all end with the loss still showing. Should a credit have to repeat, or the baseline follow the nights after it?
2. **The total can count a loss twice.** After 1000, 1200 x3, 1500 x3, 1100 x3, the total is 500 while the benchmark is 100 slower. The speedup was too large for either regression, and not enough to clear them. After another 1500 x3, the total is 900 while it's 500 slower. Should a lasting speedup that's credited to nothing still limit the total?
3. **A rename that comes one update late can't be made** (the open question in NOTES.md). After `parse` takes 1000, 1500 x3, and `parse_json` takes 2000, the rename is refused as `:name_taken`. Regression 1 is stranded, and the slowdown to 2000 is never reported. Renaming `parse_json` to something else doesn't free the name. Nor can a mistake be taken back: once `parse` has been renamed to `hash_keys` and back, `hash` can never become `hash_keys`. Should there be a way to join two benchmarks, or to give up an earlier name?
4. **Accepting a spike can clear a regression that nobody fixed.** After 1000, 1200 x3, 9000, accepting the detected regression 2 makes the healthy time 8800. Then 1200 x3 clears regression 1, with all of its 200 still lost. The known limit in NOTES.md only covers a loss that's within the noise of the new time. Should the healthy time come down again when the baseline does?
5. **A ledger that goes missing is started again without a word.** After 1000, 1500 x5, with the first three files deleted as README.md allows, losing `ledger.json` makes the next update succeed with no regressions and a baseline of 1500. Should starting a ledger have to be asked for?
6. **A file that's cut inside its last number is recorded.** After 100, 1500 x3, a file that ends in `parse,150`, with no line ending, fixes the regression. README.md says to write files under a hidden name, and a recorded file that's later completed is refused as changed, but the result stays. Should a last row need its line ending?
7. **One night under both names stops every update.** If one machine reports `parse` and another `parse_json` for the same night, after the rename, nothing is recorded for any benchmark until a file is mended. The refusal names the file and one of the names, but doesn't say that the two mean the same benchmark.
8. **A mistyped year still blocks a benchmark if `today` is left out,** as README.md warns. After `2072-01-03.csv` is recorded and deleted, the next real night is refused. Should `today` be required?
9. **Some edits of `ledger.json` aren't noticed.** With its last regression removed, it loads with a smaller total. With a detected regression's history line doubled, that's confirmed a night early. With a detected one's `loss` set to 9223372036854775.807, accepting it panics.
10. **In memory, `record` keeps white space around a name, but `rename` drops it.** With benchmarks `"p "` and `"p"`, giving `"p "` the name that it has is refused as `:name_taken`, and so is going back to it after a rename. Result files can't give such a name. Should `record` drop the white space too?

## 2027-01-07, at 2ba02c6
**One bug, of speed only.** I saw no answer that breaks the written rules, no lost data and no panic.

### The bug
**Asking for the total after each night makes a replay take minutes.** It doesn't affect a job that asks once a night, where a call takes about 0.2 s at this size.
- **Input:** in memory, under the default policy, record 1,825 nights of 2,000 benchmarks with 5% noise, and call `unrecovered()` after each night, as a chart of the total would. Each time is 826 plus four draws of `rng.below(88)`, from one `random.new(1)`, night by night. That ends with 776,999 regressions, of which 1,497 are open.
- **Right answer:** little more than the 11 s that recording alone takes, since each total covers only the open regressions.
- **What it did:** it took 182 s, and 370 s with a call of `open_regressions()` each night too. With 2% noise, where 85 of 118,091 end up open, the totals took it from 1.5 s to 28 s. Calling `open_regressions()` after each result took just 90 of those nights from 0.03 s to 40 s.

### What I tried
I looked where the review above didn't, through callers that aren't committed, on a real disk.
- **Older ledgers:** I built four earlier versions from the history, and handed 600 random ledgers of 20 benchmarks from version to version, with changing policies and acceptances. Each loaded with the same stages, losses and total, and took more nights. The version before renames refuses a renamed ledger, and leaves it alone.
- **Names:** 18 odd new names, with quotes, line breaks, control characters or 100,000 letters, each went through a rename, a result file and the saved ledger. I also tried odd files and folders beside the results, a file name that isn't UTF-8, lone CRs, unclosed quotes, and the years 0000 and 9999.
- **The disk:** an update, an acceptance and a rename whose write was cut off each failed, and left the ledger as it was. A save keeps the ledger's permissions, and works in a folder that's reached through a link.
- **Tasks in one process:** 90 at once renamed, accepted, updated and loaded, trying again on `:busy`. Nothing was lost.
- **Size:** a ledger of 2.3 GB, from three years of 20,000 benchmarks, saves, and loads in 9 s. In memory, 100 years of one benchmark and 200,000 renames each took under a second.

### For the owner to decide
These follow the written rules too, and are numbered on from the ten above.

11. **Noise can fix what's left of a large regression.** After 1000, 10000 x3, 1901, it's open with 901 remaining. One night of 1900 then fixes it, and the total stays 0 while the benchmark is 90% slower. The tolerance is 10% of the whole loss, so a speedup of 1 is within it. Should the tolerance shrink with the remaining loss?
12. **A slowdown that shows on two nights in three is never confirmed.** After 1000, and 1500, 1500, 1000 thirty times over, there are 30 dismissed regressions and the total is 0. That could happen if one of three machines that take turns still runs an old build. Should repeated dismissals be reported?
13. **An invisible character in a result file starts another benchmark.** After `p` takes 1000, three nights of 1500 for `p` with a no-break space after it, or a byte-order mark before it, report nothing. The two then can't be joined, as in case 3. A name that's only a no-break space is recorded too, though `rename` refuses it as blank. Should names be trimmed of all white space?
14. **Results in a dated subfolder are passed over without a word.** With only `2027-01-01/r.csv` in the folder, an update succeeds with a total of 0. A night that's compressed to `2027-01-03.csv.gz` before it's recorded is skipped too. README.md says that such names are ignored, but a caller can't ask which nights were recorded. Should any other name that starts with a date be refused?
