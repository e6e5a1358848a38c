# Reviews

## 2027-01-07, at 7b91fe9
**No bug found.** There are some cases below for the owner to decide.

### What I tried
All of it went through callers that aren't committed, on a real disk. One was README.md's example, in a new project that added the package.
- **Result files:** odd numbers, encodings, line endings, quotes and file names, the same content twice, files cut short or replaced, links, a pipe, and one results folder inside another. Each was read rightly or refused by name, apart from case 6.
- **The rules:** the edges of the threshold and the tolerance, the smallest and largest times, and extreme policies. 150 noisy histories with a known answer gave that answer, and gave the same regressions and baselines when split among updates and random renames.
- **The ledger's file:** cut at every byte, doubled, and given a repeated key. Each was refused as damaged. One that is a link is never saved, and the call fails.
- **Runs at once:** four processes made 50 renames, 25 acceptances and 25 updates, while a kill was sent to two tries in five. Nothing was lost.
- **Size:** five noisy years of 2,000 benchmarks, with 817,000 regressions, took 17 s to record and 3 s to rename, in 1.1 GB. Five nights of 300,000 benchmarks took under 2 s.

### For the owner to decide
These follow the written rules, but could hurt a user. The worst come first. Times are one benchmark's nights under the default policy, and "1500 x3" is three nights of 1500.

1. **A fix's first night becomes the baseline, and can hide a slowdown for good.** After 1000, 1060 x3, one lucky 1020, and 1060 x10, the regression is fixed and the total is 0, though the benchmark is as slow as ever. After 1000, 1500 x3, 1050, 1000 x5, 1100 x10, it's still fixed, though the benchmark has just slowed by 10%. NOTES.md gives the rule, but its examples all end with the loss still showing. Should a credit have to repeat, or the baseline follow the nights after it?
2. **The total can count a loss twice.** After 1000, 1200 x3, 1500 x3, 1100 x3, the total is 500 while the benchmark is 100 slower. The speedup was too large for either regression, and not enough to clear them. After another 1500 x3, the total is 900 while it's 500 slower. Should a lasting speedup that's credited to nothing still limit the total?
3. **A rename that comes one update late can't be made** (the open question in NOTES.md). After `parse` takes 1000, 1500 x3, and `parse_json` takes 2000, the rename is refused as `:name_taken`. Regression 1 is stranded, and the slowdown to 2000 is never reported. Renaming `parse_json` to something else doesn't free the name. Nor can a mistake be taken back: once `parse` has been renamed to `hash_keys` and back, `hash` can never become `hash_keys`. Should there be a way to join two benchmarks, or to give up an earlier name?
4. **Accepting a spike can clear a regression that nobody fixed.** After 1000, 1200 x3, 9000, accepting the detected regression 2 makes the healthy time 8800. Then 1200 x3 clears regression 1, with all of its 200 still lost. The known limit in NOTES.md only covers a loss that's within the noise of the new time. Should the healthy time come down again when the baseline does?
5. **A ledger that goes missing is started again without a word.** After 1000, 1500 x5, with the first three files deleted as README.md allows, losing `ledger.json` makes the next update succeed with no regressions and a baseline of 1500. Should starting a ledger have to be asked for?
6. **A file that's cut inside its last number is recorded.** After 100, 1500 x3, a file that ends in `parse,150`, with no line ending, fixes the regression. README.md says to write files under a hidden name, and a recorded file that's later completed is refused as changed, but the result stays. Should a last row need its line ending?
7. **One night under both names stops every update.** If one machine reports `parse` and another `parse_json` for the same night, after the rename, nothing is recorded for any benchmark until a file is mended. The refusal names the file and one of the names, but doesn't say that the two mean the same benchmark.
8. **A mistyped year still blocks a benchmark if `today` is left out,** as README.md warns. After `2072-01-03.csv` is recorded and deleted, the next real night is refused. Should `today` be required?
9. **Some edits of `ledger.json` aren't noticed.** With its last regression removed, it loads with a smaller total. With a detected regression's history line doubled, that's confirmed a night early. With a detected one's `loss` set to 9223372036854775.807, accepting it panics.
10. **In memory, `record` keeps white space around a name, but `rename` drops it.** With benchmarks `"p "` and `"p"`, giving `"p "` the name that it has is refused as `:name_taken`, and so is going back to it after a rename. Result files can't give such a name. Should `record` drop the white space too?
