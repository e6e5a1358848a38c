# regressions
A Stet package that keeps a ledger of the slowdowns in your nightly benchmarks: which are real, which are fixed and which have come back. It reads a folder of results, writes `ledger.json` beside them, and tells you what's open and how much loss is unrecovered.

## Using it
Add it with `stet add PATH team/regressions`, and write `may use files` below its entry in your package.stet. It can only reach the folder that you hand it, which your program's own limits have to allow, as with `may edit results`.

Put each night's results in that folder, in one or more files whose names start with the date, such as `results/2027-01-07.csv` or `results/2027-01-07-gpu.csv`:

    benchmark,nanoseconds
    parse_json,1185
    hash_keys,12.4

Then, after each night:

```stet
import grants
import team/regressions
import time

fn main() {
  ledger = regressions.update(grants.writable("results"), today: time.date(Clock.now()))
  for entry in ledger.open_regressions() {
    Console.print("{entry.benchmark} is {entry.stage}, and {entry.remaining} ns slower")
  }

  Console.print("Unrecovered: {ledger.unrecovered()} ns")
}
```

The package doesn't read the clock, so pass `today`. A new file that's dated more than a day after it is then refused, and the one day allows for time zones. Without it, any date is accepted. A mistyped `2072-01-03.csv` would be recorded, and its benchmarks would refuse every real night, even once it's deleted, until you edit or rebuild `ledger.json`. Files that are already recorded aren't judged by their dates.

If you choose to live with a regression, or its benchmark is retired, accept it by its number:

```stet
ledger = regressions.accept(grants.writable("results"), 7, "the new parser is safer")
```

If you rename a benchmark, tell the ledger **before an update records the new name,** or that starts another benchmark:

```stet
ledger = regressions.rename(grants.writable("results"), "parse", "parse_json")
```

To try it on nine sample nights, build the demo with `stet build demo/main.stet -o tmp/demo`, and run `tmp/demo demo/results`.

| Call | What it does |
|-|-|
| `update(folder, policy, today)` | Records the files that it hasn't seen, saves the ledger and returns it. The policy and the date are optional. |
| `accept(folder, number, reason)` | Closes an open regression, saves the ledger and returns it. It records no files. |
| `rename(folder, benchmark, new_name)` | Renames a benchmark, saves the ledger and returns it. It records no files. |
| `load(grants.readable("results"))` | Returns the saved ledger, and changes nothing. |
| `ledger.open_regressions()` | Lists those that are detected, confirmed or recurred. Each has a `number`, `benchmark`, `stage`, `loss`, `remaining` loss, `history`, and the time `before` it. |
| `ledger.entries()` | Lists the closed ones too. |
| `ledger.unrecovered()` | Adds up the remaining loss of the open ones. Neither this nor `open_regressions` gets slower as regressions close. |
| `ledger.baseline(benchmark)` | Returns the time that its next result will be compared with. |
| `ledger.healthy_time(benchmark)` | Returns the time that it has to get back to, or none if it has nothing standing. |
| `Ledger.new()`, `ledger.record(night, benchmark, time, policy)`, `ledger.accept(number, reason)`, `ledger.rename(benchmark, new_name)` | Keep a ledger in memory, with no files. |

## The life of a regression
    detected ──► confirmed ──► fixed ◄──► recurred
        └──► dismissed

    confirmed or recurred ──► cleared
    detected, confirmed or recurred ──► accepted

A regression that's confirmed or recurred is *standing*. Cleared and accepted are final. They keep the regression's `loss`, with none remaining, and neither is a credit.

A benchmark's first result is its baseline. The baseline then follows each confirmed slowdown, recurrence and credited speedup, and any other speedup that lasts. It doesn't follow a fix that falls short, which is described below. With the default policy, and a benchmark that starts at 1000:

| Its next nights | What happens |
|-|-|
| 1040 | Nothing, since that's noise. |
| 1500 | A regression is **detected**, with a loss of 500. |
| 1500, 1000 | It's **dismissed**, since it didn't repeat. |
| 1500, 1500, 1500 | It's **confirmed**. |
| … then 1300 | That's a partial recovery. It stays open, with 300 remaining. |
| … or anything from 950 to 1050 | It's **fixed**. From 1021 up, that isn't healthy, so the baseline goes back to 1000. |
| … or 700 | That's too far from the loss to be its fix. Nothing is credited, and it stays open. |
| … or 700, 700, 700 | It's **cleared**, since the benchmark is healthy again. |
| 1500, 1500, 1500, 1000, 1200 | The first regression is fixed, and a second is detected. |
| … then 1200, 1200 | The first has **recurred**, with a loss of 200, and the second is dismissed. |

So a recurrence has to repeat, as a first slowdown does. Each line of a `history` has a `night`, a `change` and the loss then `remaining`. If a regression was dismissed as a recurrence, and not as noise, its last line also has `recurrence_of`, the number of the one that recurred. On every other line that's none.

**Clearing.** While a benchmark has standing regressions, it has a *healthy time*. When one is confirmed or recurs, the time before it becomes the healthy time, unless that's lower already. A result is healthy if it's at most that plus the `noise` percentage of it, and `nights_to_confirm` of those in a row clear all that are standing. Any other result restarts the count, and a night with no result is passed over. Clearing doesn't move the baseline. Once nothing is standing, the healthy time and the count are forgotten.

**A fix that falls short.** If a fix leaves its benchmark with nothing standing, and that result isn't healthy, the baseline becomes the healthy time instead of the result. That night opens nothing, and later nights are judged as usual. So after 1000 and three nights of 10000, one night of 1900 fixes the regression, and three more make it recur with a loss of 900. **A shortfall within the threshold of the new baseline still passes as noise.** After a loss from 1000 to 1500, a benchmark that stays at 1050 has nothing open.

**Accepting.** The regression's last line has your `reason`, which is none on every other line, and is dated with its benchmark's latest night. If it was only detected, the baseline moves as at a confirmation. If any are still standing, the healthy time becomes the baseline less their remaining loss, if that's higher, and the count carries on.

**Renaming.** All of the benchmark's regressions are listed under the new name, less any white space around it. Its baseline, healthy time, latest night and counts of nights carry on. Its earlier names go on meaning it, in results, in `baseline` and `healthy_time` and in another rename, so your machines needn't all switch on one day. It may go back to one of them, and giving it the name that it has changes nothing. It can't take a name that another benchmark has or had, so two benchmarks are never joined.

To change a setting, pass a policy such as `regressions.Policy { threshold: 2.5 }`. It applies to the nights that are recorded from then on.

| Setting | Default | Meaning |
|-|-|-|
| `threshold` | 5 | A change counts if it's more than this percentage of the baseline. |
| `nights_to_confirm` | 3 | How many slow nights in a row confirm a regression, and how many healthy ones clear it. At least 2. |
| `tolerance` | 10 | A speedup fixes a regression if it misses the remaining loss by at most this percentage of that. |
| `noise` | 2 | The tolerance is never less than this percentage of the time before the regression, and a healthy result may be this much over the healthy time. At most `threshold`, so a `threshold` under 2 needs a lower `noise` too. |

NOTES.md has the finer rules.

## Files and failures
- Other columns are ignored, and so are hidden files and those that don't end in `.csv`. A result file may be a link to another file below the folder. Times are rounded up to the picosecond.
- ASCII white space around a name is dropped. If a name still starts or ends with white space of any kind, such as a no-break space, a zero-width space or a byte-order mark, its file is refused, with the line, as `:padded_name`. A name that the ledger already knows, present or earlier, goes on working. `rename` and `ledger.record` don't refuse such a name.
- Each file is recorded once, and you can delete it afterward. So write it under a hidden name, and rename it when it's complete. Every update reads the recorded files that are still there, and refuses one whose size or checksum has changed. Put it back as it was, or delete it.
- A benchmark has one result a night, in date order. A late file is fine unless one of its benchmarks already has that night or a later one. To correct the past, mend the files and delete `ledger.json`, which starts a new ledger from the files that are there. **Rebuilding a ledger loses what was accepted or renamed,** since no result file has that.
- `update` fails with `BadResults`, which names the file and what's wrong, with `DamagedLedger`, or with an `io.Error`, which is `:busy` if another update, an acceptance or a rename is running. A refusal saves nothing. `unrecovered` fails if the total is over about 106 days.
- `accept` fails with `NotAccepted`, whose `problem` is `:unknown_number`, `:closed` or `:blank_reason`, with `DamagedLedger`, or with an `io.Error`, which is `:missing` if there's no ledger yet, or `:busy`. A refusal saves nothing. After a disk error or a crash it may have been saved, and then another try gives `:closed`.
- `rename` fails with `NotRenamed`, whose `problem` is `:unknown_benchmark`, `:blank_name` or `:name_taken`, and otherwise as `accept` does. A refusal saves nothing. After a disk error or a crash, it's safe to try again.
- A ledger from an earlier version has no healthy times, so **an older ledger's healthy time is an estimate:** the lowest time before any of the benchmark's standing or fixed regressions. No healthy results are counted yet.
- A new `ledger.json` is private to its owner, unless you pass `new_files: :default` to `grants.writable`.

## What's proved
These say that the ledger follows its rules. They don't say that the unrecovered total is how much slower your benchmarks really are. It can be more, after a speedup that's too large to credit, or less, after a fix whose shortfall passes as noise. REVIEWS.md has examples.

**Recording a result or accepting a regression,** for every ledger, result and policy:
- It never removes or renumbers a regression, gives it to another benchmark, or moves it except along an arrow above. Once cleared or accepted, a regression never changes. Other benchmarks and their regressions are left alone.
- A result is refused exactly when its benchmark already has that night or a later one. An acceptance is refused exactly when its number is unknown, its regression is closed or its reason is blank, and says which. Either way the ledger doesn't change.
- When a fix leaves a benchmark with nothing standing, its baseline is at most the `noise` percentage above the healthy time that it had.
- Recording has just two steps. The result is compared with its baseline, and then judged healthy or not. The next two lists cover one step each.

**Comparing a result with its baseline:**
- It detects at most one new regression, whose loss is exactly the slowdown, and is more than the threshold.
- A regression starts as detected, and only a later slow result of its own benchmark confirms it, once it has had `nights_to_confirm` slow nights. Its loss is the smallest of their slowdowns, and a night that isn't slow dismisses it. Its nights are counted by the lines in its history.
- If the benchmark has fixed regressions, then on the night that would confirm it, exactly one of them recurs instead: the one whose loss was nearest, or the newest of those. That takes over the loss and the time before it. The detected one is dismissed, and its last line gives the other's number. Nothing else changes a fixed regression, so one slow night never confirms a regression or makes one recur.
- This step changes a standing regression only by crediting a speedup to it. A speedup goes to at most one, of its own benchmark, and never to one whose remaining loss it exceeds by more than the tolerance.
- A speedup fixes a regression only if it's within the tolerance of the remaining loss, and a credited one that is always does. If it's smaller, the regression stays open, with exactly the speedup taken off.
- A speedup is always credited if a regression can take it. Which one is chosen, and when a speedup under the threshold counts, are as NOTES.md says.
- Each change to a regression adds one line to its history, with the night, what happened and the loss that then remained. Earlier lines never change.
- A result that's slower than the baseline by more than the threshold always leaves its benchmark with an open regression, even after the second step. If the baseline moves, and the result is that much slower than the new one too, a regression is detected for the rest, except on the night of a fix that leaves nothing standing.
- Every result of a benchmark repeats, confirms or dismisses its detected regression.
- A slowdown that becomes a recurrence is added to the unrecovered total once, and not for both the detected regression and the one that recurs.
- The baseline moves in just three ways. It rises by a loss that's confirmed or has recurred. It falls to a result that's credited, or to the healthy time if that result leaves nothing standing and isn't healthy. Or, after `nights_to_confirm` fast nights in a row with no credit, it falls to the slowest of them.
- A result that's no slower than the baseline never opens a regression or adds to a loss.
- A confirmation or a recurrence makes the time before it the healthy time, unless that's lower already, and that night clears nothing. A credit leaves the healthy time as it is, while anything is standing.

**Judging a result:**
- A healthy one adds one to its own benchmark's count, and any other restarts it. Exactly when the count reaches `nights_to_confirm`, all of that benchmark's standing regressions are cleared. Each keeps its loss, and gains a line for that night.
- Nothing else clears a regression, and judging changes no other regression and no baseline.

**Accepting a regression:**
- It never panics, in memory or in a folder, whatever is in `ledger.json`.
- It takes exactly that regression's remaining loss off the unrecovered total, and changes no other. It keeps its loss, and gains a line with the reason and its benchmark's latest night.
- The baseline moves by the loss if it was only detected, and otherwise stays. If any are still standing, the healthy time rises as described above, and the count stays.

**Renaming a benchmark:**
- Only names change. Every regression keeps its number, stage, loss and history, every benchmark its baseline, healthy time, latest night and counts, and the unrecovered total is the same.
- That benchmark's regressions are listed under the new name, and the others as they were. The new name means that benchmark, and every other name means what it did. No result or acceptance changes which benchmark a name means.
- It's refused exactly when the benchmark is unknown, the new name is blank, or another benchmark has or had that name, and says which.
- Nothing changes if it's refused, or if the benchmark has the new name already.

**Every ledger,** including one that's been loaded from its file:
- Every regression belongs to a benchmark in the ledger. So does every earlier name, and none is also a present name.
- A benchmark has at most one detected regression, which is measured from its baseline, and whose loss and the time before it add up to no more than a time can hold. While it has one, no fast nights are counted toward a lower baseline.
- A benchmark has a healthy time exactly while it has a standing regression. If an older ledger saved none, it's the lowest time before its standing or fixed ones, with no healthy results counted.
- A regression is open exactly when some loss remains, and that's never more than the whole loss.
- `entries` lists every regression as it is, `open_regressions` lists exactly the open ones, and `baseline` and `healthy_time` give the benchmark's own, under any of its names. `unrecovered` is the exact total, and fails only if that doesn't fit.
- If a saved ledger loads, it has the regressions, benchmarks, earlier names and recorded files that it was saved with. That it always loads is only tested.

**An update,** whatever the disk answers:
- Before it saves, it goes through every result file that the folder listed. It reads the whole of each new one, and records one result for each row, under that file's date and your policy.
- A file that was recorded before isn't recorded again. If it's still there, it's read and compared with the size and checksum that the ledger has for it. All that can change is that the ledger gains a checksum that it lacked. One file never changes another's size or checksum.
- If you give today's date, it records no night that's more than a day after it.
- It starts no benchmark under a name that begins or ends with white space of any kind. That other names aren't refused for it is only tested.
- It saves nothing if a result file was refused or couldn't be read, or if there's a ledger that couldn't be read or was found to be damaged. It only succeeds if the save did.
- It takes the lock before it reads the ledger, and holds it until it has saved. It writes only `ledger.json` and the lock file.

**An acceptance or a rename in a folder,** whatever the disk answers:
- It holds the same lock as an update, from before it reads the ledger until it has saved. It records no result, and writes only `ledger.json` and the lock file.
- It saves only after it has read the ledger and made your change in it, and only succeeds if the save did.
- In what it saves, your regression is accepted, or a benchmark has the new name, and the list of recorded files is unchanged. That the rest of the ledger is saved as it should be is only tested.

## What's only tested
- **Result files:** which names count, their dates and their order, exactly which are refused as in the future, turning a row's text into a name and a time, and that the comparison tells a changed file from one that's the same. These have examples, and generated rows, dates and edits.
- **The whole of an update, an acceptance or a rename:** that each goes through when nothing is wrong, and that the ledger which each reads is the one that it changes, saves and returns. A plain model checks the names, stages, baselines, healthy times, histories and totals, in memory and through files, under generated policies that change between nights. It checks the default settings too.
- **The disk:** that a save is all or nothing, and that the lock keeps other runs out, so that an acceptance or a rename which succeeded is never lost. Simulations try crashes, power cuts, an error in each call, and up to three updates, acceptances and renames at once. A script runs a year of 2,000 benchmarks on a real disk.
- **Speed:** a script replays two noisy years of 2,000 benchmarks in memory, and checks that asking for the total and the open regressions after each night takes less time than recording does.
- **Refusals:** that a damaged `ledger.json` is noticed, and what the messages say. Its numbering, benchmark names, earlier names, remaining losses and detected regressions are checked as it's loaded, but its histories, healthy times and counts are taken as written.

The ranges of a `Policy` and a `Time` are checked at run time, where your own code doesn't prove them. A few checks for overflow also remain, and would panic.
