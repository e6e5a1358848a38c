# regressions
This is a Stet package for a team that runs benchmarks every night. It reads a folder of results and keeps a ledger of the slowdowns, so that you know which are real, which are fixed and which have come back. It saves the ledger as `ledger.json` beside the results, and tells you which regressions are open and how much time is still lost.

## An example
Run these commands in the folder that holds your copy of this package, which they expect to be called `regressions`. They create a project, add the package, write four nights of results and record them. Adding the package takes a minute or two.

```sh
stet new nightly tool empty
cd nightly
stet add ../regressions team/regressions
echo "  may use files" >> package.stet

cat > src/main.stet <<'END'
import grants
import team/regressions
import time

fn main() {
  ledger = regressions.update(grants.writable("results"), today: time.date(Clock.now()))
  for entry in ledger.open_regressions() {
    Console.print("#{entry.number} {entry.benchmark} is {entry.stage}, {entry.remaining} ns slower")
  }

  Console.print("Unrecovered: {ledger.unrecovered()} ns")
}
END

mkdir results
printf 'benchmark,nanoseconds\nparse,1000\nrender,50\n' > results/2025-03-01.csv
printf 'benchmark,nanoseconds\nparse,1500\nrender,51\n' > results/2025-03-02.csv
printf 'benchmark,nanoseconds\nparse,1500\nrender,50\n' > results/2025-03-03.csv
printf 'benchmark,nanoseconds\nparse,1500\nrender,60\n' > results/2025-03-04.csv

stet needs --fix
stet run
```

The last command prints this:

```text
#1 parse is confirmed, 500.000 ns slower
#2 render is detected, 10.000 ns slower
Unrecovered: 510.000 ns
```

`parse` has been slow for three nights, so its regression is confirmed. `render` has been slow for only one. The line `may use files` lets the package use the folder that you hand it, and `stet needs --fix` lets your program edit `results`.

## Using it
Put each night's results in one or more CSV files whose names start with the date, such as `2027-01-07.csv` or `2027-01-07-gpu.csv`. Then call `update`, as the example does. It records only the files that it hasn't seen.

The package doesn't read the clock, so pass `today`. A new file that's dated more than a day after it is then refused, and the one day allows for time zones. Files that are already recorded aren't judged by their dates.

If you choose to live with a regression, or its benchmark is retired, accept it by its number, as in `regressions.accept(grants.writable("results"), 7, "the new parser is safer")`. If you rename a benchmark, call `rename` **before an update records the new name,** or that name starts another benchmark.

| Call | What it does |
|-|-|
| `update(folder, policy, today)` | Records the files that it hasn't seen, saves the ledger and returns it. The policy and the date are optional. |
| `accept(folder, number, reason)` | Closes an open regression, saves the ledger and returns it. It records no files. |
| `rename(folder, benchmark, new_name)` | Renames a benchmark, saves the ledger and returns it. It records no files. |
| `load(grants.readable("results"))` | Returns the saved ledger, and changes nothing. |
| `ledger.open_regressions()` | Lists those that are detected, confirmed or recurred. Each has a `number`, `benchmark`, `stage`, `loss`, `remaining` loss, `history`, and the time `before` it. |
| `ledger.entries()` | Lists the closed ones too. |
| `ledger.unrecovered()` | Adds up the remaining loss of the open ones. Neither this nor `open_regressions` gets slower as regressions close. |
| `ledger.baseline(benchmark)` | Returns the time that its next result will be compared with. |
| `ledger.healthy_time(benchmark)` | Returns the time that it has to get back to, or none if it has nothing standing. |
| `Ledger.new()`, `ledger.record(night, benchmark, time, policy)`, `ledger.accept(number, reason)`, `ledger.rename(benchmark, new_name)` | Keep a ledger in memory, with no files. |

## The life of a regression
    detected ──► confirmed ──► fixed ◄──► recurred
        └──► dismissed

    confirmed or recurred ──► cleared
    detected, confirmed or recurred ──► accepted

A regression that's confirmed or recurred is *standing*. Cleared and accepted are final. They keep the regression's `loss`, with none remaining, and neither is a credit.

A benchmark's first result is its baseline. The baseline then follows each confirmed slowdown, recurrence and credited speedup, and any other speedup that lasts. It doesn't follow a fix that falls short, which is described below. With the default policy, and a benchmark that starts at 1000:

| Its next nights | What happens |
|-|-|
| 1040 | Nothing, since that's noise. |
| 1500 | A regression is **detected**, with a loss of 500. |
| 1500, 1000 | It's **dismissed**, since it didn't repeat. |
| 1500, 1500, 1500 | It's **confirmed**. |
| … then 1300 | That's a partial recovery. It stays open, with 300 remaining. |
| … or anything from 950 to 1050 | It's **fixed**. From 1021 up, that isn't healthy, so the baseline goes back to 1000. |
| … or 700 | That's too far from the loss to be its fix. Nothing is credited, and it stays open. |
| … or 700, 700, 700 | It's **cleared**, since the benchmark is healthy again. |
| 1500, 1500, 1500, 1000, 1200 | The first regression is fixed, and a second is detected. |
| … then 1200, 1200 | The first has **recurred**, with a loss of 200, and the second is dismissed. |

So a recurrence has to repeat, as a first slowdown does. Each line of a `history` has a `night`, a `change` and the loss then `remaining`. If a regression was dismissed as a recurrence, and not as noise, its last line also has `recurrence_of`, the number of the one that recurred. On every other line that's none.

**Clearing.** While a benchmark has standing regressions, it has a *healthy time*. When one is confirmed or recurs, the time before it becomes the healthy time, unless that's lower already. A result is healthy if it's at most that plus the `noise` percentage of it, and `nights_to_confirm` of those in a row clear all that are standing. Any other result restarts the count, and a night with no result is passed over. Clearing doesn't move the baseline. Once nothing is standing, the healthy time and the count are forgotten.

**A fix that falls short.** If a fix leaves its benchmark with nothing standing, and that result isn't healthy, the baseline becomes the healthy time instead of the result. That night opens nothing, and later nights are judged as usual. So after 1000 and three nights of 10000, one night of 1900 fixes the regression, and three more make it recur with a loss of 900.

**Accepting.** The regression's last line has your `reason`, which is none on every other line, and is dated with its benchmark's latest night. If it was only detected, the baseline moves as at a confirmation. If any are still standing, the healthy time becomes the baseline less their remaining loss, if that's higher, and the count carries on.

**Renaming.** All of the benchmark's regressions are listed under the new name, less any white space around it. Its baseline, healthy time, latest night and counts of nights carry on. Its earlier names go on meaning it, in results, in `baseline` and `healthy_time` and in another rename, so your machines needn't all switch on one day. It may go back to one of them, and giving it the name that it has changes nothing. It can't take a name that another benchmark has or had.

To change a setting, pass a policy such as `regressions.Policy { threshold: 2.5 }`. It applies to the nights that are recorded from then on.

| Setting | Default | Meaning |
|-|-|-|
| `threshold` | 5 | A change counts if it's more than this percentage of the baseline. |
| `nights_to_confirm` | 3 | How many slow nights in a row confirm a regression, and how many healthy ones clear it. At least 2. |
| `tolerance` | 10 | A speedup fixes a regression if it misses the remaining loss by at most this percentage of that. |
| `noise` | 2 | The tolerance is never less than this percentage of the time before the regression, and a healthy result may be this much over the healthy time. At most `threshold`, so a `threshold` under 2 needs a lower `noise` too. |

NOTES.md has the finer rules.

## Files and failures
- A result file needs the columns `benchmark` and `nanoseconds`. Other columns are ignored, and so are hidden files and those that don't end in `.csv`. A result file may be a link to another file below the folder. Times are rounded up to the picosecond.
- ASCII white space around a name is dropped. If a name still starts or ends with white space of any kind, such as a no-break space, a zero-width space or a byte-order mark, its file is refused, with the line, as `:padded_name`. A name that the ledger already knows, present or earlier, goes on working. `rename` and `ledger.record` don't refuse such a name.
- Each file is recorded once, and you can delete it afterward. So write it under a hidden name, and rename it when it's complete. Every update reads the recorded files that are still there, and refuses one whose size or checksum has changed. Put it back as it was, or delete it.
- A benchmark has one result a night, in date order. A late file is fine unless one of its benchmarks already has that night or a later one. To correct the past, mend the files and delete `ledger.json`, which starts a new ledger from the files that are there. **Rebuilding a ledger loses what was accepted or renamed,** since no result file has that.
- `update` fails with `BadResults`, which names the file and what's wrong, with `DamagedLedger`, or with an `io.Error`, which is `:busy` if another update, an acceptance or a rename is running. A refusal saves nothing. `unrecovered` fails if the total is over about 106 days.
- `accept` fails with `NotAccepted`, whose `problem` is `:unknown_number`, `:closed` or `:blank_reason`, with `DamagedLedger`, or with an `io.Error`, which is `:missing` if there's no ledger yet, or `:busy`. A refusal saves nothing. After a disk error or a crash it may have been saved, and then another try gives `:closed`.
- `rename` fails with `NotRenamed`, whose `problem` is `:unknown_benchmark`, `:blank_name` or `:name_taken`, and otherwise as `accept` does. A refusal saves nothing. After a disk error or a crash, it's safe to try again.
- A ledger from an earlier version has no healthy times, so **an older ledger's healthy time is an estimate:** the lowest time before any of the benchmark's standing or fixed regressions. No healthy results are counted yet.
- A new `ledger.json` is private to its owner, unless you pass `new_files: :default` to `grants.writable`.

## Known limits
Times here are one benchmark's nights under the default policy, and "1500 x3" is three nights of 1500.

- **The total isn't always the real slowdown.** A speedup that's too large to credit leaves it too high, so after 1000, 1200 x3, 1500 x3, 1100 x3 it's 500. A fix's shortfall within the threshold passes as noise, so after 1000, 1500 x3 a benchmark can stay at 1050 with nothing open.
- **One lucky night counts as a recovery.** After 1000, 1060 x3, one night of 1020 fixes the regression, and going back to 1060 is then noise. A lucky night can also split a loss in two, or make a real fix seem to recur.
- **A slowdown on two nights in three is never confirmed.** It's dismissed each time.
- **An acceptance can clear a regression that nobody fixed,** since it raises the healthy time. After 1000, 1200 x3, 9000, accepting the spike lets 1200 x3 clear the first regression. Accepting a large loss can also leave a small one within the noise.
- **Two benchmarks are never joined, and a name is never freed.** So a rename can't be made once an update has recorded the new name. After a rename, one night under both names stops every update until you mend a file.
- **Some names that look alike are different benchmarks.** A soft hyphen or a direction mark is part of a name, and `ledger.record` keeps the white space around one.
- **Some results are missed or misread without a word.** Subfolders and compressed files are passed over, and a file that's cut inside its last number is recorded as it is.
- **Without `today`, a mistyped year is recorded.** Its benchmarks then refuse every real night, until you edit or rebuild `ledger.json`.
- **A lost or edited ledger may go unnoticed.** If `ledger.json` is missing, the next update starts again from the files that are left. It still loads with its last regression removed, or with a history, a healthy time or a count changed.

## What's proved
The compiler proves these for every ledger, result and policy, and `stet prove --list-claims` gives their exact terms. They say that the ledger follows its rules, so the known limits still apply.

- A regression moves only along the arrows above, never leaves the ledger, and always belongs to a benchmark that's in it. Once it's cleared or accepted, its stage, loss and history never change.
- Only a slowdown of more than the threshold opens a regression, and such a slowdown always leaves its benchmark with an open one. It takes `nights_to_confirm` slow nights to confirm a regression or make one recur, and as many healthy results in a row to clear one.
- A speedup is credited to at most one regression, of its own benchmark. It fixes that one only if it's within the tolerance of the remaining loss. Any other credit takes exactly the speedup off that loss.
- A benchmark never takes two results for one night, or one for an earlier night than its latest.
- `open_regressions` lists exactly the open regressions, and `unrecovered` is exactly the sum of their remaining loss. A recurrence is counted once.
- An acceptance takes exactly that regression's remaining loss off the total, changes no other regression, and never panics, whatever is in `ledger.json`. A rename changes only names, and a name never comes to mean another benchmark.
- An update saves nothing until it has gone through every result file that the folder listed, and recorded each row that it read from the new ones. It never records a file that its ledger already has, or a night that's more than a day after the `today` that you gave.
- An update, an acceptance or a rename holds the folder's lock from before it reads the ledger until it has saved. It writes only `ledger.json` and the lock file, saves nothing after a refusal, and succeeds only if the save did.
- If a saved ledger loads, it has the regressions, benchmarks, names and recorded files that it was saved with.

## What's only tested
- Reading result files is tested with examples and generated input. That covers which files count, their dates and their order, the names and times in their rows, and noticing that a recorded file has changed.
- It's only tested that an update, an acceptance or a rename goes through when nothing is wrong, that it saves and returns the whole ledger that it changed, and that this loads again. A plain model of the rules checks the answers, in memory and through files.
- Simulations check that a save is all or nothing, and that the lock keeps other runs out. They try crashes, power cuts, an error in each call, and up to three runs at once.
- Examples check that a damaged `ledger.json` is refused, and what the messages say.
- Scripts run a year of 2,000 benchmarks on a real disk, and check that asking for the total after each night takes less time than recording does.

The ranges of a `Policy` and a `Time` are checked at run time, where your own code doesn't prove them. A few checks for overflow also remain, and would panic.

## Working on the package
regressions.stet has the calls, and folder/ has their work on the disk. One night's rules start in ledger/record.stet, and the terms for their claims are in ledger/rules/. After a change, run `stet prove --thorough` and `stet test --thorough --scripts`. `sh slow/readme.sh` runs the example above.

To see a longer report on nine sample nights, build the demo with `stet build demo/main.stet -o tmp/demo`, and run `tmp/demo demo/results`.
