// Renaming a benchmark.

part of ledger

pub data NotRenamed { benchmark: Text, new_name: Text, problem: RenameProblem }

NotRenamed is Shown {
  fn text(self) -> LogLine {
    "can't rename {@benchmark} to {@new_name}, since {@problem.message}"
  }
}

pub table RenameProblem | message: LogLine {
  unknown_benchmark     | "it isn't in the ledger"
  blank_name            | "that's blank"
  name_taken            | "that name means another benchmark"
}

// Gives a benchmark a new name, less any white space around it. It keeps its past, and its earlier
// names go on meaning it.
pub fn Ledger.rename(edit self, benchmark: Str, new_name: Str) fails NotRenamed {
  spec chosen = (old self).find(benchmark)

  claim match rename_refusal_of(old self, benchmark, new_name) {
    some(expected) => fails NotRenamed(e) and e.problem == expected
    none => succeeds
  }

  // A refusal changes nothing, and neither does giving a name that's a present one.
  claim if fails { identical(self, old self) }
  claim if (old @benchmarks).find(new_name.trim()) is not none { identical(self, old self) }

  // Only names change.
  claim identical(@regressions, old @regressions) and identical(@links, old @links)
  claim identical(@benchmarks.by_id, old @benchmarks.by_id)
  claim total_loss(self) == total_loss(old self)

  // The new name is this benchmark's present one, and every other name means what it did.
  claim if succeeds { @benchmarks.find(new_name.trim()) == chosen }
  claim if succeeds {
    every name: Text {
      @find(name) == if name == new_name.trim() { chosen } else { (old self).find(name) }
    }
  }

  // Whatever the rules are, callers see the same regressions, and only this one's are relabeled.
  claim if succeeds {
    @entries().size == (old self).entries().size and every at, was in (old self).entries() {
      is_its_own = (old self).find(was.benchmark) == chosen
      now = @entries()[at]
      now == Entry { ..was, benchmark: now.benchmark }
        and if is_its_own { now.benchmark == new_name.trim() } else { now == was }
    }
  }

  id = @find(benchmark) else fail NotRenamed { benchmark, new_name, problem: :unknown_benchmark }
  name = new_name.trim()
  if name.is_blank() {
    fail NotRenamed { benchmark, new_name, problem: :blank_name }
  }

  // Two benchmarks can't be joined, since one would lose its baseline and its nights.
  if @find(name) is some(holder) and holder != id {
    fail NotRenamed { benchmark, new_name, problem: :name_taken }
  }

  present = copy @benchmarks.name_of(id)
  if present == name { return }
  @earlier_names.swap_remove(name)
  @earlier_names[present] = id
  _ = @benchmarks.rename(id, name)

  // NamedIdMap doesn't claim what its rename does to the other names.
  prove every other: Text {
    if other != name and (old @benchmarks).find(other) != id {
      @benchmarks.find(other) == (old @benchmarks).find(other)
    }
  }

  prove @benchmarks.find(present) is none
}
