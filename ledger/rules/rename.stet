// The terms for the claims on a rename. None of this runs.

part of ledger

spec fn rename_refusal_of(ledger: Ledger, benchmark: Str, new_name: Str) -> RenameProblem? {
  id = ledger.find(benchmark) else return :unknown_benchmark
  if new_name.trim().is_blank() { return :blank_name }
  holder = ledger.find(new_name.trim()) else return none
  if holder == id { none } else { :name_taken }
}
