// Updates the ledger in a folder of nightly results, and prints what's still open. There's a sample
// folder in demo/results.
import grants
import io
import regressions { Ledger, Nanoseconds }

fn ns(amount: Nanoseconds) -> Text { "{amount.text().without_trailing_zeros()} ns" }

fn report(ledger: Ledger) -> Text {
  var text = ""
  for entry in ledger.open_regressions() {
    text.add("#{entry.number} {entry.benchmark} is {entry.stage}: ")
    text.add("{ns(entry.remaining)} of {ns(entry.loss)} remains\n")
    for event in entry.history { text.add("  {event.night} {event.change}\n") }
  }

  text + "Unrecovered: {ns(ledger.unrecovered())}"
}

fn main() -> u8 {
  [folder] = Env.args() else return io.report(2, "give the folder of results, such as demo/results")
  Console.print(report(regressions.update(grants.writable("{folder}", new_files: :default))))
  0
}
