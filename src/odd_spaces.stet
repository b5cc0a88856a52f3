// Mends the books of earlier releases, which counted spaces as they were typed. Each report with
// such a name is counted again from its kept copy, as a correction whose two copies are the same.
import ./archive
import ./delay { Delay }
import ./hold { Hold }
import ./judging { stands_for, store }
import ./ledger { Contributions, Ledger, Outcome, Replacement, Side, Step, Version }
import ./memory
import ./report

// The reports that may need it, in order.
pub fn suspects(ledger: Ledger) -> List<Text> {
  if ledger.totals.has_odd_spaces() { ledger.reports.keys().sorted() } else { [] }
}

// Returns none unless the report is in force with odd spaces.
pub fn mending_step(ledger: Ledger, name: Str, held: Hold) -> Step? {
  version = try ledger.in_force(name)
  needed = respaced(version, held) catch report.Problem(e) { fail Delay.invalid_copy(e) }
  replacement = try needed
  Step { report: name, stamp: ledger.reports[name].stamp, outcome: :replaced(replacement) }
}

// Replaces a version with a fresh count of its own copy, or returns none if it has no odd spaces.
fn respaced(version: Version, held: Hold) -> Replacement? {
  // Rule 1. What's taken back is this version, and what's added is the very copy that it names.
  claim if succeeds and result is some(Replacement { earlier, later, .. }) {
    earlier.version == version
      and later.version?.copy_digest == version.copy_digest
      and any report.parse(parsed) returned submission { stands_for(later, parsed, submission) }
  }

  claim every known: Contributions {
    if succeeds and result is some(replacement) and archive.agrees_with(known) {
      Outcome.replaced(replacement).agrees_with(known)
    }
  }

  earlier = Side { version, contribution: archive.read_contribution(held.books, version) }
  if not earlier.contribution.has_odd_spaces() { return none }
  captured = archive.read_copy(held.books, version)
  memory.check_file(captured.size)
  :report(rows) = report.parse(captured) else panic("a withdrawal is never in force")
  later = store(captured, rows, held)
  Replacement { at: Clock.now(), earlier, later }
}

// Whether both have read and refused the same files, and have the same copies in force.
pub spec fn has_same_files(before: Ledger, after: Ledger) -> Bool {
  every name: Text {
    after.reports.get(name)?.stamp == before.reports.get(name)?.stamp
      and after.reports.get(name)?.refusal == before.reports.get(name)?.refusal
      and after.in_force(name)?.copy_digest == before.in_force(name)?.copy_digest
  }
}
