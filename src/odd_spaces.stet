// Mends the books of earlier releases, which counted spaces as they were typed. Each report with
// such a name is counted again from its kept copy, as a correction whose two copies are the same.
import ./archive
import ./counting { count_copy }
import ./delay { Delay }
import ./hold { Hold }
import ./judging { stands_for }
import ./ledger { Contributions, Ledger, Outcome, Replacement, Side, Step, Version }
import ./report

// The reports that may need it, in order.
pub fn suspects(ledger: Ledger) -> List<Text> {
  if ledger.totals.has_odd_spaces() { ledger.reports.keys().sorted() } else { [] }
}

// Returns none unless the report is in force with odd spaces.
pub fn mending_step(ledger: Ledger, name: Str, held: Hold) -> Step? {
  replacement = try respaced(try ledger.in_force(name), held)
  Step { report: name, stamp: ledger.reports[name].stamp, outcome: :replaced(replacement) }
}

// Replaces a version with a fresh count of its own copy, or returns none if it has no odd spaces.
fn respaced(version: Version, held: Hold) -> Replacement? {
  // Rule 1. What's taken back is this version, and what's added is the very copy that it names.
  claim if succeeds and result is some(Replacement { earlier, later, .. }) {
    earlier.version == version
      and later.version?.copy_digest == version.copy_digest
      and any report.parse(parsed) returned submission { stands_for(later, parsed, submission) }
  }

  claim every known: Contributions {
    if succeeds and result is some(replacement) and archive.agrees_with(known) {
      Outcome.replaced(replacement).agrees_with(known)
    }
  }

  earlier = Side { version, contribution: archive.read_contribution(held.books, version) }
  if not earlier.contribution.has_odd_spaces() { return none }
  captured = archive.read_copy(held.books, version)
  contribution = count_copy(captured) catch report.Problem(e) { fail Delay.invalid_copy(e) }
  later = Side { version: archive.keep(held, captured, contribution), contribution }
  Replacement { at: Clock.now(), earlier, later }
}

// Whether both have read and refused the same files, and have the same copies in force.
pub spec fn has_same_files(before: Ledger, after: Ledger) -> Bool {
  every name: Text {
    after.reports.get(name)?.stamp == before.reports.get(name)?.stamp
      and after.reports.get(name)?.refusal == before.reports.get(name)?.refusal
      and after.in_force(name)?.copy_digest == before.in_force(name)?.copy_digest
  }
}
