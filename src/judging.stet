// Decides what a file from the inbox does to its report.
import ./archive
import ./clash { Clash }
import ./counting { count_rows }
import ./hold { Hold }
import ./inbox { is_numbered_copy }
import ./ledger { Contributions, Outcome, Replacement, Side, Version }
import ./report

// Whether `side` is just what this file says.
pub spec fn stands_for(side: Side, captured: [u8], submission: report.Submission) -> Bool {
  match submission {
    :withdrawal => side.version is none and side.contribution.shares.is_empty()
    :report(rows) => {
      side.version?.copy_digest == archive.digest_of(captured) and side.contribution.sums_up(rows)
    }
  }
}

// Decides what a captured file does to its report, and stores what that step will refer to.
// `twin` is in force, if the report has such a twin.
pub fn judge(name: Str, captured: [u8], in_force: Version?, twin: Text?, held: Hold) -> Outcome {
  // Rule 3. Only a valid report or a withdrawal takes the place of what's in force.
  claim if succeeds and result is :replaced(_) { report.parse returned _ }

  // Rule 1. What's taken back is the version in force, and what's added is this very file.
  claim if succeeds and result is :replaced(Replacement { later, .. }) {
    result.starts_from(in_force) and any report.parse(parsed) returned submission {
      parsed == captured and stands_for(later, captured, submission)
    }
  }

  claim every known: Contributions {
    if succeeds and archive.agrees_with(known) { result.agrees_with(known) }
  }

  // Rule 8. A numbered copy never comes into force.
  claim if succeeds and in_force is none and is_numbered_copy(name) { result is not :replaced(_) }

  // Rule 8. Nor does a report beside its twin, and no other has to wait.
  claim if succeeds and in_force is none and twin is not none { result is not :replaced(_) }
  claim if succeeds and result is :waiting(_) { in_force is none and twin is not none }

  // Any other valid file is only passed over if what it says is already so.
  claim if succeeds and result is :refused(_) {
    report.parse(captured) failed _ or (in_force is none and is_numbered_copy(name))
  }

  claim if succeeds and result is :unchanged {
    in_force?.copy_digest == archive.digest_of(captured)
      or (in_force is none and report.parse(captured) returned :withdrawal)
  }

  if in_force is some(version) and version.copy_digest == archive.digest_of(captured) {
    archive.restore(held, version, captured)
    return :unchanged
  }

  submission = report.parse(captured) catch problem { return :refused("{problem}") }
  if in_force is none {
    if submission is :withdrawal { return :unchanged }
    if Clash.of(name, twin) is some(clash) {
      reason = clash.while_kept_out()
      return if clash is :twin(_) { :waiting(reason) } else { :refused(reason) }
    }
  }

  earlier = if in_force is some(version) {
    Side { version, contribution: archive.read_contribution(held.books, version) }
  } else {
    Side {}
  }

  later = match submission {
    :withdrawal => Side {}
    :report(rows) => {
      contribution = count_rows(captured.size, rows)
      Side { version: archive.keep(held, captured, contribution), contribution }
    }
  }

  :replaced(Replacement { at: Clock.now(), earlier, later })
}
