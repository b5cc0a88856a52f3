// Finds and words what needs somebody's attention after a sync.
import system
import ./clash { Clash }
import ./inbox { Survey, is_numbered_copy }
import ./ledger { Ledger, Standing }
import ./twins { Twins, has_twin_in_force }

// What's wrong with a report or a folder, by its path in the inbox.
pub type Problems = Map<Text, Text>

// Whether a report's file was refused, is counted as a numbered copy or beside a twin, withdraws
// nothing, or has gone while the report is in force.
spec fn is_out_of_step(ledger: Ledger, survey: Survey, name: Text) -> Bool {
  standing = ledger.reports.get(name) else return false
  if not survey.files.has(name) { return standing.in_force is not none }
  standing.refusal is not none
    or (if standing.in_force is none {
      not ledger.has_revised(name)
    } else {
      is_numbered_copy(name) or has_twin_in_force(ledger, name)
    })
}

// `delays` has the files that couldn't be taken in just now.
pub fn find_problems(ledger: Ledger, survey: Survey, delays: Problems, twins: Twins) -> Problems {
  proved require twins.covers(ledger)

  // Whatever the totals leave out, or count from a file that's no longer there, is reported.
  claim every name: Text {
    result.has(name)
      == (survey.unreadable.has(name) or delays.has(name) or is_out_of_step(ledger, survey, name))
  }

  ever_in_force = ledger.ever_in_force()
  var problems = Problems()
  for name, standing in ledger.reports {
    if survey.files.has(name) {
      clash = Clash.of(name, twins.in_force(ledger, name).min())
      if fault_of(standing, ever_in_force.has(name), clash) is some(reason) {
        problems[name] = reason
      }
    } else if standing.in_force is not none {
      problems[name] = why_not_found(survey, name)
    }
  }

  for name, reason in survey.unreadable { problems[name] = cannot_read(reason) }
  for name, reason in delays { problems[name] = reason }
  problems
}

const nothing_to_withdraw = "there's nothing to withdraw: check the name, and delete this file"

// What's wrong with a file that has been read. The clash is as things stand now, since a twin may
// have come or gone since then, and an earlier release didn't look for one.
fn fault_of(standing: Standing, was_in_force: Bool, clash: Clash?) -> Text? {
  match (standing.in_force, standing.refusal) {
    (some(_), some(reason)) => reason
    (some(_), none) => clash?.while_in_force()

    // Mending an invalid file wouldn't help while its path clashes.
    (none, some(reason)) => clash?.while_kept_out() else reason

    // Only a withdrawal is neither refused nor counted.
    (none, none) => if was_in_force { none } else { nothing_to_withdraw }
  }
}

// A file may still be there, if a folder above it couldn't be read or is a link.
fn why_not_found(survey: Survey, name: Str) -> Text {
  var path = name
  while path.cut_last('/') is (folder, some(_)) {
    match survey.unreadable.get(folder) {
      some(:link) => return "its folder {folder} is a link, and links aren't followed"
      some(reason) => return cannot_read(reason)
      none => path = folder
    }
  }

  "it's missing: put it back, or withdraw it with a file that says WITHDRAWN"
}

pub fn cannot_read(reason: system.FsError) -> Text {
  if reason is :link { return "it's a link, and links aren't followed" }
  "it can't be read: {reason}"
}
