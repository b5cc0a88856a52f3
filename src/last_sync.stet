// What the last sync left. Only reports.csv has every problem, since some show in the inbox alone.
import error
import ./books { Books }
import ./last_revision
import ./ledger { Ledger }
import ./publication { Listing }

// If it didn't finish, these are the problems that are known, and some may have been mended.
pub data LastSync { problems: Map<Text, Text>, is_finished: Bool }

// Call it during the same `pause_changes` in which the ledger was read.
pub fn LastSync.read(books: Books, ledger: Ledger) -> LastSync {
  path = publication.reports_path(books.published())
  noted = last_revision.read(books.top)
  sheet = publication.read_sheet(path) else {
    if noted is none { return unfinished(ledger, Map()) }
    fail error.other("{path.display()} is missing, so run sync to publish it")
  }

  listing = publication.parse_reports_sheet(sheet, ledger.revisions)
    else fail error.other("{path.display()} doesn't match the books, so run sync to publish it")

  // A recount doesn't show in the sheet, but does in the number of revisions.
  if is_up_to_date(listing, ledger) and (noted is none or noted == ledger.revisions.size) {
    LastSync { problems: listing.problems, is_finished: true }
  } else {
    unfinished(ledger, listing.problems)
  }
}

// A refused file that isn't in force stops being a problem when it's deleted, so it may be absent.
fn is_up_to_date(listing: Listing, ledger: Ledger) -> Bool {
  listing.revision == ledger.revisions.size and every name, standing in ledger.reports {
    standing.in_force is none or standing.refusal is none or listing.problems.has(name)
  }
}

// It may have refused files that it never got to list.
fn unfinished(ledger: Ledger, take problems: Map<Text, Text>) -> LastSync {
  for name, standing in ledger.reports {
    if standing.refusal is some(reason) and not problems.has(name) { problems[name] = reason }
  }

  LastSync { problems, is_finished: false }
}
