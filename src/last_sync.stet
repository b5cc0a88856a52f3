// What the last sync left. Only reports.csv has every problem, since some show in the inbox alone.
import csv
import error
import ./books { Books }
import ./last_revision
import ./ledger { Ledger, Revision }
import ./problems { Problems }
import ./publication { copy_cell, reports_sheet }
import ./sheets { read_sheet }

// If it didn't finish, these are the problems that are known, and some may have been mended.
pub data LastSync { problems: Problems, is_finished: Bool }

// Call it during the same `pause_changes` in which the ledger was read.
pub fn LastSync.read(books: Books, ledger: Ledger) -> LastSync {
  path = publication.reports_path(books.published())
  noted = last_revision.read(books.top)
  sheet = read_sheet(path) else {
    if noted is none { return unfinished(ledger, Problems()) }
    fail error.other("{path.display()} is missing, so run sync to publish it")
  }

  listing = parse_reports_sheet(sheet, ledger.revisions)
    else fail error.other("{path.display()} doesn't match the books, so run sync to publish it")

  // A recount doesn't show in the sheet, but does in the number of revisions.
  if is_up_to_date(listing, ledger) and (noted is none or noted == ledger.revisions.size) {
    LastSync { problems: listing.problems, is_finished: true }
  } else {
    unfinished(ledger, listing.problems)
  }
}

// A refused file that isn't in force stops being a problem when it's deleted, so it may be absent.
fn is_up_to_date(listing: Listing, ledger: Ledger) -> Bool {
  listing.revision == ledger.revisions.size and every name, standing in ledger.reports {
    standing.in_force is none or standing.refusal is none or listing.problems.has(name)
  }
}

// It may have refused files that it never got to list.
fn unfinished(ledger: Ledger, take problems: Problems) -> LastSync {
  for name, standing in ledger.reports {
    if standing.refusal is some(reason) and not problems.has(name) { problems[name] = reason }
  }

  LastSync { problems, is_finished: false }
}

// The problems in reports.csv, and the revision that it was published at.
data Listing { revision: Size, problems: Problems }

// Returns none unless the sheet is just what a sync would have written at one of these revisions.
fn parse_reports_sheet(sheet: [u8], revisions: [Revision]) -> Listing? {
  text = try sheet.utf8()
  rows = csv.rows(text, ',') catch _ { return none }
  var problems = Problems(), copies = Map<Text, Text>()
  for index, row in rows {
    if index == 0 { continue }
    [name, _, problem, copy_name] = row.map(cell => csv.unescape_formula(cell)) else return none
    if problem != "" { problems[name] = problem }
    copies[name] = copy_name
  }

  revision = try last_revision_with(copies, revisions)
  if reports_sheet(revisions[..revision], problems) != text { return none }
  Listing { revision, problems }
}

// The last revision that left just these copies in force, by their reports' names.
fn last_revision_with(copies: Map<Text, Text>, revisions: [Revision]) -> Size? {
  var differing = Set.of(copies.keys().filter(name => copies[name] != ""))
  var found: Size? = if differing.is_empty() { 0 } else { none }
  for index, revision in revisions {
    if copies.get(revision.report) == copy_cell(revision.later) {
      differing.swap_remove(revision.report)
    } else {
      differing.add(revision.report)
    }

    if differing.is_empty() { found = index + 1 }
  }

  found
}
