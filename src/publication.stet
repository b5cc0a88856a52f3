// The three sheets that headquarters reads. They're made from the ledger and never read into it, so
// one that's lost or edited is simply written again.
import csv
import io
import ./archive
import ./contribution { Scope }
import ./ledger { Change, Ledger, Revision, Version, in_force_after }
import ./saving { save_if_different }
import ./tally { Movement }
import ./totals { Figures }

pub data Publication { figures: Text, revisions: Text, reports: Text }

// `problems` has what's wrong with a report or a folder, by its path in the inbox.
pub fn Publication.of(ledger: Ledger, problems: Map<Text, Text>) -> Publication {
  claim any figures_sheet(all) returned sheet {
    sheet == result.figures
      and every scope: Scope { figures_in(all, scope) == ledger.totals.figures(scope) }
  }

  claim revisions_sheet(ledger.revisions) returned result.revisions

  Publication {
    figures: figures_sheet(ledger.totals.all_figures()),
    revisions: revisions_sheet(ledger.revisions),
    reports: reports_sheet(ledger.revisions, problems),
  }
}

const figures_name = "figures.csv"
const revisions_name = "revisions.csv"
const reports_name = "reports.csv"

pub fn figures_path(folder: Path) -> Path { "{folder}/{figures_name}" }
pub fn revisions_path(folder: Path) -> Path { "{folder}/{revisions_name}" }
pub fn reports_path(folder: Path) -> Path { "{folder}/{reports_name}" }

// The revisions go first, so that even after a crash no figure is out without its explanation.
pub fn Publication.save(self, folder: io.Folder) {
  save_if_different(folder, revisions_name, @revisions)
  save_if_different(folder, figures_name, @figures)
  save_if_different(folder, reports_name, @reports)
}

// Returns none if it's missing.
pub fn read_sheet(path: Path) -> List<u8>? {
  io.read(path) catch io.Error { reason: :missing, .. } { none }
}

// Names come from the field, so they're kept from running as formulas.
fn new_sheet(header: [Text]) -> csv.Writer {
  var sheet = csv.Writer.for_people(',', line_ending: :lf)
  sheet.write_row(header)
  sheet
}

fn scope_cells(scope: Scope) -> List<Text> {
  kind = match (scope.district, scope.activity) {
    (none, none) => "overall"
    (some(_), none) => "district"
    (none, some(_)) => "activity"
    (some(_), some(_)) => "district and activity"
  }

  [kind, scope.district else "", scope.activity else ""]
}

fn sort_key(scope: Scope) -> (Str, Str) { (scope.district else "", scope.activity else "") }

spec fn figures_in(all: Map<Scope, Figures>, scope: Scope) -> Figures {
  all.get(scope) else Figures {}
}

// The overall total is always there. Any other is left out while no report adds to it. A
// revision is repeated in a last column.
pub fn figures_sheet(all: Map<Scope, Figures>, revision: Size? = none) -> Text {
  // Each total that isn't zero gets a row, and each row has that total's own figures.
  claim every scope, figures in all { figures == Figures {} or write_total(_, scope) called }
  claim before write_total(_, scope, figures) { figures == figures_in(all, scope) }

  var header: List<Text> = ["total", "district", "activity", "amount", "households"]
  if revision is not none { header.push("revision") }
  var sheet = new_sheet(header)
  var scopes = all.keys().filter(scope => all[scope] != Figures {})
  scopes.push_unique(Scope {})
  in_order = scopes.sorted_by(scope => sort_key(scope))
  prove every scope, figures in all { figures == Figures {} or in_order.has(scope) }
  for at, scope in in_order {
    invariant every done in in_order[..at] { write_total(_, done) called }

    write_total(edit sheet, scope, all.get(scope) else Figures {}, revision)
  }

  sheet.take_text()
}

fn write_total(edit sheet: csv.Writer, scope: Scope, figures: Figures, revision: Size?) {
  var cells = scope_cells(scope) + ["{figures.amount}", "{figures.households}"]
  if revision is some(number) { cells.push("{number}") }
  sheet.write_row(cells)
}

fn copy_cell(version: Version?) -> Text { version.map(kept => archive.copy_name(kept)) else "" }

// A revision that changed no figure still gets a row, so that none is missing from the list.
pub fn revisions_sheet(revisions: [Revision]) -> Text {
  var sheet = new_sheet([
    "revision", "time", "report", "action", "total", "district", "activity", "amount_before",
    "amount_after", "households_before", "households_after", "copy_before", "copy_after",
  ])

  for index, revision in revisions {
    cause: List<Text> = ["{index + 1}", "{revision.at}", revision.report, revision.action()]
    copies: List<Text> = [copy_cell(revision.earlier), copy_cell(revision.later)]
    var effects = revision.changes.sorted_by(change => sort_key(change.scope)).map(change_cells)
    if effects.is_empty() { effects.push(List.filled(7, Text())) }
    for effect in effects {
      for cell in cause { sheet.write_cell(cell) }
      for cell in effect { sheet.write_cell(cell) }
      for cell in copies { sheet.write_cell(cell) }
      sheet.end_row()
    }
  }

  sheet.take_text()
}

fn change_cells(change: Change) -> List<Text> {
  scope_cells(change.scope) + before_and_after(change.before, change.after)
}

fn before_and_after(before: Figures, after: Figures) -> List<Text> {
  ["{before.amount}", "{after.amount}", "{before.households}", "{after.households}"]
}

// What `why` prints.
pub fn movements_sheet(movements: [Movement], revisions: [Revision]) -> Text {
  var sheet = new_sheet([
    "revision", "report", "action", "amount_before", "amount_after", "households_before",
    "households_after",
  ])

  for movement in movements {
    revision = revisions[movement.revision - 1]
    cause: List<Text> = ["{movement.revision}", revision.report, revision.action()]
    sheet.write_row(cause + before_and_after(movement.before, movement.after))
  }

  sheet.take_text()
}

fn reports_sheet(revisions: [Revision], problems: Map<Text, Text>) -> Text {
  var sheet = new_sheet(["report", "in_force", "problem", "copy"])
  versions = in_force_after(revisions)
  var names = Set.of(revisions.map(revision => copy revision.report))
  names.extend(problems.keys())
  for name in names.keys().sorted() {
    version = versions.get(name)
    in_force = if version is none { "no" } else { "yes" }
    sheet.write_row([name, in_force, problems.get(name) else "", copy_cell(version)])
  }

  sheet.take_text()
}

// The problems in reports.csv, and the revision that it was published at.
pub data Listing { revision: Size, problems: Map<Text, Text> }

// Returns none unless the sheet is just what a sync would have written at one of these revisions.
pub fn parse_reports_sheet(sheet: [u8], revisions: [Revision]) -> Listing? {
  text = try sheet.utf8()
  rows = csv.rows(text, ',') catch _ { return none }
  var problems = Map<Text, Text>(), copies = Map<Text, Text>()
  for index, row in rows {
    if index == 0 { continue }
    [name, _, problem, copy_name] = row.map(cell => csv.unescape_formula(cell)) else return none
    if problem != "" { problems[name] = problem }
    copies[name] = copy_name
  }

  revision = try last_revision_with(copies, revisions)
  if reports_sheet(revisions[..revision], problems) != text { return none }
  Listing { revision, problems }
}

// The last revision that left just these copies in force, by their reports' names.
fn last_revision_with(copies: Map<Text, Text>, revisions: [Revision]) -> Size? {
  var differing = Set.of(copies.keys().filter(name => copies[name] != ""))
  var found: Size? = if differing.is_empty() { 0 } else { none }
  for index, revision in revisions {
    if copies.get(revision.report) == copy_cell(revision.later) {
      differing.swap_remove(revision.report)
    } else {
      differing.add(revision.report)
    }

    if differing.is_empty() { found = index + 1 }
  }

  found
}
