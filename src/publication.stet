// The three sheets that headquarters reads. They're made from the ledger and never read into it, so
// one that's lost or edited is simply written again.
import csv
import io
import ./archive
import ./contribution { Scope }
import ./ledger { Change, Ledger, Revision, Version, in_force_after }
import ./problems { Problems }
import ./saving { save_if_different }
import ./sheets { before_and_after, new_sheet }
import ./totals { Figures }

pub data Publication { figures: Text, revisions: Text, reports: Text }

pub fn Publication.of(ledger: Ledger, problems: Problems) -> Publication {
  claim any figures_sheet(all) returned sheet {
    sheet == result.figures
      and every scope: Scope { figures_in(all, scope) == ledger.totals.figures(scope) }
  }

  claim revisions_sheet(ledger.revisions) returned result.revisions

  Publication {
    figures: figures_sheet(ledger.totals.all_figures()),
    revisions: revisions_sheet(ledger.revisions),
    reports: reports_sheet(ledger.revisions, problems),
  }
}

const figures_name = "figures.csv"
const revisions_name = "revisions.csv"
const reports_name = "reports.csv"

pub fn figures_path(folder: Path) -> Path { "{folder}/{figures_name}" }
pub fn revisions_path(folder: Path) -> Path { "{folder}/{revisions_name}" }
pub fn reports_path(folder: Path) -> Path { "{folder}/{reports_name}" }

// The revisions go first, so that even after a crash no figure is out without its explanation.
pub fn Publication.save(self, folder: io.Folder) {
  save_if_different(folder, revisions_name, @revisions)
  save_if_different(folder, figures_name, @figures)
  save_if_different(folder, reports_name, @reports)
}

fn scope_cells(scope: Scope) -> List<Text> {
  kind = match (scope.district, scope.activity) {
    (none, none) => "overall"
    (some(_), none) => "district"
    (none, some(_)) => "activity"
    (some(_), some(_)) => "district and activity"
  }

  [kind, scope.district else "", scope.activity else ""]
}

fn sort_key(scope: Scope) -> (Str, Str) { (scope.district else "", scope.activity else "") }

spec fn figures_in(all: Map<Scope, Figures>, scope: Scope) -> Figures {
  all.get(scope) else Figures {}
}

// The overall total is always there. Any other is left out while no report adds to it. `figures`
// prints this sheet too, with its revision in a last column.
pub fn figures_sheet(all: Map<Scope, Figures>, revision: Size? = none) -> Text {
  // Each total that isn't zero gets a row, and each row has that total's own figures.
  claim every scope, figures in all { figures == Figures {} or write_total(_, scope) called }
  claim before write_total(_, scope, figures) { figures == figures_in(all, scope) }

  var header: List<Text> = ["total", "district", "activity", "amount", "households"]
  if revision is not none { header.push("revision") }
  var sheet = new_sheet(header)
  var scopes = all.keys().filter(scope => all[scope] != Figures {})
  scopes.push_unique(Scope {})
  in_order = scopes.sorted_by(scope => sort_key(scope))
  prove every scope, figures in all { figures == Figures {} or in_order.has(scope) }
  for at, scope in in_order {
    invariant every done in in_order[..at] { write_total(_, done) called }

    write_total(edit sheet, scope, all.get(scope) else Figures {}, revision)
  }

  sheet.take_text()
}

fn write_total(edit sheet: csv.Writer, scope: Scope, figures: Figures, revision: Size?) {
  var cells = scope_cells(scope) + ["{figures.amount}", "{figures.households}"]
  if revision is some(number) { cells.push("{number}") }
  sheet.write_row(cells)
}

pub fn copy_cell(version: Version?) -> Text { version.map(kept => archive.copy_name(kept)) else "" }

// A revision that changed no figure still gets a row, so that none is missing from the list.
pub fn revisions_sheet(revisions: [Revision]) -> Text {
  var sheet = new_sheet([
    "revision", "time", "report", "action", "total", "district", "activity", "amount_before",
    "amount_after", "households_before", "households_after", "copy_before", "copy_after",
  ])

  for index, revision in revisions {
    cause: List<Text> = ["{index + 1}", "{revision.at}", revision.report, revision.action()]
    copies: List<Text> = [copy_cell(revision.earlier), copy_cell(revision.later)]
    var effects = revision.changes.sorted_by(change => sort_key(change.scope)).map(change_cells)
    if effects.is_empty() { effects.push(List.filled(7, Text())) }
    for effect in effects {
      for cell in cause { sheet.write_cell(cell) }
      for cell in effect { sheet.write_cell(cell) }
      for cell in copies { sheet.write_cell(cell) }
      sheet.end_row()
    }
  }

  sheet.take_text()
}

fn change_cells(change: Change) -> List<Text> {
  scope_cells(change.scope) + before_and_after(change.before, change.after)
}

pub fn reports_sheet(revisions: [Revision], problems: Problems) -> Text {
  var sheet = new_sheet(["report", "in_force", "problem", "copy"])
  versions = in_force_after(revisions)
  var names = Set.of(revisions.map(revision => copy revision.report))
  names.extend(problems.keys())
  for name in names.keys().sorted() {
    version = versions.get(name)
    in_force = if version is none { "no" } else { "yes" }
    sheet.write_row([name, in_force, problems.get(name) else "", copy_cell(version)])
  }

  sheet.take_text()
}
