// Counts the accepted reports afresh from their captured copies, and compares that with the books.
import ./archive
import ./books { Books }
import ./contribution { Scope }
import ./ledger { Version }
import ./publication
import ./report { Row }
import ./sheets { read_sheet }
import ./totals { Figures }

pub data Audit { fresh_figures: Text, findings: List<Text> }

pub fn run(books: Books) -> Audit {
  // The archive is only added to, so a keeper can go on while the copies are counted.
  turn = books.pause_changes()
  ledger = books.read_ledger()
  figures = read_sheet(publication.figures_path(books.published()))
  revisions = read_sheet(publication.revisions_path(books.published()))
  _ = take turn

  var count = Count {}, findings = List<Text>()
  for name, standing in ledger.reports {
    version = standing.in_force else continue
    count.add_version(books, version) catch e { findings.push("{name}: {e}") }
  }

  fresh_figures = publication.figures_sheet(count.figures())
  kept_figures = publication.figures_sheet(ledger.totals.all_figures())
  if kept_figures != fresh_figures { findings.push("the running totals differ from this count") }
  if figures != kept_figures.bytes { findings.push(out_of_date("figures.csv")) }
  if revisions != publication.revisions_sheet(ledger.revisions).bytes {
    findings.push(out_of_date("revisions.csv"))
  }

  Audit { fresh_figures, findings }
}

fn out_of_date(sheet: Str) -> Text { "{sheet} doesn't match the books, so run sync to publish it" }

// This shares no arithmetic with the contributions and the running totals, which it checks.
type Count { amounts: Map<Scope, i128> = Map(), households: Map<Scope, Set<Text>> = Map() }

fn Count.add_version(edit self, books: Books, version: Version) {
  :report(rows) =
    report.parse(archive.read_copy(books, version)) else panic("a withdrawal is never in force")
  for row in rows { @add_row(row) }

  // It's better found missing now, while the copy can still stand in for it.
  _ = archive.read_stored_contribution(books, version)
}

fn Count.add_row(edit self, row: Row) {
  for district in [none, some(row.district)] {
    for activity in [none, some(row.activity)] {
      scope = Scope { district, activity }
      @amounts.get_or_insert(scope, 0) += row.amount
      @households.get_or_insert(scope, Set()).add(row.household)
    }
  }
}

fn Count.figures(self) -> Map<Scope, Figures> {
  Map.of(@amounts.keys(), scope => {
    (scope, Figures { amount: @amounts[scope], households: @households[scope].size })
  })
}
