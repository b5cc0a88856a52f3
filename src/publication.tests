import ./ledger { Side }
import ./steps { replacing, side }

// The ledger after each of these has taken the place of the one before.
fn ledger_of(versions: [Side]) -> Ledger {
  var ledger = Ledger.new(), earlier = Side {}
  for later in versions {
    ledger.apply(replacing(earlier, later))
    earlier = later
  }

  ledger
}

test "with no reports, the overall total is zero" {
  expect Publication.of(Ledger.new(), Map()).figures
    == "total,district,activity,amount,households\noverall,,,0,0\n"
}

test "a misspelled district leaves the figures when it's corrected, and the list says why" {
  sheets = Publication.of(ledger_of([side("v1", 5, district: "nroth"), side("v2", 5)]), Map())
  expect sheets.figures.lines()[1..] == [
    "overall,,,5,1",
    "activity,,food,5,1",
    "district,north,,5,1",
    "district and activity,north,food,5,1",
  ]

  cause = "2,1970-01-01T00:00:00.000Z,a.csv,corrected"
  copies = "copies/v1.csv,copies/v2.csv"
  expect sheets.revisions.lines()[5..].join("\n") == """
    {cause},district,north,,0,5,0,1,{copies}
    {cause},district and activity,north,food,0,5,0,1,{copies}
    {cause},district,nroth,,5,0,1,0,{copies}
    {cause},district and activity,nroth,food,5,0,1,0,{copies}
    """
}

test "a correction that changes no figure is still listed" {
  sheets = Publication.of(ledger_of([side("v1", 5), side("v2", 5)]), Map())
  expect sheets.revisions.lines().last()
    == "2,1970-01-01T00:00:00.000Z,a.csv,corrected,,,,,,,,copies/v1.csv,copies/v2.csv"
}

test "each report is listed with what's in force and what's wrong" {
  var problems = Map<Text, Text>()
  problems["b.csv"] = "cut short"
  expect Publication.of(ledger_of([side("v1", 5)]), problems).reports
    == "report,in_force,problem,copy\na.csv,yes,,copies/v1.csv\nb.csv,no,cut short,\n"
}

test "a report that has a problem is still listed as in force" {
  var problems = Map<Text, Text>()
  problems["a.csv"] = "cut short"
  expect Publication.of(ledger_of([side("v1", 5)]), problems).reports
    == "report,in_force,problem,copy\na.csv,yes,cut short,copies/v1.csv\n"
}

test "a name can't run as a formula" {
  sheets = Publication.of(ledger_of([side("v1", 5, district: "=cmd()")]), Map())
  expect csv.rows(sheets.figures, ',')[3][1] == "'=cmd()"
}

fn added(report: Str) -> Revision {
  later = Version { copy_digest: "v1", contribution_digest: "v1" }
  Revision { at: Moment.epoch(), report, earlier: none, later, changes: [] }
}

fn expect_read_back(name: Str, problem: Str) {
  problems: Map<Text, Text> = Map.of_pairs([(copy name, copy problem)])
  for revisions in [List<Revision>(), [added(name)]] {
    expect parse_reports_sheet(reports_sheet(revisions, problems), revisions)
      == Listing { revision: revisions.size, problems }
  }
}

test "any problem reads back from reports.csv" (name: Text, problem: Text) {
  expect_read_back(name, "it's {problem}")
}

test "a problem whose path a spreadsheet would run or split reads back from reports.csv" {
  signs = ["", "'", "=", "-", "+1", "@", ",", ";", "\"", "\t", "\r", "\n", " ", "\u{feff}"]
  for first in signs {
    for second in signs {
      for third in signs {
        name = "{first}{second}{third}a"
        expect_read_back(name, "its folder {name} is a link")
      }
    }
  }
}

test "reports.csv says which revision it was published at" {
  versions = [side("v1", 5), side("v2", 6), Side {}, side("v3", 7)]
  revisions = ledger_of(versions).revisions
  at = each(0..=4)
  expect parse_reports_sheet(reports_sheet(revisions[..at], Map()), revisions)?.revision == at
}

test "a reports.csv that no sync wrote isn't believed" {
  revisions = [added("a.csv"), added("b.csv")]
  sheet = reports_sheet(revisions, Map.of_pairs([("c.csv", "cut short")]))
  altered = each(
    "",
    sheet.trim_end(),
    sheet.replace("\n", "\r\n"),
    sheet.replace("a.csv,yes,,copies/v1.csv\n", ""),
    sheet.replace("cut short", ""),
    sheet.replace("v1", "v2"),
    sheet.replace("yes", "no"),
  )

  expect parse_reports_sheet(altered, revisions) is none
}
