import ./ledger { Side, Version }
import ./steps { ledger_of, side }

fn added(report: Str) -> Revision {
  later = Version { copy_digest: "v1", contribution_digest: "v1" }
  Revision { at: Moment.epoch(), report, earlier: none, later, changes: [] }
}

fn expect_read_back(name: Str, problem: Str) {
  problems: Problems = Map.of_pairs([(copy name, copy problem)])
  for revisions in [List<Revision>(), [added(name)]] {
    expect parse_reports_sheet(reports_sheet(revisions, problems), revisions)
      == Listing { revision: revisions.size, problems }
  }
}

test "any problem reads back from reports.csv" (name: Text, problem: Text) {
  expect_read_back(name, "it's {problem}")
}

test "a problem whose path a spreadsheet would run or split reads back from reports.csv" {
  signs = ["", "'", "=", "-", "+1", "@", ",", ";", "\"", "\t", "\r", "\n", " ", "\u{feff}"]
  for first in signs {
    for second in signs {
      for third in signs {
        name = "{first}{second}{third}a"
        expect_read_back(name, "its folder {name} is a link")
      }
    }
  }
}

test "reports.csv says which revision it was published at" {
  versions = [side("v1", 5), side("v2", 6), Side {}, side("v3", 7)]
  revisions = ledger_of(versions).revisions
  at = each(0..=4)
  expect parse_reports_sheet(reports_sheet(revisions[..at], Map()), revisions)?.revision == at
}

test "a reports.csv that no sync wrote isn't believed" {
  revisions = [added("a.csv"), added("b.csv")]
  sheet = reports_sheet(revisions, Map.of_pairs([("c.csv", "cut short")]))
  altered = each(
    "",
    sheet.trim_end(),
    sheet.replace("\n", "\r\n"),
    sheet.replace("a.csv,yes,,copies/v1.csv\n", ""),
    sheet.replace("cut short", ""),
    sheet.replace("v1", "v2"),
    sheet.replace("yes", "no"),
  )

  expect parse_reports_sheet(altered, revisions) is none
}
