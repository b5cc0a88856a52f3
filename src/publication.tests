import ./steps { ledger_of, side }

test "with no reports, the overall total is zero" {
  expect Publication.of(Ledger.new(), Map()).figures
    == "total,district,activity,amount,households\noverall,,,0,0\n"
}

test "a misspelled district leaves the figures when it's corrected, and the list says why" {
  sheets = Publication.of(ledger_of([side("v1", 5, district: "nroth"), side("v2", 5)]), Map())
  expect sheets.figures.lines()[1..] == [
    "overall,,,5,1",
    "activity,,food,5,1",
    "district,north,,5,1",
    "district and activity,north,food,5,1",
  ]

  cause = "2,1970-01-01T00:00:00.000Z,a.csv,corrected"
  copies = "copies/v1.csv,copies/v2.csv"
  expect sheets.revisions.lines()[5..].join("\n") == """
    {cause},district,north,,0,5,0,1,{copies}
    {cause},district and activity,north,food,0,5,0,1,{copies}
    {cause},district,nroth,,5,0,1,0,{copies}
    {cause},district and activity,nroth,food,5,0,1,0,{copies}
    """
}

test "a correction that changes no figure is still listed" {
  sheets = Publication.of(ledger_of([side("v1", 5), side("v2", 5)]), Map())
  expect sheets.revisions.lines().last()
    == "2,1970-01-01T00:00:00.000Z,a.csv,corrected,,,,,,,,copies/v1.csv,copies/v2.csv"
}

test "each report is listed with what's in force and what's wrong" {
  var problems = Problems()
  problems["b.csv"] = "cut short"
  expect Publication.of(ledger_of([side("v1", 5)]), problems).reports
    == "report,in_force,problem,copy\na.csv,yes,,copies/v1.csv\nb.csv,no,cut short,\n"
}

test "a report that has a problem is still listed as in force" {
  var problems = Problems()
  problems["a.csv"] = "cut short"
  expect Publication.of(ledger_of([side("v1", 5)]), problems).reports
    == "report,in_force,problem,copy\na.csv,yes,cut short,copies/v1.csv\n"
}

test "a name can't run as a formula" {
  sheets = Publication.of(ledger_of([side("v1", 5, district: "=cmd()")]), Map())
  expect csv.rows(sheets.figures, ',')[3][1] == "'=cmd()"
}
