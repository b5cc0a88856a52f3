import ./steps { replacing, sample_stamp, side }

const first = side("v1", 5)

test "a correction lists each total that it changes, once" {
  var ledger = Ledger.new()
  ledger.apply(replacing(Side {}, first))
  ledger.apply(replacing(first, side("v2", 7)))
  changes = ledger.revisions[1].changes
  expect changes.size == 4
  expect changes[0] == Change {
    scope: Scope {},
    before: Figures { amount: 5, households: 1 },
    after: Figures { amount: 7, households: 1 },
  }
}

test "putting one household in another's place revises no figure" {
  moved = side("v2", 5, household: "h2")
  var ledger = Ledger.new()
  ledger.apply(replacing(Side {}, first))
  ledger.apply(replacing(first, moved))
  expect ledger.revisions[1].changes.is_empty()
  expect ledger.in_force("a.csv") == moved.version
}

test "a refusal lasts until the next file, and leaves the report in force" {
  stamp = sample_stamp
  var ledger = Ledger.new()
  ledger.apply(replacing(Side {}, first))
  ledger.apply(Step { report: "a.csv", stamp, outcome: :refused("cut short") })
  expect ledger.reports.get("a.csv")
    == Standing { stamp, refusal: "cut short", in_force: first.version }
  ledger.apply(Step { report: "a.csv", stamp, outcome: :unchanged })
  expect ledger.reports.get("a.csv") == Standing { stamp, refusal: none, in_force: first.version }
}

test "only the version in force can be taken back" {
  var ledger = Ledger.new()
  ledger.apply(replacing(Side {}, first))
  expect not ledger.can_apply(replacing(Side {}, first))
  expect not ledger.can_apply(replacing(side("v2", 6), Side {}))
  expect ledger.can_apply(replacing(first, Side {}))
}
