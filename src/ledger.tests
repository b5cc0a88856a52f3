import system
import ./report { Row }

const time = system.FileTime.from_seconds(0)
const stamp = Stamp { inode: 1, size: 1, modified: time, changed: time }

fn food_for(household: Str, amount: Int) -> Side {
  Side {
    version: Version { copy_digest: "{household} {amount}", contribution_digest: "" },
    contribution: Contribution.of([Row { district: "north", activity: "food", household, amount }]),
  }
}

fn replacing(earlier: Side, later: Side) -> Step {
  Step {
    report: "a.csv",
    stamp,
    outcome: :replaced(Replacement { at: Moment.epoch(), earlier, later }),
  }
}

test "a correction lists each total that it changes, once" {
  var ledger = Ledger.new()
  ledger.apply(replacing(Side {}, food_for("h1", 5)))
  ledger.apply(replacing(food_for("h1", 5), food_for("h1", 7)))
  changes = ledger.revisions[1].changes
  expect changes.size == 4
  expect changes[0] == Change {
    scope: Scope {},
    before: Figures { amount: 5, households: 1 },
    after: Figures { amount: 7, households: 1 },
  }
}

test "putting one household in another's place revises no figure" {
  var ledger = Ledger.new()
  ledger.apply(replacing(Side {}, food_for("h1", 5)))
  ledger.apply(replacing(food_for("h1", 5), food_for("h2", 5)))
  expect ledger.revisions[1].changes.is_empty()
  expect ledger.in_force("a.csv") == food_for("h2", 5).version
}

test "a refusal lasts until the next file, and leaves the report in force" {
  var ledger = Ledger.new()
  ledger.apply(replacing(Side {}, food_for("h1", 5)))
  ledger.apply(Step { report: "a.csv", stamp, outcome: :refused("cut short") })
  expect ledger.reports.get("a.csv")
    == Standing { stamp, refusal: "cut short", in_force: food_for("h1", 5).version }
  ledger.apply(Step { report: "a.csv", stamp, outcome: :unchanged })
  expect ledger.reports.get("a.csv")
    == Standing { stamp, refusal: none, in_force: food_for("h1", 5).version }
}

test "only the version in force can be taken back" {
  var ledger = Ledger.new()
  ledger.apply(replacing(Side {}, food_for("h1", 5)))
  expect not ledger.can_apply(replacing(Side {}, food_for("h1", 5)))
  expect not ledger.can_apply(replacing(food_for("h1", 6), Side {}))
  expect ledger.can_apply(replacing(food_for("h1", 5), Side {}))
}
