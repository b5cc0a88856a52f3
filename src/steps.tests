// Builds the steps of one report, a.csv, for the tests that apply them without a sync.
import system
import ./contribution { Contribution }
import ./inbox { Stamp }
import ./ledger { Ledger, Replacement, Side, Step, Version }
import ./report { Row }

const time = system.FileTime.from_seconds(0)
pub const sample_stamp = Stamp { inode: 1, size: 1, modified: time, changed: time }

// A version with one row of food. Both of its files have this digest.
pub fn side(digest: Str, amount: Int, district: Str = "north", household: Str = "h1") -> Side {
  Side {
    version: Version { copy_digest: digest, contribution_digest: digest },
    contribution: Contribution.of([Row { district, activity: "food", household, amount }]),
  }
}

pub fn replacing(earlier: Side, later: Side) -> Step {
  Step {
    report: "a.csv",
    stamp: sample_stamp,
    outcome: :replaced(Replacement { at: Moment.epoch(), earlier, later }),
  }
}

// The ledger after each of these has taken the place of the one before.
pub fn ledger_of(versions: [Side]) -> Ledger {
  var ledger = Ledger.new(), earlier = Side {}
  for later in versions {
    ledger.apply(replacing(earlier, later))
    earlier = later
  }

  ledger
}
