// What one report adds to each total.
import bytes { Bytes }
import ./report { Row }

// Names one total. A part that's none stands for every district, or every activity.
pub data Scope { district: Text? = none, activity: Text? = none }

// A report's part of one total.
pub data Share { amount: i128 = 0, households: Set<Text> = Set() }

// A report that's been withdrawn, or not yet sent, has the empty contribution.
pub data Contribution { shares: Map<Scope, Share> = Map() }
pub Contribution is Bytes { is_saved = true }

pub spec fn Scope.covers(self, row: Row) -> Bool {
  (@district is none or @district == row.district)
    and (@activity is none or @activity == row.activity)
}

pub fn Scope.has_odd_spaces(self) -> Bool {
  report.has_odd_spaces(@district else "") or report.has_odd_spaces(@activity else "")
}

pub fn Scope.single_spaced(self) -> Scope {
  Scope {
    district: @district.map(name => report.single_spaced(name)),
    activity: @activity.map(name => report.single_spaced(name)),
  }
}

pub fn Contribution.has_odd_spaces(self) -> Bool {
  @shares.any((scope, share) => {
    scope.has_odd_spaces() or share.households.any(code => report.has_odd_spaces(code))
  })
}

pub spec fn Contribution.amount(self, scope: Scope) -> Int {
  if @shares.get(scope) is some(share) { share.amount } else { 0 }
}

pub spec fn Contribution.includes(self, scope: Scope, household: Text) -> Bool {
  @shares.get(scope) is some(share) and share.households.has(household)
}

// Whether this has, for every total, the amounts and the households of just the rows that it
// covers.
pub spec fn Contribution.sums_up(self, rows: [Row]) -> Bool {
  (every scope: Scope {
    @amount(scope) == rows.sum(row => if scope.covers(row) { row.amount } else { 0 })
  })
    and every scope: Scope, household: Text {
      @includes(scope, household)
        == rows.any(row => scope.covers(row) and row.household == household)
    }
}

pub fn Contribution.of(rows: [Row]) -> Contribution {
  claim result.sums_up(rows)

  var contribution = Contribution {}
  for at, row in rows {
    invariant contribution.sums_up(rows[..at])

    contribution.add(Scope {}, row)
    contribution.add(Scope { district: row.district }, row)
    contribution.add(Scope { activity: row.activity }, row)
    contribution.add(Scope { district: row.district, activity: row.activity }, row)
  }

  contribution
}

fn Contribution.add(edit self, scope: Scope, row: Row) {
  edit share = @shares.get_or_insert(scope, Share {})
  share.amount += row.amount
  share.households.add(row.household)
}

test "a row counts in four totals, and a household once in each" {
  contribution = Contribution.of([
    Row { district: "north", activity: "food", household: "h1", amount: 1 },
    Row { district: "north", activity: "food", household: "h1", amount: 2 },
    Row { district: "north", activity: "water", household: "h2", amount: 4 },
  ])

  both = Share { amount: 7, households: Set.of(["h1", "h2"]) }
  food = Share { amount: 3, households: Set.of(["h1"]) }
  water = Share { amount: 4, households: Set.of(["h2"]) }
  expect contribution.shares == Map.of_pairs([
    (Scope {}, both),
    (Scope { district: "north" }, both),
    (Scope { activity: "food" }, food),
    (Scope { activity: "water" }, water),
    (Scope { district: "north", activity: "food" }, food),
    (Scope { district: "north", activity: "water" }, water),
  ])
}
