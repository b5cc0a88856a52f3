import ./report { Row }

fn food_for(households: [Str], amount: Int = 1) -> Contribution {
  Contribution.of(households.map(household => {
    Row { district: "north", activity: "food", household, amount }
  }))
}

test "a household stays counted until the last report that includes it goes" {
  var totals = Totals.new()
  (january, february) = (food_for(["h1", "h2"]), food_for(["h1"]))
  totals.replace(Contribution {}, january)
  totals.replace(Contribution {}, february)
  expect totals.figures(Scope {}) == Figures { amount: 3, households: 2 }
  totals.replace(january, Contribution {})
  expect totals.figures(Scope {}) == Figures { amount: 1, households: 1 }
  totals.replace(february, Contribution {})
  expect totals.figures(Scope {}) == Figures {}
}

test "what was never added can't be subtracted" {
  var totals = Totals.new()
  expect not totals.can_subtract(food_for(["h1"]))
  totals.replace(Contribution {}, food_for(["h1"]))
  expect totals.can_subtract(food_for(["h1"]))
  expect not totals.can_subtract(food_for(["h1", "h2"]))
}

test "the largest amounts add up exactly, and are saved exactly" {
  var totals = Totals.new()
  for _ in 0..4 {
    totals.replace(Contribution {}, food_for(["h1"], Int.max_value()))
  }

  expect bytes.try_decode<Totals>(bytes.encode(totals)) is some(saved)
    and "{saved.figures(Scope {}).amount}" == "36893488147419103228"
}
