// The running totals. Replacing a report takes time in proportion to that report alone.
import bytes { Bytes }
import ./contribution { Contribution, Scope, Share }
import ./report

// What's published of one total.
pub data Figures { amount: i128 = 0, households: Size = 0 }

type Total {
  amount: i128 = 0,
  // How many reports include each household, so that it stays until the last of them goes.
  mentions: Map<Text, Int> = Map(),
}
  claim every _, count in @mentions { count > 0 }

pub type Totals { by_scope: Map<Scope, Total> = Map() }
pub Totals is Bytes { is_saved = true }
pub Total is Bytes

pub fn Totals.new() -> Totals {
  claim result.equal_fresh_count([])

  Totals {}
}

pub spec fn Totals.amount(self, scope: Scope) -> Int {
  if @by_scope.get(scope) is some(total) { total.amount } else { 0 }
}

pub spec fn Totals.mentions(self, scope: Scope, household: Text) -> Int {
  if @by_scope.get(scope) is some(total) { total.mentions_of(household) } else { 0 }
}

// The households that a total counts. Each is there once.
pub spec fn Totals.households(self, scope: Scope) -> [Text] {
  if @by_scope.get(scope) is some(total) { total.mentions.keys() } else { [] }
}

pub spec fn Totals.equal_fresh_count(self, reports: [Contribution]) -> Bool {
  (every scope: Scope {
    @amount(scope) == reports.sum(report => report.amount(scope))
  })
    and every scope: Scope, household: Text {
      @mentions(scope, household) == reports.count(report => report.includes(scope, household))
    }
}

pub fn Totals.figures(self, scope: Scope) -> Figures {
  claim result.amount == @amount(scope) and result.households == @households(scope).size

  total = @by_scope.get(scope) else return Figures {}
  Figures { amount: total.amount, households: total.mentions.size }
}

// Every total that a report has ever added to.
pub fn Totals.all_figures(self) -> Map<Scope, Figures> {
  claim every scope: Scope { (result.get(scope) else Figures {}) == @figures(scope) }

  Map.of(@by_scope.keys(), scope => (scope, @figures(scope)))
}

// Whether they count a name that has odd spaces. Every household is in the overall total.
pub fn Totals.has_odd_spaces(self) -> Bool {
  overall = @by_scope.get(Scope {}) else return false
  overall.mentions.any((code, _) => report.has_odd_spaces(code))
    or @by_scope.any((scope, total) => not total.mentions.is_empty() and scope.has_odd_spaces())
}

// Whether every household of `contribution` is counted, so that it can be taken back.
pub fn Totals.can_subtract(self, contribution: Contribution) -> Bool {
  claim result == every scope: Scope, household: Text {
    if contribution.includes(scope, household) { @mentions(scope, household) > 0 }
  }

  every scope, share in contribution.shares {
    share.households.all(household => @is_counted(scope, household))
  }
}

fn Totals.is_counted(self, scope: Scope, household: Text) -> Bool {
  claim result == (@mentions(scope, household) > 0)

  @by_scope.get(scope) is some(total) and total.mentions.has(household)
}

// Whether these are the totals `before`, less `earlier` and plus `later`.
pub spec fn Totals.follow_from(
  self,
  before: Totals,
  earlier: Contribution,
  later: Contribution,
) -> Bool {
  (every scope: Scope {
    @amount(scope) == before.amount(scope) - earlier.amount(scope) + later.amount(scope)
  })
    and every scope: Scope, household: Text {
      @mentions(scope, household)
        == before.mentions(scope, household)
          - one_if(earlier.includes(scope, household))
          + one_if(later.includes(scope, household))
    }
}

// Subtracts a report's old contribution and adds its new one.
pub fn Totals.replace(edit self, earlier: Contribution, later: Contribution) {
  proved require @can_subtract(earlier)
  claim @follow_from(old self, earlier, later)
  claim every scope: Scope {
    earlier.shares.has(scope)
      or later.shares.has(scope)
      or @figures(scope) == (old self).figures(scope)
  }

  @subtract(earlier)
  @add(later)
}

fn Totals.add(edit self, contribution: Contribution) {
  claim every scope: Scope {
    @amount(scope) == (old self).amount(scope) + contribution.amount(scope)
  }

  claim every scope: Scope, household: Text {
    @mentions(scope, household)
      == (old self).mentions(scope, household) + one_if(contribution.includes(scope, household))
  }

  claim every scope: Scope {
    contribution.shares.has(scope) or @figures(scope) == (old self).figures(scope)
  }

  for scope, share in contribution.shares {
    invariant every other: Scope {
      contribution.shares.has(other) or @figures(other) == (old self).figures(other)
    }

    invariant every other: Scope {
      @amount(other)
        == (old self).amount(other)
          + (if _rest.has(other) { 0 } else { contribution.amount(other) })
    }

    invariant every other: Scope, household: Text {
      @mentions(other, household)
        == (old self).mentions(other, household)
          + one_if(not _rest.has(other) and contribution.includes(other, household))
    }

    @by_scope.get_or_insert(scope, Total {}).add(share)
  }
}

fn Totals.subtract(edit self, contribution: Contribution) {
  proved require @can_subtract(contribution)
  claim every scope: Scope {
    @amount(scope) == (old self).amount(scope) - contribution.amount(scope)
  }

  claim every scope: Scope, household: Text {
    @mentions(scope, household)
      == (old self).mentions(scope, household) - one_if(contribution.includes(scope, household))
  }

  claim every scope: Scope {
    contribution.shares.has(scope) or @figures(scope) == (old self).figures(scope)
  }

  for scope, share in contribution.shares {
    invariant every other: Scope {
      contribution.shares.has(other) or @figures(other) == (old self).figures(other)
    }

    invariant every other: Scope {
      @amount(other)
        == (old self).amount(other)
          - (if _rest.has(other) { 0 } else { contribution.amount(other) })
    }

    invariant every other: Scope, household: Text {
      @mentions(other, household)
        == (old self).mentions(other, household)
          - one_if(not _rest.has(other) and contribution.includes(other, household))
    }

    prove every household in share.households {
      contribution.includes(scope, household) and @mentions(scope, household) > 0
    }

    @by_scope.get_or_insert(scope, Total {}).subtract(share)
  }
}

spec fn one_if(condition: Bool) -> Int {
  if condition { 1 } else { 0 }
}

spec fn Total.mentions_of(self, household: Text) -> Int { @mentions.get(household) else 0 }

fn Total.add(edit self, share: Share) {
  claim @amount == old @amount + share.amount
  claim every household: Text {
    @mentions_of(household)
      == (old self).mentions_of(household) + one_if(share.households.has(household))
  }

  @amount += share.amount
  for household in share.households { @mentions.get_or_insert(household, 0) += 1 }
}

fn Total.subtract(edit self, share: Share) {
  proved require every household in share.households { @mentions.has(household) }
  claim @amount == old @amount - share.amount
  claim every household: Text {
    @mentions_of(household)
      == (old self).mentions_of(household) - one_if(share.households.has(household))
  }

  @amount -= share.amount
  for household in share.households {
    edit count = @mentions.get(household) else panic("the household is counted")
    if count > 1 { count -= 1 } else { @mentions.swap_remove(household) }
  }
}

// Rule 2. Nobody who was helped is left out of a total, counted twice in it, or made up.
pub proof fn each_household_counts_once(
  totals: Totals,
  reports: [Contribution],
  scope: Scope,
  household: Text,
) {
  require totals.equal_fresh_count(reports)
  claim totals.households(scope).count(each => each == household)
    == one_if(reports.any(report => report.includes(scope, household)))
}
