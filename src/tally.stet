// A period's totals at some revision. The revisions say which versions were in force, and those
// versions' stored contributions say how they were counted then.
import ./archive
import ./books { Books }
import ./contribution { Contribution, Scope }
import ./ledger { Contributions, Revision, Version, contribution_of, in_force_after, version_after }
import ./merges { Merges, other_totals_are_unchanged }
import ./period { Period }
import ./totals { Figures, Totals }

pub type Tally {
  pub readonly totals: Totals,
  pub readonly merges: Merges,
  counted: Map<Text, Version> = Map(),
}

// Whether it counts just the period's reports, in the versions that these revisions leave in force.
pub spec fn Tally.stands_after(self, revisions: [Revision], period: Period) -> Bool {
  every report: Text {
    @counted.get(report)
      == if period.includes(report) { version_after(revisions, report) } else { none }
  }
}

// Whether every total equals a fresh count of those versions, with the districts merged.
pub spec fn Tally.is_balanced(self, known: Contributions) -> Bool {
  reports = @counted.values().map(version => contribution_of(known, version))
  (every scope: Scope {
    @totals.amount(scope) == reports.sum(report => @merges.amount(report, scope))
  })
    and every scope: Scope, household: Text {
      @totals.mentions(scope, household)
        == reports.count(report => @merges.includes(report, scope, household))
    }
}

// Rule 13. A total that no merge names is a plain count of those versions, as they all are if there
// are no merges.
pub proof fn unnamed_totals_are_a_plain_count(tally: Tally, known: Contributions, scope: Scope) {
  require tally.is_balanced(known), not tally.merges.names(scope)

  spec reports = tally.counted.values().map(version => contribution_of(known, version))
  claim tally.totals.amount(scope) == reports.sum(report => report.amount(scope)) by {
    prove every report in reports {
      tally.merges.amount(report, scope) == report.amount(scope)
    } by {
      other_totals_are_unchanged(tally.merges, report, scope)
    }
  }

  claim every household: Text {
    tally.totals.mentions(scope, household)
      == reports.count(report => report.includes(scope, household))
  } by {
    prove every report in reports {
      tally.merges.includes(report, scope, household) == report.includes(scope, household)
    } by {
      other_totals_are_unchanged(tally.merges, report, scope)
    }
  }
}

// Counts the period's reports that these revisions leave in force, and reads no other version.
pub fn Tally.after(revisions: [Revision], period: Period, merges: Merges, books: Books) -> Tally {
  // Rule 10.
  claim if succeeds {
    result.stands_after(revisions, period) and identical(result.merges, merges)
  }

  claim every known: Contributions {
    if succeeds and archive.agrees_with(known) { result.is_balanced(known) }
  }

  // Rule 12.
  claim before archive.read_contribution(_, version) {
    any report: Text {
      period.includes(report) and version_after(revisions, report) == version
    }
  }

  var tally = Tally { totals: Totals.new(), merges }
  in_force = in_force_after(revisions)
  for report, version in in_force {
    invariant every other: Text {
      tally.counted.get(other)
        == if period.includes(other) and not _rest.has(other) { in_force.get(other) } else { none }
    }

    invariant every known: Contributions {
      if archive.agrees_with(known) { tally.is_balanced(known) }
    }

    if period.includes(report) { tally.replace(report, version, books) }
  }

  tally
}

// What one revision, counted from 1, did to one of a period's totals.
pub data Movement { revision: Size, before: Figures, after: Figures }

// Whether each one begins where the one before it ended, and comes later.
pub spec fn lead(movements: [Movement], from: Figures, to: Figures) -> Bool {
  (movements.first()?.before else to) == from
    and (movements.last()?.after else from) == to
    and every at in 1..movements.size {
      movements[at - 1].after == movements[at].before
        and movements[at - 1].revision < movements[at].revision
    }
}

// Goes on from the revision `since` to the last, and returns each that changed this total.
pub fn Tally.follow(
  edit self,
  revisions: [Revision],
  since: Size,
  period: Period,
  scope: Scope,
  books: Books,
) -> List<Movement> {
  require since <= revisions.size
  proved require @stands_after(revisions[..since], period)

  // Rule 11.
  claim if succeeds {
    lead(result, (old @totals).figures(scope), @totals.figures(scope))
  }

  claim if succeeds {
    @stands_after(revisions, period) and identical(@merges, old @merges)
  }

  claim every known: Contributions {
    if succeeds and (old self).is_balanced(known) and archive.agrees_with(known) {
      @is_balanced(known)
    }
  }

  // No report is blamed unless it's the period's, and was revised since.
  claim if succeeds {
    every movement in result {
      since < movement.revision <= revisions.size
        and period.includes(revisions[movement.revision - 1].report)
        and movement.before != movement.after
    }
  }

  var found = List<Movement>()
  for index in since..revisions.size {
    revision = revisions[index]
    if not period.includes(revision.report) { continue }
    before = @totals.figures(scope)
    @replace(revision.report, revision.later, books)
    after = @totals.figures(scope)
    if after != before { found.push(Movement { revision: index + 1, before, after }) }
  }

  found
}

// `later` is none for a withdrawal.
fn Tally.replace(edit self, report: Text, later: Version?, books: Books) {
  claim if succeeds {
    every other: Text {
      @counted.get(other) == if other == report { later } else { (old @counted).get(other) }
    }
  }

  claim every known: Contributions {
    if succeeds and (old self).is_balanced(known) and archive.agrees_with(known) {
      @is_balanced(known)
    }
  }

  taken_back = @merges.apply(contribution_or_nothing(books, @counted.get(report)))
  added = @merges.apply(contribution_or_nothing(books, later))
  if not @totals.can_subtract(taken_back) { panic("it was added when it came into force") }
  @totals.replace(taken_back, added)
  if later is some(version) { @counted[report] = version } else { @counted.swap_remove(report) }
}

fn contribution_or_nothing(books: Books, version: Version?) -> Contribution {
  if version is some(stored) { archive.read_contribution(books, stored) } else { Contribution {} }
}
