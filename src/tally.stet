// A period's totals at some revision. The revisions say which versions were in force, and those
// versions' stored contributions say how they were counted then.
import ./archive { Archive }
import ./contribution { Contribution, Scope }
import ./ledger { Revision, Version, in_force_after }
import ./period { Period }
import ./totals { Figures, Totals }

pub type Tally { pub readonly totals: Totals, counted: Map<Text, Version> = Map() }

// Counts the period's reports that these revisions leave in force, and reads no other version.
pub fn Tally.after(revisions: [Revision], period: Period, kept: Archive) -> Tally {
  var tally = Tally { totals: Totals.new() }
  for report, version in in_force_after(revisions) {
    if period.includes(report) { tally.replace(report, version, kept) }
  }

  tally
}

// What one revision, counted from 1, did to one of a period's totals.
pub data Movement { revision: Size, before: Figures, after: Figures }

// Each revision after `since` that changed this total, oldest first.
pub fn movements(
  revisions: [Revision],
  since: Size,
  period: Period,
  scope: Scope,
  kept: Archive,
) -> List<Movement> {
  require since <= revisions.size

  var tally = Tally.after(revisions[..since], period, kept), found = List<Movement>()
  for index in since..revisions.size {
    revision = revisions[index]
    if not period.includes(revision.report) { continue }
    before = tally.totals.figures(scope)
    tally.replace(revision.report, revision.later, kept)
    after = tally.totals.figures(scope)
    if after != before { found.push(Movement { revision: index + 1, before, after }) }
  }

  found
}

// `later` is none for a withdrawal.
fn Tally.replace(edit self, report: Text, later: Version?, kept: Archive) {
  taken_back = read_contribution(kept, @counted.get(report))
  added = read_contribution(kept, later)
  if not @totals.can_subtract(taken_back) { panic("it was added when it came into force") }
  @totals.replace(taken_back, added)
  if later is some(version) { @counted[report] = version } else { @counted.swap_remove(report) }
}

fn read_contribution(kept: Archive, version: Version?) -> Contribution {
  if version is some(stored) { kept.contribution(stored) } else { Contribution {} }
}
