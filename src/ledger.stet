// All that the keeper remembers. It changes only by whole steps, each about one report, so
// replaying the steps that were saved always gives the same ledger.
import bytes { Bytes }
import ./contribution { Contribution, Scope }
import ./inbox { Stamp }
import ./totals { Figures, Totals }

// An accepted version of a report, by the SHA-256 of its captured copy and of its contribution.
pub data Version { copy_digest: Text, contribution_digest: Text }

// The outcome of reading one file, which had this stamp.
pub data Step { report: Text, stamp: Stamp, outcome: Outcome }

pub type Outcome =
  | unchanged
  | refused(reason: Text)
  | replaced(Replacement)
  | waiting(reason: Text)  // It's valid, but is refused for as long as a twin is in force.

pub data Replacement { at: Moment, earlier: Side, later: Side }

// Whether it counts the copy in force again. No file is read for that.
pub fn Replacement.is_recount(self) -> Bool {
  @earlier.version?.copy_digest == @later.version?.copy_digest
}

// One side of a replacement. It's empty before a new report, and after a withdrawal.
pub data Side { version: Version? = none, contribution: Contribution = Contribution {} }

// What's known of one report. All but `in_force` is about the file that was read last.
pub data Standing { stamp: Stamp, refusal: Text?, in_force: Version?, is_waiting: Bool = false }

// The effect of one replacement.
pub data Revision {
  at: Moment,
  report: Text,
  earlier: Version?,
  later: Version?,
  changes: List<Change>,
}

pub fn Revision.action(self) -> Str {
  if @earlier is none { "added" } else if @later is none { "withdrawn" } else { "corrected" }
}

pub spec fn version_after(revisions: [Revision], report: Text) -> Version? {
  last = revisions.last() else return none
  if last.report == report {
    last.later
  } else {
    version_after(revisions[..revisions.size - 1], report)
  }
}

// The version of each report that these revisions leave in force.
pub fn in_force_after(revisions: [Revision]) -> Map<Text, Version> {
  claim every report: Text { result.get(report) == version_after(revisions, report) }

  var in_force = Map<Text, Version>()
  for revision in revisions {
    match revision.later {
      some(version) => in_force[revision.report] = version
      none => in_force.swap_remove(revision.report)
    }
  }

  in_force
}

pub data Change { scope: Scope, before: Figures, after: Figures }

pub type Ledger {
  pub readonly totals: Totals,
  pub readonly reports: Map<Text, Standing> = Map(),
  pub readonly revisions: List<Revision> = [],
}
  // Rule 5. No method changes a figure without a revision that says so, or rewrites the list.
  claim every method {
    if @revisions == old @revisions {
      every scope: Scope { @totals.figures(scope) == (old @totals).figures(scope) }
    } else {
      @revisions.last() is some(revision)
        and @revisions == old @revisions + [revision]
        and lists_differences(revision.changes, old @totals, @totals)
    }
  }

pub Step is Bytes { is_saved = true }
pub Ledger is Bytes { is_saved = true }

// What each version contributes. The ledger only has the versions' names, so its claims are about
// any such table that its steps agree with.
pub type Contributions = Map<Version, Contribution>

pub spec fn contribution_of(known: Contributions, version: Version?) -> Contribution {
  if version is some(name) and known.get(name) is some(contribution) {
    contribution
  } else {
    Contribution {}
  }
}

// Whether a replacement takes back and adds just what its two versions contribute.
pub spec fn Outcome.agrees_with(self, known: Contributions) -> Bool {
  :replaced(Replacement { earlier, later, .. }) = self else return true
  identical(earlier.contribution, contribution_of(known, earlier.version))
    and identical(later.contribution, contribution_of(known, later.version))
}

// Whether a replacement takes back this version, and puts another in its place.
pub spec fn Outcome.starts_from(self, in_force: Version?) -> Bool {
  :replaced(Replacement { earlier, later, .. }) = self else return true
  earlier.version == in_force and later.version != in_force
}

pub spec fn Ledger.accepted(self, known: Contributions) -> [Contribution] {
  @reports.values().map(standing => contribution_of(known, standing.in_force))
}

// Rule 1. Whether every total equals a fresh count of the versions that are in force.
pub spec fn Ledger.is_balanced(self, known: Contributions) -> Bool {
  @totals.equal_fresh_count(@accepted(known))
}

// Whether the revisions alone say what's in force, so that the first so many say what was then.
pub spec fn Ledger.is_traced(self) -> Bool {
  every report: Text { @in_force(report) == version_after(@revisions, report) }
}

pub fn Ledger.new() -> Ledger {
  claim result.is_traced()
  claim every known: Contributions { result.is_balanced(known) }

  Ledger { totals: Totals.new() }
}

pub fn Ledger.in_force(self, report: Str) -> Version? { @reports.get(report)?.in_force }

pub spec fn Ledger.has_read(self, report: Text, stamp: Stamp) -> Bool {
  @reports.get(report)?.stamp == stamp
}

// Whether it has ever been in force, since only then does a revision name it.
pub spec fn Ledger.has_revised(self, report: Text) -> Bool {
  @revisions.any(revision => revision.report == report)
}

pub fn Ledger.ever_in_force(self) -> Set<Text> {
  claim every report: Text { result.has(report) == @has_revised(report) }

  Set.of(@revisions.map(revision => copy revision.report))
}

// A replacement has to take back the version that's in force, so it can't be applied twice.
pub fn Ledger.can_apply(self, step: Step) -> Bool {
  // While the totals are right, they never stand in the way of a correction.
  claim every known: Contributions {
    if @is_balanced(known) and step.outcome.agrees_with(known) {
      result == step.outcome.starts_from(@in_force(step.report))
    }
  }

  :replaced(replacement) = step.outcome else return true
  replacement.earlier.version == @in_force(step.report)
    and replacement.later.version != replacement.earlier.version
    and @totals.can_subtract(replacement.earlier.contribution)
}

pub fn Ledger.apply(edit self, step: Step) {
  require @can_apply(step)

  // Rule 1. The totals stay equal to a fresh count of the versions in force.
  claim every known: Contributions {
    if (old self).is_balanced(known) and step.outcome.agrees_with(known) { @is_balanced(known) }
  }

  // Rule 3. Unless the file was accepted, the earlier version and the totals stay as they were.
  claim if step.outcome is not :replaced(_) {
    @in_force(step.report) == (old self).in_force(step.report)
      and identical(@totals, old @totals)
      and @revisions == old @revisions
  }

  claim every other: Text {
    other == step.report or @in_force(other) == (old self).in_force(other)
  }

  // The file is noted as read, along with why it was refused. A recount doesn't lift a refusal.
  claim @has_read(step.report, step.stamp)
  claim @reports.get(step.report)?.refusal == match step.outcome {
    :refused(reason) | :waiting(reason) => some(reason)
    :replaced(replacement) if replacement.is_recount() => (old @reports).get(step.report)?.refusal
    else => none
  }

  claim every other: Text {
    other == step.report or @reports.get(other) == (old @reports).get(other)
  }

  // Rule 4. A replacement is made in full, and can't be made again.
  claim if step.outcome is :replaced(replacement) {
    @in_force(step.report) == replacement.later.version
      and @totals.follow_from(
        old @totals,
        replacement.earlier.contribution,
        replacement.later.contribution,
      )
      and not @can_apply(step)
  }

  // Rule 5. It adds one revision, which names the report and has every figure that changed.
  claim if step.outcome is :replaced(_) {
    @revisions.last() is some(revision)
      and @revisions == old @revisions + [revision]
      and revision.report == step.report
      and revision.earlier == (old self).in_force(step.report)
      and revision.later == @in_force(step.report)
      and lists_differences(revision.changes, old @totals, @totals)
  }

  // Rule 10.
  claim if (old self).is_traced() { @is_traced() }

  var standing = Standing { stamp: step.stamp, refusal: none, in_force: @in_force(step.report) }
  match step.outcome {
    :unchanged => {}
    :refused(reason) => standing.refusal = reason
    :waiting(reason) => {
      standing.refusal = reason
      standing.is_waiting = true
    }
    :replaced(replacement) => {
      Replacement { at, earlier, later } = replacement
      if replacement.is_recount() { standing.refusal = @reports.get(step.report)?.refusal }
      standing.in_force = later.version
      changes = revise(edit @totals, earlier.contribution, later.contribution)
      @revisions.push(Revision {
        at,
        report: step.report,
        earlier: earlier.version,
        later: later.version,
        changes,
      })
    }
  }

  @reports[step.report] = standing
}

spec fn is_difference(change: Change, before: Totals, after: Totals) -> Bool {
  change.before == before.figures(change.scope)
    and change.after == after.figures(change.scope)
    and change.before != change.after
}

spec fn lists_differences(changes: [Change], before: Totals, after: Totals) -> Bool {
  (every change in changes { is_difference(change, before, after) }) and every scope: Scope {
    before.figures(scope) == after.figures(scope) or changes.any(change => change.scope == scope)
  }
}

fn revise(edit running: Totals, earlier: Contribution, later: Contribution) -> List<Change> {
  proved require running.can_subtract(earlier)
  claim running.follow_from(old running, earlier, later)
  claim lists_differences(result, old running, running)

  scopes =
    earlier.shares.keys() + later.shares.keys().filter(scope => not earlier.shares.has(scope))
  before = scopes.map(scope => running.figures(scope))
  running.replace(earlier, later)
  prove every scope: Scope {
    scopes.has(scope) or (old running).figures(scope) == running.figures(scope)
  }

  var changes = List<Change>()
  for at, scope in scopes {
    invariant every change in changes { is_difference(change, old running, running) }
    invariant every done in scopes[..at] {
      (old running).figures(done) == running.figures(done)
        or changes.any(change => change.scope == done)
    }

    after = running.figures(scope)
    if after != before[at] { changes.push(Change { scope, before: before[at], after }) }
  }

  changes
}

// Rules 1 and 2, of the figures that get published. Each amount is the sum over the reports in
// force, and its households are those that any of them includes, once each.
pub proof fn figures_are_a_fresh_count(ledger: Ledger, known: Contributions, scope: Scope) {
  require ledger.is_balanced(known)

  spec published = ledger.totals.all_figures().get(scope) else Figures {}
  spec households = ledger.totals.households(scope)
  claim published.amount == ledger.accepted(known).sum(report => report.amount(scope))
  claim published.households == households.size
  claim every household: Text {
    households.count(each => each == household)
      == if ledger.accepted(known).any(report => report.includes(scope, household)) { 1 } else { 0 }
  } by {
    totals.each_household_counts_once(ledger.totals, ledger.accepted(known), scope, household)
  }
}
