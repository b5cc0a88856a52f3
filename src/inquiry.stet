// Answers questions about a period from the books, which it only reads.
import error
import io
import system
import unicode
import ./archive
import ./books { Books }
import ./contribution { Scope }
import ./last_sync { LastSync }
import ./ledger { Ledger, Revision, in_force_after, version_after }
import ./merges { Merges }
import ./period { Period, dating_of }
import ./publication
import ./sheets { before_and_after, new_sheet }
import ./tally { Movement, Tally }
import ./totals { Figures }

// The sheet may be incomplete if there are any doubts.
pub data Answer { sheet: Text, doubts: List<Doubt> }

pub type Doubt = undated(report: Text) | problem(path: Text, reason: Text) | unfinished_sync

pub fn Doubt.log(self) {
  match self {
    :undated(report) => {
      months: LogLine = if dating_of(report) is :no_month { "no month" } else { "different months" }
      Log.line("keeper: {report}: it's undated, since its path has {months}, so it's left out")
    }
    :problem(path, reason) => Log.line("keeper: {path}: {system.unquoted_line(reason)}")
    :unfinished_sync => {
      Log.line("keeper: the last sync didn't finish, so reports may be missing: run it again")
    }
  }
}

// The period's figures just after the revision `at`, or else the latest.
pub fn figures(books: Books, period: Period, merges: Merges, at: Size?) -> Answer {
  // Rule 12.
  claim never uses files except [files.read, io.lock, io.File.lock, io.sync_tree]
  claim before archive.read_copy(_, version) {
    archive.read_stored_contribution(_, version) failed _
  }

  // Rule 10. The sheet has the totals that were counted from just the revisions that it names.
  claim if succeeds {
    any Books.read_lasting_ledger(_) returned ledger {
      any publication.figures_sheet(all, named) returned sheet {
        sheet == result.sheet
          and named is some(shown)
          and shown == (at else ledger.revisions.size)
          and shown <= ledger.revisions.size
          and any Tally.after(_, _, _, _) returned counted {
            counted.stands_after(ledger.revisions[..shown], period)
              and identical(counted.merges, merges)
              and every scope: Scope {
                (all.get(scope) else Figures {}) == counted.totals.figures(scope)
              }
          }
      }
    }
  }

  // Rule 7.
  claim if succeeds {
    any Books.read_lasting_ledger(_) returned ledger {
      accounts_for_reports(
        result.doubts,
        ledger.revisions[..(at else ledger.revisions.size)],
        period,
      )
    }
  }

  claim if succeeds and at is none {
    any LastSync.read(_, _) returned left { accounts_for_problems(result.doubts, left, period) }
  }

  // The archive is only added to, so a keeper can go on while the contributions are counted.
  turn = books.pause_changes()
  ledger = books.read_lasting_ledger()
  problems = if at is none { problems_in(period, LastSync.read(books, ledger)) } else { [] }
  _ = take turn

  shown = at else ledger.revisions.size
  check_reached(ledger, shown)
  check_districts(merges.targets.keys(), ledger.totals.all_figures().keys())
  revisions = ledger.revisions[..shown]
  counted = Tally.after(revisions, period, merges, books)
  Answer {
    sheet: publication.figures_sheet(counted.totals.all_figures(), shown),
    doubts: undated_reports(revisions, period) + problems,
  }
}

// How one of the period's totals has moved since a revision. `typed` has its names as they were
// given.
pub fn why(books: Books, period: Period, merges: Merges, since: Size, typed: Scope) -> Answer {
  // Rule 12.
  claim never uses files except [files.read, io.lock, io.File.lock, io.sync_tree]
  claim before archive.read_copy(_, version) {
    archive.read_stored_contribution(_, version) failed _
  }

  // Rule 11. The sheet has the movements of the period's total from that revision to the latest.
  claim if succeeds {
    any Books.read_lasting_ledger(_) returned ledger {
      any Tally.follow(_, revisions, first, months, _, _) returned moved {
        revisions == ledger.revisions
          and first == since
          and months == period
          and Tally.after(_, _, merges, _) returned _
          and movements_sheet(moved, ledger.revisions) returned result.sheet
      }
    }
  }

  // Rule 7.
  claim if succeeds {
    (any Books.read_lasting_ledger(_) returned ledger {
      accounts_for_reports(result.doubts, ledger.revisions, period)
    })
      and any LastSync.read(_, _) returned left {
        accounts_for_problems(result.doubts, left, period)
      }
  }

  turn = books.pause_changes()
  ledger = books.read_lasting_ledger()
  problems = problems_in(period, LastSync.read(books, ledger))
  _ = take turn

  check_reached(ledger, since)
  ever_counted = ledger.totals.all_figures().keys()
  check_districts(merges.targets.keys(), ever_counted)
  scope = find_total(typed, merges, ever_counted.map(had => merges.shown_in(had)))
  var counted = Tally.after(ledger.revisions[..since], period, merges, books)
  moved = counted.follow(ledger.revisions, since, period, scope, books)
  Answer {
    sheet: movements_sheet(moved, ledger.revisions),
    doubts: undated_reports(ledger.revisions, period) + problems,
  }
}

// What `why` prints.
fn movements_sheet(movements: [Movement], revisions: [Revision]) -> Text {
  var sheet = new_sheet([
    "revision", "report", "action", "amount_before", "amount_after", "households_before",
    "households_after",
  ])

  for movement in movements {
    revision = revisions[movement.revision - 1]
    cause: List<Text> = ["{movement.revision}", revision.report, revision.action()]
    sheet.write_row(cause + before_and_after(movement.before, movement.after))
  }

  sheet.take_text()
}

// `ever_counted` has every total that an accepted report has ever added to, after the merges.
fn find_total(typed: Scope, merges: Merges, ever_counted: [Scope]) -> Scope {
  asked = merges.shown_in(Scope {
    district: typed.district.map(name => unicode.name_key(name)),
    activity: typed.activity.map(name => unicode.name_key(name)),
  })

  plain = asked.single_spaced()
  if plain.district is some(name) { check_districts([name], ever_counted) }
  if plain.activity is some(name)
      and not ever_counted.any(had => had.single_spaced().activity == name) {
    fail error.other("no accepted report has ever had the activity {name}")
  }

  // Old books may only have counted it with odd spaces.
  if ever_counted.has(plain) { return plain }
  if ever_counted.has(asked) { return asked }
  ever_counted.first_where(had => had.single_spaced() == plain) else plain
}

fn check_districts(names: [Text], ever_counted: [Scope]) {
  districts = Set.of(ever_counted.filter_map(had => had.single_spaced().district))
  if names.first_where(name => not districts.has(name)) is some(name) {
    fail error.other("no accepted report has ever had the district {name}")
  }
}

fn check_reached(ledger: Ledger, revision: Size) {
  latest = ledger.revisions.size
  if revision > latest {
    fail error.other("the books haven't reached revision {revision}: the latest is {latest}")
  }
}

// Whether each report in force is counted, has a month outside the period, or is named.
spec fn accounts_for_reports(doubts: [Doubt], revisions: [Revision], period: Period) -> Bool {
  every report: Text {
    version_after(revisions, report) is none
      or period.includes(report)
      or period.rules_out(report)
      or doubts.has(:undated(report))
  }
}

// Whether each problem is named unless it has a month outside the period.
spec fn accounts_for_problems(doubts: [Doubt], left: LastSync, period: Period) -> Bool {
  (left.is_finished or doubts.has(:unfinished_sync)) and every path, reason in left.problems {
    period.rules_out(path) or doubts.has(:problem(path, reason))
  }
}

// The reports in force that the period leaves out, though they might belong in it.
fn undated_reports(revisions: [Revision], period: Period) -> List<Doubt> {
  claim accounts_for_reports(result, revisions, period)

  in_force_after(revisions)
    .keys()
    .sorted()
    .filter(report => not period.includes(report) and not period.rules_out(report))
    .map(report => Doubt.undated(report))
}

fn problems_in(period: Period, last: LastSync) -> List<Doubt> {
  claim accounts_for_problems(result, last, period)

  var doubts = List<Doubt>()
  for path, reason in last.problems {
    if not period.rules_out(path) { doubts.push(:problem(path, reason)) }
  }

  if not last.is_finished { doubts.push(:unfinished_sync) }
  doubts
}
