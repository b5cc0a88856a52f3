// Brings the books up to date with the inbox.
import error
import io
import system
import tasks
import ./archive
import ./books { Books, published_name }
import ./delay { Delay, attempt }
import ./hold { Hold }
import ./inbox { Inbox, Stamp, is_numbered_copy }
import ./journal { Journal }
import ./judging { judge }
import ./last_revision
import ./ledger { Contributions, Ledger, Revision, Step }
import ./memory
import ./odd_spaces { has_same_files }
import ./problems { Problems, find_problems }
import ./publication { Publication }
import ./reading_order { files_to_read }
import ./twins { Twins, adds_no_twins, has_twin_in_force }

pub type Keeper {
  pub readonly inbox_path: Path,
  pub readonly held: Hold,
  settle: Duration,
  journal: Journal,
}

// The longest that a pause goes without a look at the books.
const check_interval = 1m

// Recovers from wherever the last run stopped.
pub fn Keeper.open(inbox_path: Path, books: Books, settle: Duration) -> Keeper {
  // Rule 5. It never goes on from a journal that lacks a published revision.
  claim if succeeds {
    last_revision.check(books.top, result.journal.ledger.revisions.size) returned _
  }

  _ = Inbox.open(inbox_path)  // A mistyped inbox shouldn't leave new books behind.
  if io.is_within(books.top, inbox_path) or io.is_within(inbox_path, books.top) {
    fail error.other("the inbox and the books can't be inside one another")
  }

  var held = Hold.take_over(books)
  archive.prepare(held)
  _turn = held.begin_changes()
  journal = Journal.open(books.journal())
  held.note_journal()
  last_revision.check(books.top, journal.ledger.revisions.size)
  Keeper { inbox_path, held, settle, journal }
}

// Whether `after` equals a fresh count if `before` did, given that the archive has given back what
// it stored.
spec fn stays_balanced(before: Ledger, after: Ledger) -> Bool {
  every known: Contributions {
    if before.is_balanced(known) and archive.agrees_with(known) { after.is_balanced(known) }
  }
}

// Takes in each file that has changed since it was last read, publishes, and returns what still
// needs somebody's attention. A problem with one report doesn't hold up the others.
pub fn Keeper.sync(edit self) -> Problems {
  // Rule 14. Nothing is changed by its path, but only in a folder or a journal that's open.
  claim never uses files except [
    files.read,
    io.Folder.open_to_edit,
    io.Folder.open_to_write,
    io.File.lock,
    io.Folder.lock,
    io.Folder.make_folders,
    io.Folder.save,
    io.Folder.sync_all,
    Journal.commit,
  ]

  claim never uses io.Folder.open_to_edit except [Hold.folder]

  // Rule 1. A ledger that was right is right when it's published, and for the next sync.
  claim before Publication.of(published, _) { stays_balanced(old @journal.ledger, published) }
  claim stays_balanced(old @journal.ledger, @journal.ledger)

  // No file is passed over. Each has been accepted as it is now, or else it's reported.
  claim if succeeds {
    any Inbox.survey(_) returned found {
      (every name, stamp in found.files {
        result.has(name)
          or (@journal.ledger.has_read(name, stamp)
            and @journal.ledger.reports[name].refusal is none)
      }) and every name, _ in found.unreadable { result.has(name) }
    }
  }

  // Rule 7. A file that isn't reported is counted and isn't a numbered copy, or else it stands for
  // a report that once was counted.
  claim if succeeds {
    any Inbox.survey(_) returned found {
      every name, _ in found.files {
        result.has(name)
          or (if @journal.ledger.in_force(name) is none {
            @journal.ledger.has_revised(name)
          } else {
            not is_numbered_copy(name)
          })
      }
    }
  }

  // Rules 7 and 8. No twin comes into force beside its twin, and any there already are reported.
  claim adds_no_twins(old @journal.ledger, @journal.ledger)
  claim if succeeds {
    every name: Text {
      if @journal.ledger.in_force(name) is not none and has_twin_in_force(@journal.ledger, name) {
        result.has(name)
      }
    }
  }

  // Each report in force whose file has gone is reported.
  claim if succeeds {
    any Inbox.survey(_) returned found {
      every name: Text {
        @journal.ledger.in_force(name) is none or found.files.has(name) or result.has(name)
      }
    }
  }

  // The sheets that are saved are made from the final ledger, and have every problem.
  claim if succeeds {
    Publication.save returned _
      and last Publication.of(published, listed) returned _
      and identical(published, @journal.ledger)
      and identical(listed, result)
  }

  claim before Publication.save(sheets, _) { last Publication.of returned made and made == sheets }

  // Rule 5. The next run can tell if the journal has lost a revision that's published here.
  claim before Publication.of(published, _) {
    Hold.note_revisions(_, published.revisions.size) returned _
  }

  // Rule 3. A file is only read after a pause since it was stamped.
  claim before Inbox.capture(_, _, _) {
    after Inbox.survey(_) returned _ { pause(old @settle) returned _ }
  }

  inbox = Inbox.open(@inbox_path)
  survey = inbox.survey()
  twins = Twins.among(@journal.ledger.reports.keys() + survey.files.keys())
  in_order = files_to_read(@journal.ledger, survey, twins)
  if not in_order.is_empty() { pause(@settle, @held) }

  _turn = @held.begin_changes()
  var unmended = @mend_spaces(), delays = Problems()
  for at, name in in_order {
    invariant stays_balanced(old @journal.ledger, @journal.ledger)
    invariant adds_no_twins(old @journal.ledger, @journal.ledger) and twins.covers(@journal.ledger)
    invariant every file, stamp in survey.files {
      @journal.ledger.has_read(file, stamp) or delays.has(file) or in_order[at..].has(file)
    }

    if attempt(() => @take_in(inbox, name, survey.files[name], twins)) is some(reason) {
      delays[name] = reason
    }
  }

  // A report that couldn't be mended may have been replaced since.
  if not unmended.is_empty() { unmended = @mend_spaces() }

  var problems = find_problems(@journal.ledger, survey, delays, twins)
  for name, reason in unmended {
    if not problems.has(name) { problems[name] = reason }
  }

  @held.note_revisions(@journal.ledger.revisions.size)
  Publication.of(@journal.ledger, problems).save(@held.folder(published_name))
  problems
}

fn pause(time: Duration, held: Hold) {
  var left = time
  while left > check_interval {
    sleep(check_interval)
    left -= check_interval
    held.check_untouched()
  }

  sleep(left)
}

fn sleep(time: Duration) {
  if tasks.sleep(time) is not :woke { fail NoAnswer {} }
}

// Reads one file, and commits its step.
fn Keeper.take_in(edit self, inbox: Inbox, name: Str, stamp: Stamp, twins: Twins) {
  claim stays_balanced(old @journal.ledger, @journal.ledger)
  claim if twins.covers(old @journal.ledger) { adds_no_twins(old @journal.ledger, @journal.ledger) }

  claim if succeeds { @journal.ledger.has_read(name, stamp) }
  claim every other: Text {
    other == name or @journal.ledger.reports.get(other) == (old @journal.ledger).reports.get(other)
  }

  // Rules 3 and 4. The one step is about this report, and is decided from its stable copy.
  claim Journal.commit.calls.size <= 1
  claim before judge(_, judged, _, _, _) {
    last Inbox.capture(inbox, name, stamp) returned some(captured) and captured == judged
  }

  claim before judge(named, _, version, _, _) {
    named == name and version == (old @journal.ledger).in_force(name)
  }

  claim before judge(_, _, _, twin, _) {
    twin is none or has_twin_in_force(old @journal.ledger, name)
  }

  claim before Journal.commit(_, step) {
    step.report == name
      and step.stamp == stamp
      and last judge returned outcome
      and identical(outcome, step.outcome)
  }

  memory.check_file(stamp.size)
  stable = inbox.capture(name, stamp) catch e { fail Delay.unreadable(e.reason) }
  captured = stable else fail Delay.being_written
  twin = twins.in_force(@journal.ledger, name).min()
  outcome = judge(name, captured, @journal.ledger.in_force(name), twin, @held)
  @commit(Step { report: name, stamp, outcome })
}

// Mends each report that still has odd spaces, and returns why any of them couldn't be.
fn Keeper.mend_spaces(edit self) -> Problems {
  claim stays_balanced(old @journal.ledger, @journal.ledger)
  claim has_same_files(old @journal.ledger, @journal.ledger)

  var unmended = Problems()
  for name in odd_spaces.suspects(@journal.ledger) {
    if attempt(() => @mend_report(name)) is some(reason) {
      unmended[name] = "its spaces can't be counted again: {reason}"
    }
  }

  unmended
}

fn Keeper.mend_report(edit self, name: Str) {
  claim stays_balanced(old @journal.ledger, @journal.ledger)
  claim has_same_files(old @journal.ledger, @journal.ledger)

  if odd_spaces.mending_step(@journal.ledger, name, @held) is some(step) { @commit(step) }
}

fn Keeper.commit(edit self, step: Step) {
  @held.check_untouched()

  // allow(slow-guard): it loops over the earlier report's households, as subtracting them does.
  @journal.commit(step)
  @held.note_journal()
  if step.outcome is :replaced(_) { announce_latest(@journal.ledger.revisions) }
}

fn announce_latest(revisions: [Revision]) {
  latest = revisions.last() else panic("a replacement adds a revision")
  action = system.unquoted_line(latest.action())
  Console.line("revision {revisions.size}: {action} {latest.report}")
}

pub fn Keeper.log_problem(self, name: Str, problem: Str) {
  effect: LogLine = if @journal.ledger.in_force(name) is none {
    "nothing from it is counted"
  } else {
    "its last accepted version stays in force"
  }

  Log.line("keeper: {name}: {system.unquoted_line(problem)} ({effect})")
}
