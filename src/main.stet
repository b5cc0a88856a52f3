// The command line. README.md describes each command.
import cli
import error
import io
import system
import time { YearMonth }
import ./audit
import ./books { Books }
import ./contribution { Scope }
import ./inquiry { Answer }
import ./keeper { Keeper }
import ./merges { Merges }
import ./period { Period }
import ./report
import ./watching

// Keeps running totals of field reports that may be corrected or withdrawn.
data CommandLine { command: Command }

type Command =
  | sync(Keeping)          // take in what has changed, publish, and exit
  | watch(Keeping)         // sync whenever the inbox changes, until it's stopped
  | audit(Auditing)        // count the accepted reports afresh, and compare
  | figures(Counting)      // print a period's figures
  | why(Explaining)        // list the revisions that have changed one of a period's totals
  | check(file: cli.File)  // say whether a report is valid, before it's sent

data Keeping {
  inbox: cli.File,     // where the field offices put their reports
  books: cli.File,     // where the keeper stores and publishes
  settle: Pause = 2s,  // how long a file has to stay unchanged before it's read
}

data Auditing {
  books: cli.File,  // the keeper's folder
}

data Counting {
  books: cli.File,    // the keeper's folder
  from: YearMonth?,   // the period's first month, such as 2027-01
  to: YearMonth?,     // its last month
  at: Size?,          // as they stood just after this revision, and not the latest
  merge: List<Text>,  // count the district FROM as part of TO
}

data Explaining {
  books: cli.File,    // the keeper's folder
  since: Size,        // list what came after this revision
  from: YearMonth?,   // the period's first month, such as 2027-01
  to: YearMonth?,     // its last month
  district: Text?,    // explain this district's total
  activity: Text?,    // explain this activity's total
  merge: List<Text>,  // count the district FROM as part of TO
}

// It has to outlast a tick of the kernel's clock, which file times come from.
type Pause = Duration where it >= 20ms, "must be at least 20ms"

CommandLine is cli.Cli { command as "COMMAND" }

Auditing is cli.Cli { books as "--books FOLDER" }

Counting is cli.Cli {
  books as "--books FOLDER"
  from as "--from MONTH"
  to as "--to MONTH"
  at as "--at REVISION"
  merge as "--merge FROM=TO"
}

Explaining is cli.Cli {
  books as "--books FOLDER"
  since as "--since REVISION"
  from as "--from MONTH"
  to as "--to MONTH"
  district as "--district NAME"
  activity as "--activity NAME"
  merge as "--merge FROM=TO"
}

Keeping is cli.Cli {
  inbox as "--inbox FOLDER"
  books as "--books FOLDER"
  settle as "--settle DURATION"
}

const rescan_interval = 1m

const all_is_well: u8 = 0
const needs_attention: u8 = 1
const could_not_work: u8 = 2

fn Keeping.open(self) -> Keeper {
  Keeper.open(@inbox.path(), Books { top: @books.path() }, @settle)
}

fn sync(options: Keeping) -> u8 {
  var running = options.open()
  problems = running.sync() catch e { running.held.fail_with(e) }
  for name, problem in problems { running.log_problem(name, problem) }
  if problems.is_empty() { all_is_well } else { needs_attention }
}

fn watch(options: Keeping) -> u8 {
  var running = options.open()
  watching.run(edit running, rescan_interval) catch e { running.held.fail_with(e) }
  all_is_well
}

fn run_audit(options: Auditing) -> u8 {
  result = audit.run(Books { top: options.books.path() })
  io.with_stdout(add => add(result.fresh_figures))
  for finding in result.findings { Log.line("keeper: {system.unquoted_line(finding)}") }
  if result.findings.is_empty() { all_is_well } else { needs_attention }
}

fn figures(options: Counting) -> u8 {
  months = period_of(options.from, options.to)
  merged = Merges.parse(options.merge)
  give(inquiry.figures(Books { top: options.books.path() }, months, merged, options.at))
}

fn why(options: Explaining) -> u8 {
  months = period_of(options.from, options.to)
  total = Scope { district: options.district, activity: options.activity }
  merged = Merges.parse(options.merge)
  give(inquiry.why(Books { top: options.books.path() }, months, merged, options.since, total))
}

fn period_of(from: YearMonth?, to: YearMonth?) -> Period {
  months = Period { from, to }
  if months.ends_before_it_begins() { fail error.other("the period ends before it begins") }
  months
}

fn give(answer: Answer) -> u8 {
  // Rule 7.
  claim if succeeds {
    result == if answer.doubts.is_empty() { 0 } else { 1 }
  }

  io.with_stdout(add => add(answer.sheet))
  for doubt in answer.doubts { doubt.log() }
  if answer.doubts.is_empty() { all_is_well } else { needs_attention }
}

fn check(file: Path) -> u8 {
  submission = report.parse(io.read(file)) catch report.Problem(problem) {
    return io.report(needs_attention, "keeper: {system.unquoted_line("{problem}")}")
  }

  match submission {
    :report(rows) => Console.print("a valid report with {rows.size.with_noun("row", "rows")}")
    :withdrawal => Console.print("a withdrawal")
  }

  all_is_well
}

fn run(command: Command) -> u8 {
  match command {
    :sync(options) => sync(options)
    :watch(options) => watch(options)
    :audit(options) => run_audit(options)
    :figures(options) => figures(options)
    :why(options) => why(options)
    :check(file) => check(file.path())
  }
}

fn main() -> u8 {
  line = cli.read<CommandLine>("keeper", reject_repeats: true) catch e { return cli.report(e) }
  run(line.command) catch e { io.report(could_not_work, "keeper: {e}") }
}
