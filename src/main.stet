// The command line. README.md describes each command.
import cli
import io
import system
import ./audit
import ./books { Books }
import ./keeper { Keeper }
import ./report
import ./watching

// Keeps running totals of field reports that may be corrected or withdrawn.
data CommandLine { command: Command }

type Command =
  | sync(Keeping)          // take in what has changed, publish, and exit
  | watch(Keeping)         // sync whenever the inbox changes, until it's stopped
  | audit(Auditing)        // count the accepted reports afresh, and compare
  | check(file: cli.File)  // say whether a report is valid, before it's sent

data Keeping {
  inbox: cli.File,     // where the field offices put their reports
  books: cli.File,     // where the keeper stores and publishes
  settle: Pause = 2s,  // how long a file has to stay unchanged before it's read
}

data Auditing {
  books: cli.File,  // the keeper's folder
}

// It has to outlast a tick of the kernel's clock, which file times come from.
type Pause = Duration where it >= 20ms, "must be at least 20ms"

CommandLine is cli.Cli { command as "COMMAND" }

Auditing is cli.Cli { books as "--books FOLDER" }

Keeping is cli.Cli {
  inbox as "--inbox FOLDER"
  books as "--books FOLDER"
  settle as "--settle DURATION"
}

const rescan_interval = 1m

const all_is_well: u8 = 0
const needs_attention: u8 = 1
const could_not_work: u8 = 2

fn Keeping.open(self) -> Keeper {
  Keeper.open(@inbox.path(), Books { top: @books.path() }, @settle)
}

fn sync(options: Keeping) -> u8 {
  var running = options.open()
  problems = running.sync()
  for name, problem in problems { running.log_problem(name, problem) }
  if problems.is_empty() { all_is_well } else { needs_attention }
}

fn watch(options: Keeping) -> u8 {
  var running = options.open()
  watching.run(edit running, rescan_interval)
  all_is_well
}

fn recount(options: Auditing) -> u8 {
  result = audit.run(Books { top: options.books.path() })
  io.with_stdout(add => add(result.fresh_figures))
  for finding in result.findings { Log.line("keeper: {system.unquoted_line(finding)}") }
  if result.findings.is_empty() { all_is_well } else { needs_attention }
}

fn check(file: Path) -> u8 {
  submission = report.parse(io.read(file)) catch report.Problem(problem) {
    return io.report(needs_attention, "keeper: {system.unquoted_line("{problem}")}")
  }

  match submission {
    :report(rows) => Console.print("a valid report with {rows.size.with_noun("row", "rows")}")
    :withdrawal => Console.print("a withdrawal")
  }

  all_is_well
}

fn run(command: Command) -> u8 {
  match command {
    :sync(options) => sync(options)
    :watch(options) => watch(options)
    :audit(options) => recount(options)
    :check(file) => check(file.path())
  }
}

fn main() -> u8 {
  line = cli.read<CommandLine>("keeper") catch e { return cli.report(e) }
  run(line.command) catch e { io.report(could_not_work, "keeper: {e}") }
}
