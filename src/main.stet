// The command line. README.md describes each command.
import cli
import io
import system
import ./report

// Keeps running totals of field reports that may be corrected or withdrawn.
data Keeper { command: Command }

type Command =
  | check(file: cli.File)  // say whether a report is valid, before it's sent

Keeper is cli.Cli { command as "COMMAND" }

const all_is_well: u8 = 0
const needs_attention: u8 = 1
const could_not_work: u8 = 2

fn check(file: Path) -> u8 {
  submission = report.parse(io.read(file)) catch report.Problem(problem) {
    return io.report(needs_attention, "keeper: {system.unquoted_line("{problem}")}")
  }

  match submission {
    :report(rows) => Console.print("a valid report with {rows.size.with_noun("row", "rows")}")
    :withdrawal => Console.print("a withdrawal")
  }

  all_is_well
}

fn run(command: Command) -> u8 {
  match command {
    :check(file) => check(file.path())
  }
}

fn main() -> u8 {
  keeper = cli.read<Keeper>("keeper") catch e { return cli.report(e) }
  run(keeper.command) catch e { io.report(could_not_work, "keeper: {e}") }
}
