// Helpers for the tests that run the real main on a simulated machine.
import csv
import file_details
import sim
import server/scenarios {
  CommandResult, HostProcess, main_host, read_file, remove_file, run_command, start_command,
  write_file,
}
import ./main as program
import ./model { Aid, Model }

pub const sync_command = "sync --inbox in --books books"
pub const watch_command = "watch --inbox in --books books"

// Runs a scene on a machine that has the keeper, an empty inbox and no books yet.
pub fn with_keeper(scene: fn()) {
  scenarios.run(program.main, autostart: false, files: [("in/.keep", "")], scene)
}

// Each row is like "north,food,h1,5".
pub fn report_of(rows: [Str]) -> Text {
  sum = rows.sum(row => row.split(',').last()?.to_int() else panic("a row ends in its amount"))
  lines = rows.map(row => "{row}\n").join("")
  "district,activity,household,amount\n{lines}END,,{rows.size},{sum}\n"
}

pub fn send(name: Str, contents: Str) { write_file("in/{name}", contents) }

pub fn in_inbox(name: Str) -> Path {
  top: Path = "in"
  top.inside(name) else panic("it's in the inbox")
}

pub fn make_link(name: Str, target: Path) {
  main_host().run_function(() => file_details.make_symlink(target, in_inbox(name)))
}

pub fn run_sync() -> CommandResult { run_command(sync_command) }

pub fn ask(question: Str) -> CommandResult { run_command("{question} --books books") }

pub fn run_audit() -> CommandResult { ask("audit") }

const questions: List<Text> = ["audit", "figures", "why --since 0"]

pub fn start_questions() -> List<HostProcess> {
  questions.map(question => start_command("{question} --books books"))
}

// Expects that a command couldn't work and printed nothing, and returns the reason that it gave.
pub fn refusal(result: CommandResult) -> Text {
  expect result.exit_code == 2 and result.stdout == ""
  result.stderr
}

// More file operations than any sync in these tests makes, which `interrupt_anywhere` checks.
const operations_bound = 260

// Has the test run once for each file operation of `work`, with `interrupt` called just before it.
// That's passed the operation's caller. In the runs where `work` ends first, this returns none.
pub fn interrupt_anywhere<A, B>(
  work: concurrent fn() -> A,
  interrupt: concurrent fn(Int) -> B,
) -> B? {
  operation = each(1..=operations_bound)
  (_, interruption) = sim.pause_at_file_operation(operation, 1m, work, interrupt)
  if operation == operations_bound { expect interruption is none }
  interruption
}

pub fn sheet(name: Str) -> Text { read_file("books/published/{name}.csv") else "not published" }

// The names and the text of all that's in the published folder.
pub fn published() -> Text {
  names = files_in("books/published/").sorted()
  names.map(name => "{name}\n{read_file(name) else panic("a sheet is text")}").join("")
}

pub fn files_in(folder: Str) -> List<Text> {
  names = main_host().edit_disk(disk => disk.files.keys().filter(name => name.starts_with(folder)))
  expect not names.is_empty()
  names
}

pub fn contents_of(folder: Str) -> Map<Text, List<u8>> {
  main_host().edit_disk(disk => disk.files.filter((name, _) => name.starts_with(folder)))
}

// The overall amount and number of households, as in "12,3".
pub fn overall() -> Text { sheet("figures").lines()[1].trim_prefix("overall,,,") }

// The rows of revisions.csv, without their times and copies.
pub fn revision_rows() -> List<Text> {
  sheet("revisions").lines()[1..].map(line => {
    cells = line.split(',').list()
    "{cells[0]},{cells[2..11].join(",")}"
  })
}

// The problems in reports.csv, by their paths.
pub fn problems() -> Map<Text, Text> {
  rows = csv.rows(sheet("reports"), ',')[1..].filter(row => row[2] != "")
  Map.of(rows, row => (copy row[0], copy row[2]))
}

pub const copy_problem = "it looks like a copy: overwrite the original with it, or rename it"
pub const withdrawal_problem = "there's nothing to withdraw: check the name, and delete this file"

pub type Rows = List<Aid> where it.size <= 4
pub type Upload = whole(Rows) | cut_short(Rows, u8) | withdrawal | deletion

pub fn text_of(rows: [Aid]) -> Text {
  lines = rows.map(aid => aid.line())
  report_of(lines.map(line => line[..]))
}

// Changes the inbox, and tells the model what the next sync should accept.
pub fn upload(edit expected: Model, name: Str, what: Upload) {
  match what {
    :whole(rows) => {
      send(name, text_of(rows))
      expected.accept(name, rows)
    }
    :withdrawal => {
      send(name, "WITHDRAWN\n")
      expected.accept(name, none)
    }
    :deletion => {
      if read_file("in/{name}") is not none { remove_file("in/{name}") }
      expected.lose(name)
    }
    :cut_short(rows, size) => {
      text = text_of(rows).trim_end()
      send(name, text.first_bytes(Int(size) % text.size))
      expected.refuse(name)
    }
  }
}
