// Makes books as earlier releases left them. Those counted spaces as they were typed, and took in
// a file under any name.
import server/scenarios { main_host }
import ./archive
import ./books { Books }
import ./contribution { Contribution }
import ./hold { Hold }
import ./inbox { Inbox }
import ./journal { Journal }
import ./ledger { Ledger, Outcome, Replacement, Side, Step }
import ./report { Row }
import ./scenes { report_of, send }

// Sends a new report and counts it. Its rows have to be in lower case.
pub fn accept(name: Str, lines: [Str]) {
  text = report_of(lines)
  contribution = Contribution.of(lines.map(line => row_as_typed(line)))
  version = main_host().run_function(() => archive.keep(open_books(), text, contribution))

  later = Side { version, contribution }
  record(name, text, :replaced(Replacement { at: Moment.epoch(), earlier: Side {}, later }))
}

// Sends a file, and notes it as read with this outcome.
pub fn record(name: Str, contents: Str, outcome: Outcome) {
  send(name, contents)
  main_host().run_function(() => {
    held = open_books()
    var log = Journal.open(held.books.journal())
    log.commit(Step { report: name, stamp: Inbox.open("in").survey().files[name], outcome })
  })
}

fn open_books() -> Hold {
  held = Hold.take_over(Books { top: "books" })
  archive.prepare(held)
  held
}

fn row_as_typed(line: Str) -> Row {
  [district, activity, household, amount] = line.split(',').list() else panic("it has four cells")
  Row { district, activity, household, amount: amount.to_int() else panic("it's a number") }
}
