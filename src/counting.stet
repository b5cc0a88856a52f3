// The way from a report to its contribution, with a look at the memory before each part of it. The
// audit has a count of its own.
import ./contribution { Contribution }
import ./memory
import ./report { Row }

// Counts the rows that were read from a file of this size.
pub fn count_rows(file_size: Int, rows: [Row]) -> Contribution {
  memory.check_rows(file_size, rows)
  Contribution.of(rows)
}

// Counts the kept copy of an accepted version by today's rules, which may find it invalid.
pub fn count_copy(captured: [u8]) -> Contribution {
  memory.check_file(captured.size)
  :report(rows) = report.parse(captured) else panic("a withdrawal is never in force")
  count_rows(captured.size, rows)
}
