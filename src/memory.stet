// Whether there's the memory to take in a report. Running out would stop every run at that file,
// and so hold up all the reports after it.
import error
import unix { Machine }
import ./report { Row }

pub data TooLarge {}

TooLarge is Shown {
  fn text(self) -> Text { "it's too large for this machine's memory" }
}

// In bytes. Together these cover what was measured (keeper.tests) for a correction, which holds two
// versions at once.
const cost_per_byte = 50
const cost_per_row = 1000
const cost_per_total = 2500

// Passing this leaves room to read and parse the file.
pub fn check_file(file_size: Int) { check_rows(file_size, []) }

pub fn check_rows(file_size: Int, rows: [Row]) {
  needed = i128(file_size) * cost_per_byte
    + i128(rows.size) * cost_per_row
    + i128(count_totals(rows)) * cost_per_total
  match Machine.memory() {
    :ok(memory) => if needed > memory.total { fail TooLarge {} }
    :failed(reason) => fail error.other("the size of the memory can't be read: {reason}")
  }
}

// How many totals the rows add to, apart from the overall one.
fn count_totals(rows: [Row]) -> Int {
  var districts = Set<Str>(), activities = Set<Str>(), pairs = Set<(Str, Str)>()
  for row in rows {
    districts.add(row.district)
    activities.add(row.activity)
    pairs.add((row.district, row.activity))
  }

  districts.size + activities.size + pairs.size
}
