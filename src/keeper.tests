import system { FakeDisk, FakeLog }
import unix { FakeMachine }
import ./scenes { report_of }

with Fs, Disk, FileInfo, FileControl = FakeDisk.new(), Machine = FakeMachine.new()
with Log = FakeLog.new()

test "a file of up to a twentieth of the memory is read" {
  Machine.memory_info.total = 2000
  expect fits_in_memory(100) and not fits_in_memory(101)
}

// Whether a report of these rows is taken in. Another, which comes after it, has to be either way.
fn is_taken_in(rows: [Text], memory: Int) -> Bool {
  Machine.memory_info.total = memory
  Fs.files["in/a.csv"] = report_of(rows.map(row => row[..])).bytes
  Fs.files["in/b.csv"] = report_of(["north,food,h1,5"]).bytes
  var keeper = Keeper.open("in", Books { top: "books" }, 2s)
  problems = keeper.sync()
  expect keeper.journal.ledger.in_force("b.csv") is not none
  if keeper.journal.ledger.in_force("a.csv") is not none { return true }
  expect problems.get("a.csv") == "it's too large for this machine's memory"
  false
}

test "an ordinary report of a twentieth of the memory is put off, since it needs more" {
  rows = List.filled_by(1000, row => "north,food,hh-{row},1")
  expect not is_taken_in(rows, memory: 21 * rows.join("\n").size)
}
