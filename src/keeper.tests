import system { FakeDisk, FakeLog }
import unix { FakeMachine }
import ./scenes { report_of }

with Fs, Disk, FileInfo, FileControl = FakeDisk.new(), Machine = FakeMachine.new()
with Log = FakeLog.new()

test "a file of up to a fiftieth of the memory is read" {
  Machine.memory_info.total = 5000
  memory.check_file(100)
  expect memory.check_file(each(101, Int.max_value())) fails memory.TooLarge {}
}

// Whether a report of these rows is taken in. Another, which comes after it, has to be either way.
fn is_taken_in(rows: [Text], memory: Int) -> Bool {
  Machine.memory_info.total = memory
  Fs.files["in/a.csv"] = report_of(rows.map(row => row[..])).bytes
  Fs.files["in/b.csv"] = report_of(["north,food,h1,5"]).bytes
  var keeper = Keeper.open("in", Books { top: "books" }, 2s)
  problems = keeper.sync()
  expect keeper.journal.ledger.in_force("b.csv") is not none
  if keeper.journal.ledger.in_force("a.csv") is not none { return true }
  expect problems.get("a.csv") == "it's too large for this machine's memory"
  false
}

test "an ordinary report of a twentieth of the memory is put off, since it needs more" {
  rows = List.filled_by(1000, row => "north,food,hh-{row},1")
  expect not is_taken_in(rows, memory: 21 * rows.join("\n").size)
}

// The built program's peak memory for each row, measured by hand as it replaced a report of 70,000
// such rows with another. In a row, # is its number, and ~ is 200 letters.
table Shape       | row: Str             | measured: Int {
  ordinary        | "north,food,hh-#,1"  | 1300
  short_rows      | "a,b,y#,1"           | 1200
  swapped_columns | "hh-y#,food,north,1" | 5100
  every_total_new | "y#,y#,c,1"          | 7200
  long_codes      | "a,b,y#~,1"          | 7000
  long_names      | "y#~,y#~,c,1"        | 18_900
}

test "a report of any shape is put off if it wouldn't fit, and taken in if it would twice over" {
  shape = each(Shape.all)
  rows = List.filled_by(200, number => {
    shape.row.replace("#", number.zero_pad(4)).replace("~", "x".repeat(200))
  })

  needed = shape.measured * rows.size
  has_room = each(false, true)
  expect is_taken_in(rows, memory: if has_room { 2 * needed } else { needed }) == has_room
}
