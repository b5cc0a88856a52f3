import system { FakeDisk }
import unix { FakeMachine }
import ./report { Row }

with Fs, Disk, FileInfo, FileControl = FakeDisk.new(), Machine = FakeMachine.new()

fn sample() -> Contribution {
  Contribution.of([Row { district: "north", activity: "food", household: "h1", amount: 5 }])
}

fn new_books() -> Hold {
  held = Hold.take_over(Books { top: "books" })
  prepare(held)
  held
}

test "what was kept survives a power cut" {
  held = new_books()
  version = keep(held, "the report", sample())
  Disk.restart(each(0..10))
  expect read_copy(held.books, version) == "the report".bytes
  expect read_contribution(held.books, version) == sample()
  expect Fs.files.has("books/{copy_name(version)}")
}

test "a save that a crash cut short is cleared away, even if no other save follows" {
  held = new_books()
  cut_after = each(0..=30)
  Disk.power_loss_after = cut_after
  version = keep(held, "the report", sample()) catch _ { none }
  if cut_after == 30 { expect version is not none }  // So no write was left out.
  Disk.restart(each(0..4))
  prepare(held)
  expect not Fs.files.keys().any(name => name.contains("/.") and name.count("/") > 1)
}

test "a file that was altered or removed is never used" {
  held = new_books()
  version = keep(held, "the report", sample())
  io.save("books/copies/{version.copy_digest}.csv", "the resort")
  io.save("books/contributions/{version.contribution_digest}", bytes.encode(Contribution {}))
  expect read_copy(held.books, version) fails Damaged { .. }
  expect read_contribution(held.books, version) fails Damaged { .. }
  io.remove_tree("books/contributions")
  expect read_contribution(held.books, version) fails Damaged { .. }
}
