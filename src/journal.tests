import system { FakeDisk, FakeLog }
import ./contribution { Scope }
import ./inbox { Stamp }
import ./ledger { Side }
import ./steps { replacing, sample_stamp, side }

with Fs, Disk, FileInfo, FileControl = FakeDisk.new(), Log = FakeLog.new()

// Version n of a report gives the amount n to a household of its own. There's no version 0.
fn version(number: Int) -> Side {
  if number == 0 { Side {} } else { side("{number}", number, household: "h{number}") }
}

fn correction(number: Int) -> Step {
  stamp = Stamp { ..sample_stamp, inode: number }
  Step { ..replacing(version(number - 1), version(number)), stamp }
}

fn ledger_after(count: Int) -> List<u8> {
  var expected = Ledger.new()
  for number in 1..=count { expected.apply(correction(number)) }
  bytes.encode(expected)
}

test "a ledger is recovered as it was, with or without checkpoints" {
  var journal = Journal.open("journal", checkpoint_size: each(1, 1 << 20))
  for number in 1..=9 { journal.commit(correction(number)) }
  expect bytes.encode(read("journal")) == ledger_after(9)
}

test "a power cut keeps each step that was confirmed, and the last one whole or not at all" {
  var journal = Journal.open("journal", checkpoint_size: 1), confirmed = 0
  cut_after = each(0..=60)
  Disk.power_loss_after = cut_after
  while confirmed < 6 {
    journal.commit(correction(confirmed + 1)) catch _ { break }
    confirmed += 1
  }

  if cut_after == 60 { expect confirmed == 6 }  // So no write was left out.
  Disk.restart(each(0..4))
  recovered = bytes.encode(Journal.open("journal").ledger)
  expect recovered == ledger_after(confirmed) or recovered == ledger_after(confirmed + 1)
}

test "a step that can't be saved isn't counted" {
  var journal = Journal.open("journal")
  Disk.write_errors_one_in = 1
  expect journal.commit(correction(1)) fails _
  expect journal.ledger.totals.figures(Scope {}).amount == 0
}

test "a record that's repeated or unknown isn't replayed" {
  var recovered = Ledger.new()
  record = concat([[step_tag], bytes.encode(correction(1))])
  expect replay(edit recovered, record)
  expect not replay(
    edit recovered,
    each(record, [], [step_tag], [checkpoint_tag], [checkpoint_tag, 0xff], [0]),
  )
}

// The prover can't show that a file's times read back, and an office can set them to anything.
test "a step reads back whatever its file's stamp is" {
  number = each(Int.min_value(), -1, 0, 1 << 40, Int.max_value())
  odd = system.FileTime.from_seconds(number, each(0, 1, 999_999_999))
  stamp = Stamp { inode: number, size: number, modified: odd, changed: odd }
  var journal = Journal.open("journal", checkpoint_size: each(1, 1 << 20))
  journal.commit(Step { ..correction(1), stamp })
  expect read("journal").reports.get("a.csv")?.stamp == stamp
}
