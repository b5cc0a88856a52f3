import system { FakeDisk }

with Fs, Disk, FileInfo, FileControl = FakeDisk.new()

fn inbox_with(names: [Str]) -> Inbox {
  for name in names { Fs.files["in/{name}"] = "first".bytes }
  Inbox.open("in")
}

fn stamp_of(inbox: Inbox, name: Str) -> Stamp {
  inbox.survey().files.get(name) else panic("the survey has {name}")
}

test "a survey has the reports at any depth, and no temporary files" {
  inbox = inbox_with(["a.csv", "x/y/B.CSV", "d.csv/e.csv", ".f.csv", ".g/h.csv", "i.csv.part"])
  expect inbox.survey().files.keys().sorted() == ["a.csv", "d.csv/e.csv", "x/y/B.CSV"]
}

test "a folder that can't be read doesn't hide the others" {
  inbox = inbox_with(["north/a.csv", "south/a.csv"])
  file_details.chmod("in/north", 0)
  survey = inbox.survey()
  expect survey.files.keys() == ["south/a.csv"] and survey.unreadable.get("north") == :denied
}

test "a name that can't be looked up doesn't hide the others" {
  inbox = inbox_with(["a.csv", "b.csv"])
  Fs.denied = ["in/a.csv"]
  survey = inbox.survey()
  expect survey.files.keys() == ["b.csv"] and survey.unreadable.get("a.csv") == :denied
}

test "a hidden folder isn't even opened" {
  inbox = inbox_with([".trash/a.csv"])
  file_details.chmod("in/.trash", 0)
  expect inbox.survey() == Survey {}
}

test "only the version that was surveyed is captured" {
  inbox = inbox_with(["a.csv"])
  stamp = stamp_of(inbox, "a.csv")
  expect inbox.capture("a.csv", stamp) == "first".bytes
  io.save("in/a.csv", "other")
  expect inbox.capture("a.csv", stamp) is none
  io.remove("in/a.csv")
  expect inbox.capture("a.csv", stamp) is none
}

test "a file that has grown is still being written" {
  inbox = inbox_with(["a.csv"])
  stamp = stamp_of(inbox, "a.csv")
  io.append_lines("in/a.csv", "more\n")
  expect inbox.capture("a.csv", stamp) is none
}

test "an overwrite is noticed even if it keeps the size and the modification time" {
  inbox = inbox_with(["a.csv"])
  stamp = stamp_of(inbox, "a.csv")
  Fs.time += 1_000_000_000  // A tick passes, as `capture` asks.
  io.open_to_write("in/a.csv").write_at(0, "other")
  file_details.set_times("in/a.csv", stamp.modified, stamp.modified)
  expect inbox.capture("a.csv", stamp) is none
}

test "a file isn't captured while it's open for writing" {
  inbox = inbox_with(["a.csv"])
  writer = io.open_to_write("in/a.csv")
  stamp = stamp_of(inbox, "a.csv")
  expect inbox.capture("a.csv", stamp) is none
  writer.close()
  expect inbox.capture("a.csv", stamp) == "first".bytes
}

test "a link isn't followed" {
  inbox = inbox_with(["a.csv"])
  file_details.make_symlink("a.csv", "in/b.csv")
  expect inbox.survey().files.keys() == ["a.csv"]
  expect inbox.capture("b.csv", stamp_of(inbox, "a.csv")) fails io.Error { reason: :link, .. }
}
