// These tests run the real main on a simulated machine.
import csv
import file_details
import io
import sim
import time
import server/scenarios {
  CommandResult, becomes_true, main_host, power_loss, read_file, remove_file, run_command,
  start_command, wait, write_file,
}
import ./model { Aid, Model }
import ./scenes {
  Upload, contents_of, copy_problem, files_in, interrupt_anywhere, make_link, overall, problems,
  published, refusal, report_of, revision_rows, run_audit, run_sync, send, sheet, sync_command,
  text_of, upload, watch_command, with_keeper, withdrawal_problem,
}

test "check says what a file is" with scenarios {
  with_keeper(() => {
    write_file("whole", "district,activity,household,amount\nnorth,food,h1,5\nEND,,1,5\n")
    write_file("cut", "district,activity,household,amount\nnorth,food,h1,5\n")
    write_file("notice", "WITHDRAWN\n")
    expect run_command("check whole") == CommandResult { stdout: "a valid report with 1 row\n" }
    expect run_command("check notice") == CommandResult { stdout: "a withdrawal\n" }
    expect run_command("check cut") == CommandResult {
      exit_code: 1,
      stderr: "keeper: it has no END row, so it may have been cut short\n",
    }

    expect run_command("check x")
      == CommandResult { exit_code: 2, stderr: "keeper: \"x\": no such file or folder\n" }
  })
}

test "reports are added, corrected and withdrawn" with scenarios {
  with_keeper(() => {
    send("jan.csv", report_of(["north,food,h1,5", "north,food,h2,5"]))
    send("feb.csv", report_of(["south,food,h1,2"]))
    expect run_sync() == CommandResult {
      stdout: "revision 1: added feb.csv\nrevision 2: added jan.csv\n",
      stderr: "journal: ledger wasn't in books/journal, so a new empty one was created there\n",
    }

    expect overall() == "12,2"

    send("jan.csv", report_of(["north,food,h2,4"]))
    expect run_sync() == CommandResult { stdout: "revision 3: corrected jan.csv\n" }
    expect overall() == "6,2"

    send("feb.csv", "WITHDRAWN")
    expect run_sync() == CommandResult { stdout: "revision 4: withdrawn feb.csv\n" }
    expect overall() == "4,1"

    remove_file("in/feb.csv")
    send("jan.csv", report_of(["north,food,h2,4"]))
    expect run_sync() == CommandResult {}
  })
}

test "a file is read once it has settled, and its revision has that time" with scenarios {
  (option, settle) = each(("", 2s), ("--settle 30s", 30s))
  with_keeper(() => {
    send("jan.csv", report_of(["north,food,h1,5"]))
    sent_at = Clock.now()
    expect run_command("{sync_command} {option}").exit_code == 0
    revised_at = time.parse(csv.rows(sheet("revisions"), ',')[1][1]) else panic("it's a time")
    expect settle <= revised_at - sent_at < settle + 1s
    expect refusal(run_command("{sync_command} --settle 19ms")).contains("at least 20ms")
  })
}

test "a correction that's being written is reported in place of the last refusal" with scenarios {
  with_keeper(() => {
    send("jan.csv", "")
    _ = run_sync()
    send("jan.csv", "district")
    running = start_command(sync_command)
    wait(1s)
    send("jan.csv", report_of(["north,food,h1,5"]))
    expect running.wait_for_exit(5s) == 1 and overall() == "0,0"
    expect running.stderr()
      == "keeper: jan.csv: it's still being written (nothing from it is counted)\n"
  })
}

test "an option that's given twice is refused by every command" with scenarios {
  set_time_limit(120s)
  (command, options) = each(
    ("sync", ["--inbox in", "--books books", "--settle 20ms"][..]),
    ("watch", ["--inbox in", "--books books", "--settle 20ms"][..]),
    ("audit", ["--books books"][..]),
    ("figures", ["--books books", "--from 2027-01", "--to 2027-03", "--at 0"][..]),
    (
      "why",
      [
        "--books books", "--since 0", "--from 2027-01", "--to 2027-03", "--district Bamako",
        "--activity food",
      ][..],
    ),
  )

  with_keeper(() => {
    send("2027-01.csv", report_of(["Bamako,food,H1,30", "Segou,food,H1,7"]))
    _ = run_sync()
    send("2027-01.csv", "WITHDRAWN")
    before = contents_of("")
    for option in options {
      for again in [option, option.replace(" ", "="), option.replace("Bamako", "Segou")] {
        running = start_command("{command} {options.join(" ")} {again}")
        expect running.wait_for_exit(5s) == 2 and running.stdout() == ""
        expect running.stderr().contains("{option.cut(' ').0} was given twice")
      }
    }

    expect contents_of("") == before
  })
}

test "the keeper won't start on the wrong folders" with scenarios {
  with_keeper(() => {
    write_file("home/letter", "")
    expect refusal(run_command("sync --inbox in --books in/books")).contains("inside one another")
    expect refusal(run_command("sync --inbox in --books home")).contains("has other files in it")
    expect refusal(run_command("sync --inbox typo --books books"))
      .contains("no such file or folder")
    expect read_file("books/.keeper") is none

    _ = run_sync()
    for name in files_in("books/journal/") { remove_file(name) }
    expect refusal(run_command("sync --inbox in --books books")).contains("has lost its journal")
  })
}

test "the inbox can't be a part of the books, however it's spelled" with scenarios {
  (inbox, books) = each(
    ("books", "books"),
    ("books/published", "books"),
    ("books/copies/", "./books"),
    ("in/../books/published", "books"),
    ("link", "books"),
  )

  with_keeper(() => {
    send("jan.csv", report_of(["north,food,h1,5"]))
    _ = run_sync()
    main_host().run_function(() => file_details.make_symlink("books/published", "link"))
    write_file("books/published/figures.csv", "an office's file")
    before = contents_of("books/")
    for command in ["sync", "watch"] {
      expect refusal(run_command("{command} --inbox {inbox} --books {books}"))
        .contains("inside one another")
    }

    expect contents_of("books/") == before
  })
}

test "watch takes in each change soon, beside audits and to the exclusion of sync" with scenarios {
  with_keeper(() => {
    send("jan.csv", report_of(["north,food,h1,5"]))
    watcher = start_command(watch_command)
    wait(5s)
    expect overall() == "5,1"
    expect refusal(run_sync()).contains("another keeper is using")

    send("south/feb.csv", report_of(["south,food,h2,2"]))
    expect becomes_true(5s, () => overall() == "7,2")
    send("jan.csv", "WITHDRAWN")
    expect becomes_true(5s, () => overall() == "2,1")
    expect run_audit().exit_code == 0 and watcher.stdout().lines().size == 3
  })
}

test "with no event, as on a network disk, watch finds each change in a minute" with scenarios {
  with_keeper(() => {
    send("jan.csv", report_of(["north,food,h1,5"]))
    _ = start_command(watch_command)
    wait(5s)
    for amount in [60, 700] {
      before = overall()
      correction = report_of(["north,food,h1,{amount}"])
      main_host().edit_disk(disk => disk.files["in/jan.csv"] = correction.bytes)

      wait(30s)
      expect overall() == before  // So there really was no event.
      expect becomes_true(35s, () => overall() == "{amount},1")
    }
  })
}

test "watch logs a problem again when it changes or comes back" with scenarios {
  with_keeper(() => {
    watcher = start_command(watch_command)
    for contents in ["district", "", "district,activity,household,amount\nEND,,0,0", ""] {
      send("jan.csv", contents)
      wait(3m)
    }

    expect watcher.stderr().count("jan.csv") == 3 and watcher.stderr().count("no END row") == 2
  })
}

test "watch notices a link, and its removal, as soon as any other change" with scenarios {
  with_keeper(() => {
    watcher = start_command(watch_command)
    wait(5s)
    make_link("south", "../office")
    expect becomes_true(5s, () => watcher.stderr().contains("south: it's a link"))
    main_host().run_function(() => io.remove("in/south"))
    expect becomes_true(5s, () => problems().is_empty())
  })
}

test "watch logs a problem once, however long it lasts" with scenarios {
  with_keeper(() => {
    send("jan.csv", "district")
    watcher = start_command(watch_command)
    wait(10m)
    expect watcher.stderr().count("jan.csv") == 1
  })
}

test "watch carries on after the inbox is moved away for a second" with scenarios {
  with_keeper(() => {
    watcher = start_command(watch_command)
    wait(5s)
    main_host().run_function(() => io.rename("in", "away"))
    wait(1s)
    main_host().run_function(() => io.rename("away", "in"))
    send("jan.csv", report_of(["north,food,h1,5"]))
    wait(1m)
    expect watcher.exit_code() is none and overall() == "5,1"
  })
}

type Outage = moved | replaced_by_file | closed | unlistable | unsearchable

fn Outage.begin(self) {
  main_host().run_function(() => match self {
    :moved => io.rename("in", "away")
    :replaced_by_file => {
      io.rename("in", "away")
      io.save("in", "")
    }
    :closed => file_details.chmod("in", 0)
    :unlistable => file_details.chmod("in", 0o100)
    :unsearchable => file_details.chmod("in", 0o400)
  })
}

fn Outage.end(self) {
  main_host().run_function(() => {
    if self is :replaced_by_file { io.remove("in") }
    if io.exists("away") { io.rename("away", "in") } else { file_details.chmod("in", 0o755) }
  })
}

test "watch logs each outage of the inbox once, leaves the sheets, and carries on" with scenarios {
  set_time_limit(120s)
  outage = each(Outage.all)
  with_keeper(() => {
    send("jan.csv", report_of(["north,food,h1,5"]))
    send("feb.csv", "")  // Its problem isn't logged again after an outage.
    watcher = start_command(watch_command)
    wait(5s)
    for amount, length in [2s, 61s, 5m] {
      (sheets, log_size) = (published(), watcher.stderr().lines().size)
      outage.begin()
      wait(length)
      expect published() == sheets
      outage.end()
      send("jan.csv", report_of(["north,food,h1,{amount}"]))
      expect becomes_true(1m, () => overall() == "{amount},1")
      wait(5s)
      expect watcher.stderr().lines().size == log_size + 1
    }
  })
}

test "the inbox can go at any point of watch's round" with scenarios {
  set_time_limit(120s)
  outage = each(Outage.moved, Outage.closed)
  with_keeper(() => {
    send("north/jan.csv", report_of(["north,food,h1,5"]))
    watcher = start_command(watch_command)
    wait(5s)
    _ = interrupt_anywhere(
      () => {
        send("north/jan.csv", report_of(["north,food,h1,6"]))
        wait(10s)
      },
      _ => outage.begin(),
    )

    wait(5s)
    expect not sheet("reports").contains("missing")
    outage.end()
    expect becomes_true(1m, () => overall() == "6,1" and problems().is_empty())
    expect watcher.exit_code() is none
  })
}

test "without the inbox, sync exits with 2, and so does watch at its start" with scenarios {
  outage = each(Outage.all)
  with_keeper(() => {
    send("jan.csv", report_of(["north,food,h1,5"]))
    _ = run_sync()
    sheets = published()
    outage.begin()
    for command in [sync_command, watch_command] {
      expect refusal(run_command(command)).contains("\"in")
    }

    expect published() == sheets
  })
}

test "watch still exits with 2 if it's the books that fail" with scenarios {
  with_keeper(() => {
    watcher = start_command(watch_command)
    wait(5s)
    main_host().edit_disk(disk => disk.denied.push("books/published"))
    send("jan.csv", report_of(["north,food,h1,5"]))
    expect watcher.wait_for_exit(5s) == 2
  })
}

test "a file that keeps changing isn't read, and doesn't hold up the others" with scenarios {
  with_keeper(() => {
    send("feb.csv", report_of(["north,food,h2,100"]))
    watcher = start_command(watch_command)
    for amount in 1..=20 {
      send("jan.csv", report_of(["north,food,h1,{amount}"]))
      wait(1s)
    }

    expect overall() == "100,1" and watcher.stderr().contains("still being written")
    expect becomes_true(5s, () => overall() == "120,2")
  })
}

// In the order of their paths.
table File    | path: Str {
  first_twin  | "Jan.csv"
  feb         | "feb.csv"
  jan_copy    | "jan (1).csv"
  second_twin | "jan.CSV"
  jan         | "jan.csv"
  mar         | "mar.csv"
}

type Rounds = List<Map<File, Upload>> where it.size <= 8

fn expect_published(expected: Model) {
  expect sheet("figures") == expected.figures()
  expect revision_rows() == expected.revisions
  expect_reports_listed(expected)
  expect_copies_traced(expected)
  expect not model.Household.all.any(household => published().contains(household.name))
  expect run_audit() == CommandResult { stdout: expected.figures() }
}

// reports.csv says just which reports are counted, from which copy, and what's wrong.
fn expect_reports_listed(expected: Model) {
  rows = csv.rows(sheet("reports"), ',')[1..]
  expect rows.map(row => copy row[0]) == expected.listed()
  for row in rows {
    [name, in_force, problem, copy_name] = row else panic("a row has four cells")
    expect in_force == if expected.accepted.has(name) { "yes" } else { "no" }
    expect_copy(copy_name, expected.accepted.get(name))
    is_passed_over = expected.waiting.has(name) or expected.troubles.get(name) == :refused
    if is_passed_over and expected.twin_in_force(name) is some(twin) {
      expect problem.starts_with("its twin {twin} is in force")
      continue
    }

    match expected.troubles.get(name) {
      none => expect problem == ""
      some(:missing) => expect problem.starts_with("it's missing")
      some(:stray_copy) => expect problem == copy_problem
      some(:nothing_to_withdraw) => expect problem == withdrawal_problem
      some(:refused) => expect run_command("check in/{name}").stderr == "keeper: {problem}\n"
    }
  }
}

// Each row of revisions.csv leads to the very files that were sent.
fn expect_copies_traced(expected: Model) {
  for row in csv.rows(sheet("revisions"), ',')[1..] {
    [number, .., copy_before, copy_after] = row else panic("a row has its copies")
    revised = expected.history[(number.to_int() else panic("a revision has a number")) - 1]
    expect_copy(copy_before, revised.before)
    expect_copy(copy_after, revised.after)
  }
}

fn expect_copy(copy_name: Str, sent: List<Aid>?) {
  match sent {
    none => expect copy_name == ""
    some(rows) => expect read_file("books/{copy_name}") == text_of(rows)
  }
}

test "the sheets match a model that recounts everything" (rounds: Rounds) with scenarios {
  set_time_limit(120s)
  with_keeper(() => {
    var expected = Model.new()
    for round in rounds {
      for file in File.all {
        if round.get(file) is some(what) { upload(edit expected, file.path, what) }
        expected.reach(file.path)
      }

      sent = contents_of("in/")
      expect run_sync().exit_code == if expected.needs_attention() { 1 } else { 0 }
      expect_published(expected)
      expect contents_of("in/") == sent
    }
  })
}

fn food(household: model.Household, amount: u8) -> Aid {
  Aid { district: :north, activity: :food, household, amount }
}

test "whatever fails, each report is old or new, and the next sync finishes the work"
    with scenarios {
  set_time_limit(120s)
  with_keeper(() => {
    var expected = Model.new()
    upload(edit expected, "feb.csv", :whole([food(:h1, 1), food(:h2, 2)]))
    upload(edit expected, "jan.csv", :whole([food(:h1, 4)]))
    upload(edit expected, "mar.csv", :whole([food(:h3, 8)]))
    _ = run_sync()

    correction: List<Aid> = [food(:h2, 16)]
    send("feb.csv", text_of(correction))
    send("jan.csv", "WITHDRAWN")
    send("mar.csv", text_of([food(:h3, 32)]).first_bytes(51))
    expected.refuse("mar.csv")
    _ = simulate(() => run_sync())
    (figures_left, revisions_left) = (sheet("figures"), revision_rows())

    expect run_sync().exit_code == 1
    power_loss()

    // If the fault kept feb.csv from being read, jan.csv went first.
    var steps: List<(Text, List<Aid>?)> = [("feb.csv", correction), ("jan.csv", none)]
    if revision_rows().any(row => row.starts_with("4,jan.csv")) { steps.reverse() }
    var stages: List<Model> = [expected]
    for (name, rows) in steps {
      expected.accept(name, rows)
      stages.push(expected)
    }

    expect_published(expected)

    // What the fault left was a whole number of steps, and the list explained those figures.
    expect stages.any(stage => stage.revisions == revisions_left)
    expect stages.any(stage => {
      stage.figures() == figures_left and stage.revisions.size <= revisions_left.size
    })
  })
}

test "whatever fails in the first run, the next one finishes the work" with scenarios {
  set_time_limit(120s)
  with_keeper(() => {
    var expected = Model.new()
    upload(edit expected, "jan.csv", :whole([food(:h1, 4)]))
    _ = simulate(() => run_sync())
    expect run_sync().exit_code == 0

    // No half-saved file is left in the archive.
    expect files_in("books/copies/").size == 1 and files_in("books/contributions/").size == 1
    power_loss()
    expect_published(expected)
  })
}

test "an overwrite at any point of a sync is neither mixed in nor missed" with scenarios {
  set_time_limit(120s)
  with_keeper(() => {
    send("jan.csv", report_of(["north,food,h1,1"]))
    _ = run_sync()
    send("jan.csv", report_of(["north,food,h1,2"]))
    overwrite = interrupt_anywhere(run_sync, _ => {
      wait(10ms)
      send("jan.csv", report_of(["north,food,h2,4"]))
    })

    expect overall() is "1,1" | "2,1" | "4,1"
    expect run_sync().exit_code == 0 and run_audit().exit_code == 0
    expect overall() == if overwrite is none { "2,1" } else { "4,1" }
  })
}

test "after a kill, nothing is published until the journal is safe on disk again" with scenarios {
  set_time_limit(120s)
  with_keeper(() => {
    // Its many households make the journal far larger than the sheets.
    lines = List.filled_by(1000, number => "north,food,h{number},1")
    send("jan.csv", report_of(lines.map(line => line[..])))
    _ = run_sync()
    send("feb.csv", report_of(["north,food,h1,2"]))
    _ = interrupt_anywhere(run_sync, sim.kill)

    // There's room for the sheets, but not for the copy of the journal that follows a crash.
    main_host().edit_disk(disk => disk.free_bytes = 5000)
    before = published()
    result = run_sync()
    if result.stderr.contains("the log couldn't be copied") {
      expect result.exit_code == 2 and published() == before
    }

    revisions = sheet("revisions")
    power_loss()
    main_host().edit_disk(disk => disk.free_bytes = 1 << 30)
    expect run_sync().exit_code == 0 and overall() == "1002,1000"
    expect sheet("revisions").starts_with(revisions)
  })
}
