// These tests run the real main on a simulated machine.
import server/scenarios {
  CommandResult, becomes_true, check_concurrent, main_host, read_file, remove_file, run_command,
  start_command, wait, write_file,
}
import ./scenes { overall, report_of, run_audit, run_sync, send, sheet, sync_command }

fn with_keeper(scene: fn()) {
  scenarios.run(main, autostart: false, files: [("in/.keep", "")], scene)
}

test "check says what a file is" with scenarios {
  with_keeper(() => {
    write_file("whole", "district,activity,household,amount\nnorth,food,h1,5\nEND,,1,5\n")
    write_file("cut", "district,activity,household,amount\nnorth,food,h1,5\n")
    write_file("notice", "WITHDRAWN\n")
    expect run_command("check whole") == CommandResult { stdout: "a valid report with 1 row\n" }
    expect run_command("check notice") == CommandResult { stdout: "a withdrawal\n" }
    expect run_command("check cut") == CommandResult {
      exit_code: 1,
      stderr: "keeper: it has no END row, so it may have been cut short\n",
    }

    expect run_command("check x")
      == CommandResult { exit_code: 2, stderr: "keeper: \"x\": no such file or folder\n" }
  })
}

test "reports are added, corrected and withdrawn" with scenarios {
  with_keeper(() => {
    send("jan.csv", report_of(["north,food,h1,5", "north,food,h2,5"]))
    send("feb.csv", report_of(["south,food,h1,2"]))
    expect run_sync() == CommandResult {
      stdout: "revision 1: added feb.csv\nrevision 2: added jan.csv\n",
      stderr: "journal: ledger wasn't in books/journal, so a new empty one was created there\n",
    }

    expect overall() == "12,2"

    send("jan.csv", report_of(["north,food,h2,4"]))
    expect run_sync() == CommandResult { stdout: "revision 3: corrected jan.csv\n" }
    expect overall() == "6,2"

    send("feb.csv", "WITHDRAWN")
    expect run_sync() == CommandResult { stdout: "revision 4: withdrawn feb.csv\n" }
    expect overall() == "4,1"

    remove_file("in/feb.csv")
    send("jan.csv", report_of(["north,food,h2,4"]))
    expect run_sync() == CommandResult {}
  })
}

test "a bad correction leaves the earlier report in force, until it's mended" with scenarios {
  with_keeper(() => {
    send("jan.csv", report_of(["north,food,h1,5"]))
    _ = run_sync()
    send("jan.csv", report_of(["north,food,h1,70"]).first_bytes(51))
    problem = "it has no END row, so it may have been cut short"
    for _ in 0..2 {
      expect run_sync() == CommandResult {
        exit_code: 1,
        stderr: "keeper: jan.csv: {problem} (its last accepted version stays in force)\n",
      }

      expect overall() == "5,1" and sheet("reports").contains(problem)
    }

    send("jan.csv", report_of(["north,food,h1,70"]))
    expect run_sync().exit_code == 0
    expect overall() == "70,1" and not sheet("reports").contains(problem)
  })
}

test "a file that disappears stays in force until it's withdrawn" with scenarios {
  with_keeper(() => {
    send("jan.csv", report_of(["north,food,h1,5"]))
    _ = run_sync()
    remove_file("in/jan.csv")
    expect run_sync().stderr.contains("it's missing") and overall() == "5,1"
    send("jan.csv", "WITHDRAWN")
    expect run_sync().exit_code == 0 and overall() == "0,0"
  })
}

test "a correction needs no other report, and not even its own earlier copy" with scenarios {
  with_keeper(() => {
    send("jan.csv", report_of(["north,food,h1,5"]))
    send("feb.csv", report_of(["north,food,h1,2"]))
    _ = run_sync()
    for name in files_in("books/copies/") { remove_file(name) }
    main_host().edit_disk(disk => disk.denied.push("in/feb.csv"))
    send("jan.csv", report_of(["north,food,h2,1"]))
    expect run_sync().stdout == "revision 3: corrected jan.csv\n" and overall() == "3,2"
  })
}

test "a damaged contribution holds up its own report alone" with scenarios {
  with_keeper(() => {
    send("feb.csv", report_of(["north,food,h1,5"]))
    _ = run_sync()
    for name in files_in("books/contributions/") { write_file(name, "") }
    send("feb.csv", report_of(["north,food,h1,6"]))
    send("mar.csv", report_of(["north,food,h2,1"]))
    expect run_sync().stderr.contains("missing or damaged") and overall() == "6,2"
  })
}

test "a sheet that's lost or edited is published again" with scenarios {
  with_keeper(() => {
    send("jan.csv", report_of(["north,food,h1,5"]))
    _ = run_sync()
    revisions = sheet("revisions")
    remove_file("books/published/revisions.csv")
    write_file("books/published/figures.csv", "edited")
    expect run_sync() == CommandResult {} and overall() == "5,1" and sheet("revisions") == revisions
  })
}

test "the keeper won't start on the wrong folders" with scenarios {
  with_keeper(() => {
    write_file("home/letter", "")
    expect refusal("sync --inbox in --books in/books").contains("inside one another")
    expect refusal("sync --inbox in --books home").contains("has other files in it")
    expect refusal("sync --inbox typo --books books").contains("no such file or folder")
    expect read_file("books/.keeper") is none

    _ = run_sync()
    for name in files_in("books/journal/") { remove_file(name) }
    expect refusal("sync --inbox in --books books").contains("has lost its journal")
  })
}

test "an audit counts the accepted copies, and not what's in the inbox now" with scenarios {
  with_keeper(() => {
    send("jan.csv", report_of(["north,food,h1,5", "south,water,h1,1"]))
    _ = run_sync()
    send("jan.csv", report_of(["north,food,h1,9"]))
    expect run_audit() == CommandResult { stdout: sheet("figures") } and overall() == "6,1"
  })
}

test "an audit finds damage anywhere that a figure depends on" with scenarios {
  (place, finding) = each(
    ("books/copies/", "the running totals differ"),
    ("books/contributions/", "jan.csv: the keeper's file contributions/"),
    ("books/published/figures.csv", "figures.csv doesn't match"),
    ("books/published/revisions.csv", "revisions.csv doesn't match"),
  )

  with_keeper(() => {
    send("jan.csv", report_of(["north,food,h1,5"]))
    _ = run_sync()
    for name in files_in(place) { write_file(name, "damaged") }
    result = run_audit()
    expect result.exit_code == 1 and result.stderr.contains(finding)
  })
}

test "two commands at once act as if one ran after the other" with scenarios {
  set_time_limit(120s)
  audit_command = "audit --books books"
  (first, second) =
    each((sync_command, sync_command), (sync_command, audit_command), (audit_command, sync_command))

  with_keeper(() => {
    send("jan.csv", report_of(["north,food,h1,5"]))
    _ = run_sync()
    send("jan.csv", report_of(["north,food,h2,7"]))
    check_concurrent(first, second, reads: [audit_command], busy: ["another keeper"])
  })
}

const watch_command = "watch --inbox in --books books"

test "watch takes in each change soon, beside audits and to the exclusion of sync" with scenarios {
  with_keeper(() => {
    send("jan.csv", report_of(["north,food,h1,5"]))
    watcher = start_command(watch_command)
    wait(5s)
    expect overall() == "5,1"
    expect refusal(sync_command).contains("another keeper is using")

    send("south/feb.csv", report_of(["south,food,h2,2"]))
    expect becomes_true(5s, () => overall() == "7,2")
    send("jan.csv", "WITHDRAWN")
    expect becomes_true(5s, () => overall() == "2,1")
    expect run_audit().exit_code == 0 and watcher.stdout().lines().size == 3
  })
}

test "watch logs a problem once, however long it lasts" with scenarios {
  with_keeper(() => {
    send("jan.csv", "district")
    watcher = start_command(watch_command)
    wait(10m)
    expect watcher.stderr().count("jan.csv") == 1
  })
}

test "a file that keeps changing isn't read, and doesn't hold up the others" with scenarios {
  with_keeper(() => {
    send("feb.csv", report_of(["north,food,h2,100"]))
    watcher = start_command(watch_command)
    for amount in 1..=20 {
      send("jan.csv", report_of(["north,food,h1,{amount}"]))
      wait(1s)
    }

    expect overall() == "100,1" and watcher.stderr().contains("still being written")
    expect becomes_true(5s, () => overall() == "120,2")
  })
}

fn refusal(arguments: Str) -> Text {
  result = run_command(arguments)
  expect result.exit_code == 2
  result.stderr
}

fn files_in(folder: Str) -> List<Text> {
  names = main_host().edit_disk(disk => disk.files.keys().filter(name => name.starts_with(folder)))
  expect not names.is_empty()
  names
}
