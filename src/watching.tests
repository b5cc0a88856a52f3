// These tests run `watch` through the real main, on a simulated machine.
import file_details
import io
import server/scenarios { becomes_true, main_host, run_command, start_command, wait }
import ./scenes {
  interrupt_anywhere, make_link, overall, problems, published, refusal, report_of, run_audit,
  run_sync, send, sheet, sync_command, watch_command, with_keeper,
}

test "watch takes in each change soon, beside audits and to the exclusion of sync" with scenarios {
  with_keeper(() => {
    send("jan.csv", report_of(["north,food,h1,5"]))
    watcher = start_command(watch_command)
    wait(5s)
    expect overall() == "5,1"
    expect refusal(run_sync()).contains("another keeper is using")

    send("south/feb.csv", report_of(["south,food,h2,2"]))
    expect becomes_true(5s, () => overall() == "7,2")
    send("jan.csv", "WITHDRAWN")
    expect becomes_true(5s, () => overall() == "2,1")
    expect run_audit().exit_code == 0 and watcher.stdout().lines().size == 3
  })
}

test "with no event, as on a network disk, watch finds each change in a minute" with scenarios {
  with_keeper(() => {
    send("jan.csv", report_of(["north,food,h1,5"]))
    _ = start_command(watch_command)
    wait(5s)
    for amount in [60, 700] {
      before = overall()
      correction = report_of(["north,food,h1,{amount}"])
      main_host().edit_disk(disk => disk.files["in/jan.csv"] = correction.bytes)

      wait(30s)
      expect overall() == before  // So there really was no event.
      expect becomes_true(35s, () => overall() == "{amount},1")
    }
  })
}

test "watch logs a problem again when it changes or comes back" with scenarios {
  with_keeper(() => {
    watcher = start_command(watch_command)
    for contents in ["district", "", "district,activity,household,amount\nEND,,0,0", ""] {
      send("jan.csv", contents)
      wait(3m)
    }

    expect watcher.stderr().count("jan.csv") == 3 and watcher.stderr().count("no END row") == 2
  })
}

test "watch notices a link, and its removal, as soon as any other change" with scenarios {
  with_keeper(() => {
    watcher = start_command(watch_command)
    wait(5s)
    make_link("south", "../office")
    expect becomes_true(5s, () => watcher.stderr().contains("south: it's a link"))
    main_host().run_function(() => io.remove("in/south"))
    expect becomes_true(5s, () => problems().is_empty())
  })
}

test "watch logs a problem once, however long it lasts" with scenarios {
  with_keeper(() => {
    send("jan.csv", "district")
    watcher = start_command(watch_command)
    wait(10m)
    expect watcher.stderr().count("jan.csv") == 1
  })
}

test "watch carries on after the inbox is moved away for a second" with scenarios {
  with_keeper(() => {
    watcher = start_command(watch_command)
    wait(5s)
    main_host().run_function(() => io.rename("in", "away"))
    wait(1s)
    main_host().run_function(() => io.rename("away", "in"))
    send("jan.csv", report_of(["north,food,h1,5"]))
    wait(1m)
    expect watcher.exit_code() is none and overall() == "5,1"
  })
}

type Outage = moved | replaced_by_file | closed | unlistable | unsearchable

fn Outage.begin(self) {
  main_host().run_function(() => match self {
    :moved => io.rename("in", "away")
    :replaced_by_file => {
      io.rename("in", "away")
      io.save("in", "")
    }
    :closed => file_details.chmod("in", 0)
    :unlistable => file_details.chmod("in", 0o100)
    :unsearchable => file_details.chmod("in", 0o400)
  })
}

fn Outage.end(self) {
  main_host().run_function(() => {
    if self is :replaced_by_file { io.remove("in") }
    if io.exists("away") { io.rename("away", "in") } else { file_details.chmod("in", 0o755) }
  })
}

test "watch logs each outage of the inbox once, leaves the sheets, and carries on" with scenarios {
  set_time_limit(120s)
  outage = each(Outage.all)
  with_keeper(() => {
    send("jan.csv", report_of(["north,food,h1,5"]))
    send("feb.csv", "")  // Its problem isn't logged again after an outage.
    watcher = start_command(watch_command)
    wait(5s)
    for amount, length in [2s, 61s, 5m] {
      (sheets, log_size) = (published(), watcher.stderr().lines().size)
      outage.begin()
      wait(length)
      expect published() == sheets
      outage.end()
      send("jan.csv", report_of(["north,food,h1,{amount}"]))
      expect becomes_true(1m, () => overall() == "{amount},1")
      wait(5s)
      expect watcher.stderr().lines().size == log_size + 1
    }
  })
}

test "the inbox can go at any point of watch's round" with scenarios {
  set_time_limit(120s)
  outage = each(Outage.moved, Outage.closed)
  with_keeper(() => {
    send("north/jan.csv", report_of(["north,food,h1,5"]))
    watcher = start_command(watch_command)
    wait(5s)
    _ = interrupt_anywhere(
      () => {
        send("north/jan.csv", report_of(["north,food,h1,6"]))
        wait(10s)
      },
      _ => outage.begin(),
    )

    wait(5s)
    expect not sheet("reports").contains("missing")
    outage.end()
    expect becomes_true(1m, () => overall() == "6,1" and problems().is_empty())
    expect watcher.exit_code() is none
  })
}

test "without the inbox, sync exits with 2, and so does watch at its start" with scenarios {
  outage = each(Outage.all)
  with_keeper(() => {
    send("jan.csv", report_of(["north,food,h1,5"]))
    _ = run_sync()
    sheets = published()
    outage.begin()
    for command in [sync_command, watch_command] {
      expect refusal(run_command(command)).contains("\"in")
    }

    expect published() == sheets
  })
}

test "watch still exits with 2 if it's the books that fail" with scenarios {
  with_keeper(() => {
    watcher = start_command(watch_command)
    wait(5s)
    main_host().edit_disk(disk => disk.denied.push("books/published"))
    send("jan.csv", report_of(["north,food,h1,5"]))
    expect watcher.wait_for_exit(5s) == 2
  })
}
