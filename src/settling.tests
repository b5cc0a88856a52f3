// These tests change a file while the real main is waiting to read it, or is reading it.
import csv
import time
import server/scenarios { becomes_true, run_command, start_command, wait }
import ./scenes {
  interrupt_anywhere, overall, refusal, report_of, run_audit, run_sync, send, sheet, sync_command,
  watch_command, with_keeper,
}

test "a file is read once it has settled, and its revision has that time" with scenarios {
  (option, settle) = each(("", 2s), ("--settle 30s", 30s))
  with_keeper(() => {
    send("jan.csv", report_of(["north,food,h1,5"]))
    sent_at = Clock.now()
    expect run_command("{sync_command} {option}").exit_code == 0
    revised_at = time.parse(csv.rows(sheet("revisions"), ',')[1][1]) else panic("it's a time")
    expect settle <= revised_at - sent_at < settle + 1s
    expect refusal(run_command("{sync_command} --settle 19ms")).contains("at least 20ms")
  })
}

test "a correction that's being written is reported in place of the last refusal" with scenarios {
  with_keeper(() => {
    send("jan.csv", "")
    _ = run_sync()
    send("jan.csv", "district")
    running = start_command(sync_command)
    wait(1s)
    send("jan.csv", report_of(["north,food,h1,5"]))
    expect running.wait_for_exit(5s) == 1 and overall() == "0,0"
    expect running.stderr()
      == "keeper: jan.csv: it's still being written (nothing from it is counted)\n"
  })
}

test "a file that keeps changing isn't read, and doesn't hold up the others" with scenarios {
  with_keeper(() => {
    send("feb.csv", report_of(["north,food,h2,100"]))
    watcher = start_command(watch_command)
    for amount in 1..=20 {
      send("jan.csv", report_of(["north,food,h1,{amount}"]))
      wait(1s)
    }

    expect overall() == "100,1" and watcher.stderr().contains("still being written")
    expect becomes_true(5s, () => overall() == "120,2")
  })
}

test "an overwrite at any point of a sync is neither mixed in nor missed" with scenarios {
  set_time_limit(120s)
  with_keeper(() => {
    send("jan.csv", report_of(["north,food,h1,1"]))
    _ = run_sync()
    send("jan.csv", report_of(["north,food,h1,2"]))
    overwrite = interrupt_anywhere(run_sync, _ => {
      wait(10ms)
      send("jan.csv", report_of(["north,food,h2,4"]))
    })

    expect overall() is "1,1" | "2,1" | "4,1"
    expect run_sync().exit_code == 0 and run_audit().exit_code == 0
    expect overall() == if overwrite is none { "2,1" } else { "4,1" }
  })
}
