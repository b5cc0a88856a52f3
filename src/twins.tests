// These tests send reports under paths that look alike, to the real main on a simulated machine.
import server/scenarios { CommandResult, power_loss, remove_file, start_command, wait }
import ./old_books
import ./scenes {
  ask, overall, problems, report_of, run_audit, run_sync, send, sheet, watch_command, with_keeper,
}

fn send_amount(name: Str, amount: Int) { send(name, report_of(["north,food,h1,{amount}"])) }

const composed = "S\u{e9}gou/2027-01.csv"
const decomposed = "Se\u{301}gou/2027-01.csv"

test "a report waits until its twin is withdrawn" with scenarios {
  with_keeper(() => {
    send_amount(composed, 50)
    send_amount("Segou/2027-01.csv", 7)
    expect run_sync().exit_code == 0

    send_amount(decomposed, 60)
    for _ in 0..2 {
      result = run_sync()
      expect overall() == "57,1" and result.exit_code == 1 and result.stdout == ""
      expect result.stderr.contains("its twin {composed} ") and problems().keys() == [decomposed]
    }

    send(composed, "WITHDRAWN\n")
    expect run_sync() == CommandResult {
      stdout: "revision 3: withdrawn \"{composed}\"\nrevision 4: added \"{decomposed}\"\n",
    }

    expect overall() == "67,1"
  })
}

test "of twins that arrive together, the first valid one is taken in" with scenarios {
  with_keeper(() => {
    send("North/2027-01.csv", "district,activity,household,amount\nNorth,food,H1,5\n")
    send_amount("north/2027-01.CSV", 6)
    send_amount("north/2027-01.csv", 7)
    send_amount("north/2027-02.csv", 8)
    result = run_sync()
    expect result.stdout
      == "revision 1: added north/2027-01.CSV\nrevision 2: added north/2027-02.csv\n"
    expect result.exit_code == 1 and result.stderr.count("its twin north/2027-01.CSV ") == 2
  })
}

// Those in one list are the same but for case and the encoding of accents.
const spellings: List<List<Text>> = [
  ["S\u{e9}gou/a.csv", "Se\u{301}gou/a.csv", "S\u{c9}GOU/A.csv", "sE\u{301}gou/a.CSV"],
  ["Segou/a.csv", "segou/a.csv"],
  [" Segou/a.csv"],
  ["Segou /a.csv"],
  ["Se gou/a.csv"],
  ["Se  gou/a.csv"],
  ["Se\u{a0}gou/a.csv"],
  ["Segou/\u{ff41}.csv"],
  ["Vi\u{1ec7}t.csv", "Vie\u{323}\u{302}t.csv", "Vie\u{302}\u{323}t.csv"],
  ["Λέσβος.csv", "ΛΈΣΒΟΣ.csv"],
  ["Gießen.csv", "GIESSEN.csv"],
  ["\u{d55c}.csv", "\u{1112}\u{1161}\u{11ab}.csv"],
  ["İzmir.csv"],
  ["Izmir.csv", "izmir.csv"],
]

test "paths are twins just if they differ only in case or in how accents are encoded"
    with scenarios {
  with_keeper(() => {
    for twins in spellings {
      for name in twins { send_amount(name, 1) }
    }

    expect run_sync().exit_code == 1 and overall() == "{spellings.size},1"
    expect Set.of(problems().keys())
      == Set.of(spellings.flat_map(twins => copy twins.sorted()[1..]))
  })
}

test "twins in old books stay in force, and are problems until only one is" with scenarios {
  with_keeper(() => {
    old_books.accept("a.CSV", ["north,food,h1,1"])
    old_books.accept("a.csv", ["north,food,h1,2"])
    expect run_sync().exit_code == 1 and overall() == "3,1"
    expect problems()["a.CSV"].contains("twin a.csv") and problems()["a.csv"].contains("twin a.CSV")

    send_amount("a.csv", 4)
    send_amount("A.csv", 8)
    expect run_sync().exit_code == 1 and overall() == "5,1" and problems().size == 3
    send("a.CSV", "WITHDRAWN")
    expect run_sync().exit_code == 1 and overall() == "4,1" and problems().keys() == ["A.csv"]
    expect problems()["A.csv"].contains("twin a.csv")
    remove_file("in/A.csv")
    expect run_sync() == CommandResult {} and run_audit().exit_code == 0
  })
}

test "a waiting report is named to whoever asks about its period, and isn't read again"
    with scenarios {
  with_keeper(() => {
    send_amount(composed, 50)
    _ = run_sync()
    send_amount(decomposed, 60)
    said = run_sync().stderr
    asked = ask("figures --from 2027-01")
    expect asked.exit_code == 1 and asked.stderr.contains("its twin {composed} ")
    expect ask("figures --from 2027-02").exit_code == 0

    started = Clock.now()
    expect run_sync().stderr == said and Clock.now() - started < 1s
  })
}

test "a watch logs a waiting report once, and takes it in when its twin goes" with scenarios {
  with_keeper(() => {
    send_amount("A.csv", 50)
    send_amount("a.csv", 60)
    watcher = start_command(watch_command)
    wait(5m)
    send("A.csv", "WITHDRAWN")
    wait(5s)
    expect overall() == "60,1" and watcher.stderr().count("twin") == 1
  })
}

test "whatever fails as a twin is withdrawn, the next sync takes in the waiting report"
    with scenarios {
  set_time_limit(120s)
  with_keeper(() => {
    send_amount("a.csv", 50)
    _ = run_sync()
    send_amount("A.csv", 60)
    _ = run_sync()
    send("a.csv", "WITHDRAWN")
    _ = simulate(() => run_sync())
    expect overall() is "50,1" | "0,0" | "60,1"
    expect run_sync().exit_code == 0
    power_loss()
    expect overall() == "60,1" and sheet("reports").contains("A.csv,yes,,")
  })
}
