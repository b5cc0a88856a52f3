// These tests give the real main an inbox with links in it, or with parts that can't be read.
import csv
import file_details
import io
import server/scenarios { CommandResult, main_host, remove_file, write_file }
import ./scenes {
  in_inbox, make_link, overall, problems, report_of, run_sync, send, sheet, with_keeper,
}

test "a linked office is reported, and isn't followed" with scenarios {
  with_keeper(() => {
    send("jan.csv", report_of(["north,food,h1,5"]))
    write_file("office/feb.csv", report_of(["south,food,h2,2"]))
    make_link("south", "../office")
    for _ in 0..2 {
      result = run_sync()
      expect result.exit_code == 1 and result.stderr.contains("south: it's a link")
      expect overall() == "5,1" and problems().keys() == ["south"]
    }

    main_host().run_function(() => io.remove("in/south"))
    expect run_sync() == CommandResult {}
  })
}

test "any link that isn't hidden is reported, and so is each report that it stands in for"
    with scenarios {
  set_time_limit(120s)
  place = each("south", "south/2026", "south/jan.csv", "new (1).csv", "a.txt", ".old", ".trash/a")
  target: Path = each("../office", "../office/jan.csv", "../../office", "nowhere", "south", ".")
  with_keeper(() => {
    names: List<Text> = ["south/2026/feb.csv", "south/jan.csv", "southeast/mar.csv"]
    for name in names + [".trash/b.csv"] { send(name, report_of(["south,food,h1,1"])) }
    for name in ["jan.csv", "2026/feb.csv"] { write_file("office/{name}", "WITHDRAWN") }
    _ = run_sync()
    main_host().run_function(() => io.remove_tree(in_inbox(place)))
    make_link(place, target)
    send("zone.csv", report_of(["north,food,h2,10"]))

    var expected = Set.of(names.filter(name => name.starts_with("{place}/")))
    if not place.starts_with(".") { expected.add(place) }
    for _ in 0..2 {
      expect run_sync().exit_code == if expected.is_empty() { 0 } else { 1 }
      expect overall() == "13,2" and Set.of(problems().keys()) == expected
      for _, problem in problems() {
        expect problem.contains("a link") and not problem.lower_ascii().contains("withdraw")
      }
    }
  })
}

test "a new office's folder or file that can't be read is reported, until it can" with scenarios {
  place = each("south", "south/feb.csv")
  with_keeper(() => {
    send("jan.csv", report_of(["north,food,h1,5"]))
    _ = run_sync()
    send("south/feb.csv", report_of(["south,food,h2,2"]))
    main_host().edit_disk(disk => disk.denied.push("in/{place}"))
    problem = "it can't be read: access is denied"
    expect run_sync() == CommandResult {
      exit_code: 1,
      stderr: "keeper: {place}: {problem} (nothing from it is counted)\n",
    }

    expect overall() == "5,1" and csv.rows(sheet("reports"), ',')[2] == [place, "no", problem, ""]

    main_host().edit_disk(disk => disk.denied.clear())
    expect run_sync() == CommandResult { stdout: "revision 2: added south/feb.csv\n" }
    expect overall() == "7,2" and not sheet("reports").contains(problem)
  })
}

test "a report in a folder that can't be read isn't called missing" with scenarios {
  with_keeper(() => {
    send("south/2026/feb.csv", report_of(["south,food,h2,2"]))
    _ = run_sync()
    main_host().edit_disk(disk => disk.denied.push("in/south"))
    expect run_sync().exit_code == 1 and overall() == "2,1"
    expect csv.rows(sheet("reports"), ',')[2][..3]
      == ["south/2026/feb.csv", "yes", "it can't be read: access is denied"]
  })
}

test "whichever folder is closed, just the file that's gone is called missing" with scenarios {
  folder: Path = each("in/south", "in/south/2026")
  mode = each(0, 0o100, 0o400)
  with_keeper(() => {
    names = ["south/jan.csv", "south/2026/feb.csv", "south/2026.csv", "southeast/mar.csv"]
    for name in names { send(name, report_of(["south,food,h2,2"])) }
    _ = run_sync()
    remove_file("in/southeast/mar.csv")
    main_host().run_function(() => file_details.chmod(folder, mode))
    expect run_sync().exit_code == 1 and overall() == "8,1"
    missing = csv.rows(sheet("reports"), ',').filter(row => row[2].contains("missing"))
    expect missing.map(row => copy row[0]) == ["southeast/mar.csv"]
  })
}

test "a correction that can't be opened is reported, and is tried again" with scenarios {
  with_keeper(() => {
    send("jan.csv", report_of(["north,food,h1,5"]))
    _ = run_sync()
    send("jan.csv", report_of(["north,food,h1,6"]))
    main_host().run_function(() => file_details.chmod("in/jan.csv", 0))
    result = run_sync()
    expect result.exit_code == 1 and result.stderr.contains("jan.csv: it can't be read")
    expect overall() == "5,1" and sheet("reports").contains("jan.csv,yes,")

    main_host().edit_disk(disk => disk.ignores_modes = true)  // The file's stamp stays as it is.
    expect run_sync().exit_code == 0 and overall() == "6,1"
  })
}
