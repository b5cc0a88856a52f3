// These tests run `figures` and `why` through the real main, on a simulated machine.
import csv
import file_details
import sim
import server/scenarios {
  CommandResult, check_concurrent, main_host, power_loss, remove_file, start_command, wait,
  write_file,
}
import ./archive
import ./model { Activity, District, Model }
import ./old_books
import ./scenes {
  Upload, ask, contents_of, copy_problem, files_in, interrupt_anywhere, problems, refusal,
  report_of, run_audit, run_sync, send, sheet, sync_command, upload, watch_command, with_keeper,
}

const quarter = "--from 2027-01 --to 2027-03"

fn figures_of(rows: [Str]) -> Text {
  "total,district,activity,amount,households,revision\n" + rows.map(row => "{row}\n").join("")
}

// One sync adds four reports, as revisions 1 to 4. The next withdraws one and corrects two, as
// revisions 5 to 7, and refuses a report for May that's cut short.
fn report_and_correct() {
  send("2027-03-31/south.csv", report_of(["South,food,H2,7", "South,food,H3,8"]))
  send("north/2027-01.csv", report_of(["North,food,H1,30", "North,water,H1,5", "North,food,H2,20"]))
  send("north/2027-02.csv", report_of(["North,food,H1,10"]))
  send("north/2027-04.csv", report_of(["North,food,H3,100"]))
  expect run_sync().exit_code == 0

  send("2027-03-31/south.csv", "WITHDRAWN\n")
  send("north/2027-01.csv", report_of(["North,food,H2,25"]))
  send("north/2027-04.csv", report_of(["North,food,H3,90"]))
  send("south/2027-05.csv", "district,activity,household,amount\nSouth,food,H5,4\n")
  expect run_sync().exit_code == 1
}

test "a quarter's figures stay as they were at a revision" with scenarios {
  with_keeper(() => {
    report_and_correct()
    expect ask("figures {quarter} --at 4") == CommandResult {
      stdout: figures_of([
        "overall,,,80,3,4",
        "activity,,food,75,3,4",
        "activity,,water,5,1,4",
        "district,north,,65,2,4",
        "district and activity,north,food,60,2,4",
        "district and activity,north,water,5,1,4",
        "district,south,,15,2,4",
        "district and activity,south,food,15,2,4",
      ]),
    }

    expect ask("figures --at 0") == CommandResult { stdout: figures_of(["overall,,,0,0,0"]) }
    expect ask("figures --to 2026-12") == CommandResult { stdout: figures_of(["overall,,,0,0,7"]) }
  })
}

test "an undated report is named if it's in force, and counts if there's no period" with scenarios {
  with_keeper(() => {
    report_and_correct()
    send("south/2027-05.csv", report_of(["South,food,H5,4"]))
    send("south/2027-01 to 2027-02.csv", report_of(["South,food,H6,1000"]))
    expect run_sync().exit_code == 0
    expect ask("figures {quarter}") == CommandResult {
      exit_code: 1,
      stdout: figures_of([
        "overall,,,35,2,9",
        "activity,,food,35,2,9",
        "district,north,,35,2,9",
        "district and activity,north,food,35,2,9",
      ]),
      stderr: "keeper: \"south/2027-01 to 2027-02.csv\": it's undated, since its path has "
        + "different months, so it's left out\n",
    }

    whole = ask("figures")
    expect whole.exit_code == 0 and whole.stdout.lines()[1] == "overall,,,1129,5,9"

    send("south/2027-01 to 2027-02.csv", "WITHDRAWN")
    _ = run_sync()
    expect [7, 8, 9, 10].map(at => ask("figures --to 2027-03 --at {at}").exit_code) == [0, 1, 1, 0]
  })
}

test "figures show the largest amounts and odd names exactly, and no unfinished upload"
    with scenarios {
  with_keeper(() => {
    send("2027-01.csv", report_of(["=Gao,food,H1,9223372036854775807"]))
    send("2027-02.csv", report_of(["=Gao,food,H1,9223372036854775800", `"Gao, Ville",food,H2,0`]))
    send("2027-03.csv", report_of([]))
    send("2027-04.csv.part", report_of(["Gao,food,H3,1"]))
    send(".trash/2027-05.csv", report_of(["Gao,food,H4,1"]))
    synced = run_sync()
    expect synced.exit_code == 0
    expect synced.stdout.lines() == [
      "revision 1: added 2027-01.csv",
      "revision 2: added 2027-02.csv",
      "revision 3: added 2027-03.csv",
    ]

    expect ask("figures") == CommandResult {
      stdout: figures_of([
        "overall,,,18446744073709551607,2,3",
        "activity,,food,18446744073709551607,2,3",
        `"district","'=gao","","18446744073709551607","1","3"`,
        `"district and activity","'=gao","food","18446744073709551607","1","3"`,
        `district,"gao, ville",,0,1,3`,
        `district and activity,"gao, ville",food,0,1,3`,
      ]),
    }
  })
}

test "figures from before spaces were counted again are as they were counted then" with scenarios {
  with_keeper(() => {
    old_books.accept("2027-01.csv", ["north east,food,hh 1,5"])
    old_books.accept("2027-02.csv", ["north  east,food,hh  1,7"])
    given = ask("figures {quarter} --at 2")
    expect given.stdout.contains("overall,,,12,2,2") and given.stdout.contains("north  east,,7,1,2")
    _ = run_sync()
    expect ask("figures {quarter} --at 2") == given
    expect ask("figures {quarter}").stdout.contains("district,north east,,12,1,3")
  })
}

test "a question that makes no sense gets no answer" with scenarios {
  with_keeper(() => {
    report_and_correct()
    for month in ["2027-1", "2027-00", "2027-13", "27-01", "02027-01", "2027-01-31", "''", "Q1"] {
      for end in ["--from", "--to"] { expect refusal(ask("figures {end} {month}")).contains(end) }
    }

    expect refusal(ask("figures --from 2027-01 --to 2026-12")).contains("ends before it begins")
    expect refusal(ask("figures --at 8")).contains("haven't reached revision 8")
    expect refusal(ask("figures --at -1")).contains("--at")
    expect refusal(ask("why --since 0 --to 2027-1")).contains("--to")
    expect refusal(ask("why --since 0 --from 2027-01 --to 2026-12"))
      .contains("ends before it begins")
    expect refusal(ask("why --since 8")).contains("haven't reached revision 8")
    expect refusal(ask("why --since 0 --district Nroth")).contains("ever had the district")
    expect refusal(ask("why --since 0 --district food")).contains("ever had the district")
    expect refusal(ask("why --since 0 --district north --activity ''"))
      .contains("ever had the activity")
  })
}

test "books that an audit refuses give no answer to a question" with scenarios {
  place = each("books/journal/", "books/last-revision", "books/")
  with_keeper(() => {
    report_and_correct()
    for name in files_in(place) { write_file(name, "8\n") }
    expect refusal(ask("figures --at 0")) == run_audit().stderr
    expect refusal(ask("why --since 0")) == run_audit().stderr
  })
}

test "figures need just the contributions that they count, and change nothing" with scenarios {
  with_keeper(() => {
    send("2027-01.csv", report_of(["north,food,h1,1"]))
    send("2027-04.csv", report_of(["north,food,h1,2"]))
    _ = run_sync()
    unneeded = files_in("books/contributions/")
    send("2027-01.csv", report_of(["north,food,h1,4"]))
    _ = run_sync()
    given = ask("figures {quarter}")
    for name in unneeded + files_in("books/copies/") { remove_file(name) }

    changes = main_host().edit_disk(disk => disk.changes_tried)
    expect ask("figures {quarter}") == given and given.exit_code == 0
    expect main_host().edit_disk(disk => disk.changes_tried) == changes
    expect refusal(ask("figures {quarter} --at 2")).contains("missing or damaged")

    for name in files_in("books/contributions/") { write_file(name, "") }
    expect refusal(ask("figures {quarter}")).contains("missing or damaged")
  })
}

const cut_short = "it has no END row, so it may have been cut short"

test "a problem is named, unless it's outside the period or a revision is given" with scenarios {
  with_keeper(() => {
    report_and_correct()
    stdout = figures_of([
      "overall,,,90,1,7",
      "activity,,food,90,1,7",
      "district,north,,90,1,7",
      "district and activity,north,food,90,1,7",
    ])

    stderr = "keeper: south/2027-05.csv: {cut_short}\n"
    expect ask("figures --from 2027-04") == CommandResult { exit_code: 1, stdout, stderr }
    expect ask("figures --from 2027-04 --at 7") == CommandResult { stdout }
    expect ask("figures").stderr == stderr and ask("figures {quarter}").exit_code == 0

    remove_file("in/south/2027-05.csv")
    _ = run_sync()
    expect ask("figures --from 2027-04") == CommandResult { stdout }
  })
}

test "an answer names each problem that only the inbox shows" with scenarios {
  with_keeper(() => {
    send("=2027-01.csv", report_of(["north,food,h1,1"]))
    _ = run_sync()
    remove_file("in/=2027-01.csv")
    for name in ["2027-02 (1).csv", "2027-03/a.csv", "2027-04/a.csv"] { send(name, report_of([])) }
    send("2027-05+2027-06.csv", "WITHDRAWN")
    main_host().edit_disk(disk => disk.denied = ["in/2027-03", "in/2027-04"])
    main_host().run_function(() => file_details.make_symlink("../office", "in/south"))
    expect run_sync().exit_code == 1 and problems().size == 6

    result = ask("figures {quarter}")
    expect result.exit_code == 1 and result.stderr.lines().size == 5
    for name, problem in problems() {
      expect result.stderr.contains(name.trim_prefix("'")) == (name != "2027-04")
      expect result.stderr.contains(problem)
    }
  })
}

test "without reports.csv as it was published, only a given revision is answered" with scenarios {
  is_lost = each(true, false)
  with_keeper(() => {
    report_and_correct()
    path = "books/published/reports.csv"
    if is_lost {
      remove_file(path)
    } else {
      write_file(path, sheet("reports").replace(cut_short, ""))
    }

    expect refusal(ask("why --since 7")).contains("reports.csv")
    expect refusal(ask("figures")).contains("reports.csv") and ask("figures --at 7").exit_code == 0
    _ = run_sync()
    expect ask("figures").stderr.contains(cut_short)
  })
}

const unfinished = "keeper: the last sync didn't finish, so reports may be missing: run it again\n"

test "a sync that didn't publish is named, along with the files that it refused" with scenarios {
  (name, has_revised) = each(("2027-01.csv", false), ("2027-01.csv", true), ("2027-03.csv", true))
  with_keeper(() => {
    send("2027-01.csv", report_of(["north,food,h1,1"]))
    _ = run_sync()
    send(name, "")
    if has_revised { send("2027-02.csv", report_of(["north,food,h1,2"])) }
    main_host().edit_disk(disk => disk.denied.push("books/published/figures.csv"))
    expect run_sync().exit_code == 2

    result = ask("figures {quarter}")
    expect result.exit_code == 1 and result.stderr == "keeper: {name}: {cut_short}\n{unfinished}"
    expect result.stdout.lines()[1]
      == if has_revised { "overall,,,3,1,2" } else { "overall,,,1,1,1" }
  })
}

test "an invalid copy or twin is only called one once a sync has published" with scenarios {
  (name, problem) = each(("2027-01 (1).csv", copy_problem), ("2027-01.CSV", "its twin 2027-01.csv"))
  with_keeper(() => {
    send("2027-01.csv", report_of(["north,food,h1,1"]))
    _ = run_sync()
    send(name, "")
    send("2027-02.csv", report_of(["north,food,h1,2"]))
    main_host().edit_disk(disk => disk.denied.push("books/published/figures.csv"))
    expect run_sync().exit_code == 2 and ask("figures").stderr.contains(cut_short)

    main_host().edit_disk(disk => disk.denied.clear())
    expect run_sync().exit_code == 1 and ask("figures").stderr.contains(problem)
  })
}

test "a first sync that didn't publish is named, but books without last-revision are whole"
    with scenarios {
  with_keeper(() => {
    old_books.accept("2027-01.csv", ["north,food,h1,1"])
    expect ask("figures").stderr == unfinished
    _ = run_sync()
    remove_file("books/last-revision")
    expect ask("figures").exit_code == 0
  })
}

fn why_of(rows: [Str]) -> Text {
  "revision,report,action,amount_before,amount_after,households_before,households_after\n"
    + rows.map(row => "{row}\n").join("")
}

test "why lists each later revision that changed the period's own total" with scenarios {
  with_keeper(() => {
    report_and_correct()
    expect ask("why --since 4 {quarter} --activity ' FOOD'") == CommandResult {
      stdout: why_of([
        "5,2027-03-31/south.csv,withdrawn,75,60,3,2",
        "6,north/2027-01.csv,corrected,60,35,2,2",
      ]),
    }

    // Neither name has to be in a report that's in force, or in the period, or beside the other.
    for total in ["--activity water {quarter}", "--to 2027-02"] {
      expect ask("why --since 0 --district south {total}") == CommandResult { stdout: why_of([]) }
    }

    expect ask("why --since 7") == CommandResult {
      exit_code: 1,
      stdout: why_of([]),
      stderr: "keeper: south/2027-05.csv: {cut_short}\n",
    }
  })
}

test "why leaves out a correction that moved nothing, and names one that was refused"
    with scenarios {
  with_keeper(() => {
    send("2027-01.csv", report_of(["Gao,food,H1,30", "Gao,food,H2,20"]))
    send("2027-02.csv", report_of(["Gao,food,H3,7"]))
    expect run_sync().exit_code == 0
    send("2027-01.csv", "district,activity,household,amount\nGao,food,H1,35\nGao,food,H2,2")
    send("2027-02.csv", report_of(["Gao,food,H4,7"]))
    expect run_sync() == CommandResult {
      exit_code: 1,
      stdout: "revision 3: corrected 2027-02.csv\n",
      stderr: "keeper: 2027-01.csv: {cut_short} (its last accepted version stays in force)\n",
    }

    expect ask("why --since 0") == CommandResult {
      exit_code: 1,
      stdout: why_of(["1,2027-01.csv,added,0,50,0,2", "2,2027-02.csv,added,50,57,2,3"]),
      stderr: "keeper: 2027-01.csv: {cut_short}\n",
    }
  })
}

test "why names the undated reports that are in force now, and guards a formula" with scenarios {
  with_keeper(() => {
    send("=2027-01.csv", report_of(["north,food,h1,1"]))
    send("jan.csv", report_of(["north,food,h1,2"]))
    _ = run_sync()
    send("jan.csv", "WITHDRAWN")
    send("feb.csv", report_of(["north,food,h1,4"]))
    _ = run_sync()
    expect ask("why --since 2 {quarter}") == CommandResult {
      exit_code: 1,
      stdout: why_of([]),
      stderr: "keeper: feb.csv: it's undated, since its path has no month, so it's left out\n",
    }

    expect csv.rows(ask("why --since 0").stdout, ',')[1][1] == "'=2027-01.csv"
  })
}

test "why shows a recount, and finds a name however its spaces are typed" with scenarios {
  with_keeper(() => {
    old_books.accept("2027-01.csv", ["north east,food,hh 1,5"])
    old_books.accept("2027-02.csv", ["north  east,food\u{a0}aid,hh  1,7"])
    expect ask("why --since 0 --activity 'Food Aid'").stdout
      == why_of(["2,2027-02.csv,added,0,7,0,1"])
    _ = run_sync()
    for name in ["north east", "North  East", "\u{a0}north\u{3000}east "] {
      expect ask("why --since 2 --district '{name}'")
        == CommandResult { stdout: why_of(["3,2027-02.csv,corrected,5,12,1,1"]) }
    }
  })
}

test "why needs each version from that revision on, but none outside the period" with scenarios {
  with_keeper(() => {
    send("2027-01.csv", report_of(["north,food,h1,1"]))
    _ = run_sync()
    for amount in [2, 4] {
      send("2027-04.csv", report_of(["north,food,h1,{amount}"]))
      _ = run_sync()
    }

    unneeded = files_in("books/contributions/")
    for amount in [8, 16, 32] {
      send("2027-01.csv", report_of(["north,food,h1,{amount}"]))
      _ = run_sync()
    }

    for name in unneeded + files_in("books/copies/") { remove_file(name) }
    stdout = why_of(["5,2027-01.csv,corrected,8,16,1,1", "6,2027-01.csv,corrected,16,32,1,1"])
    expect ask("why --since 4 {quarter}") == CommandResult { stdout }
    for name, contents in contents_of("books/contributions/") {
      write_file(name, "damaged")
      expect refusal(ask("why --since 4 {quarter}")).contains(name.trim_prefix("books/"))
      write_file(name, contents)
    }
  })
}

// Revisions 1 to 3 spell one district in three ways.
fn report_three_spellings() {
  send("east/2027-01.csv", report_of(["Ségou,food,H1,30", "Ségou,food,H2,20", "Mopti,food,H3,7"]))
  send("east/2027-02.csv", report_of(["Segou,food,H4,10", "Segou,water,H5,5"]))
  send("east/2027-04.csv", report_of(["Segu,cash,H6,100"]))
  expect run_sync().exit_code == 0
}

const both_merges = "--merge Segou=Ségou --merge Segu=Ségou"

fn correct_february(rows: [Str]) {
  send("east/2027-02.csv", report_of(rows))
  expect run_sync().exit_code == 0
}

test "a merge shows a district's spellings as one, and isn't remembered" with scenarios {
  with_keeper(() => {
    report_three_spellings()
    (apart, stored) = (ask("figures {quarter}"), contents_of("books/"))
    expect ask("figures {quarter} --merge Segou=Ségou") == CommandResult {
      stdout: figures_of([
        "overall,,,72,5,3",
        "activity,,food,67,4,3",
        "activity,,water,5,1,3",
        "district,mopti,,7,1,3",
        "district and activity,mopti,food,7,1,3",
        "district,ségou,,65,4,3",
        "district and activity,ségou,food,60,3,3",
        "district and activity,ségou,water,5,1,3",
      ]),
    }

    expect ask("figures {quarter}") == apart and contents_of("books/") == stored

    correct_february(["Segou,food,H4,12"])
    expect ask("figures --from 2027-02 --at 3 --merge ' SEGOU = ségou' --merge Segu=Ségou")
      == CommandResult {
        stdout: figures_of([
          "overall,,,115,3,3",
          "activity,,cash,100,1,3",
          "activity,,food,10,1,3",
          "activity,,water,5,1,3",
          "district,ségou,,115,3,3",
          "district and activity,ségou,cash,100,1,3",
          "district and activity,ségou,food,10,1,3",
          "district and activity,ségou,water,5,1,3",
        ]),
      }
  })
}

test "a household under both spellings counts once, in one report or in two" with scenarios {
  with_keeper(() => {
    send("2027-01.csv", report_of(["Ségou,food,H1,1", "Segou,food,H1,2", "Segou,segou,H2,4"]))
    send("2027-02.csv", report_of(["Ségou,food,H2,8"]))
    _ = run_sync()
    expect ask("figures --merge Segou=Ségou").stdout == figures_of([
      "overall,,,15,2,2",
      "activity,,food,11,2,2",
      "activity,,segou,4,1,2",
      "district,ségou,,15,2,2",
      "district and activity,ségou,food,11,2,2",
      "district and activity,ségou,segou,4,1,2",
    ])
  })
}

test "a merged name may be from a later revision, or a report that's withdrawn" with scenarios {
  with_keeper(() => {
    report_three_spellings()
    send("east/2027-04.csv", "WITHDRAWN")
    _ = run_sync()
    expect ask("figures --merge Segu=Ségou") == ask("figures")
    expect ask("figures --at 1 --merge Ségou=Segu").stdout
      == ask("figures --at 1").stdout.replace("ségou", "segu")
  })
}

test "a merge takes in each spacing that old books counted, and its answer lasts" with scenarios {
  with_keeper(() => {
    old_books.accept("2027-01.csv", ["n\u{a0}e,food,h1,1", "n e,food,h2,2", "far  west,food,h1,4"])
    old_books.accept("2027-02.csv", ["north  east,food,h1,8"])
    question = "figures --at 2 --merge 'N E=North East'"
    stdout = figures_of([
      "overall,,,15,2,2",
      "activity,,food,15,2,2",
      "district,far  west,,4,1,2",
      "district and activity,far  west,food,4,1,2",
      "district,north east,,11,2,2",
      "district and activity,north east,food,11,2,2",
    ])

    expect ask(question) == CommandResult { stdout }
    _ = run_sync()
    expect ask(question) == CommandResult { stdout }
  })
}

test "why explains the merged total under either name" with scenarios {
  with_keeper(() => {
    report_three_spellings()
    correct_february(["Segou,food,H4,12"])
    for name in ["Segou", "SÉGOU"] {
      expect ask("why --since 0 --district {name} --merge Segou=Ségou") == CommandResult {
        stdout: why_of([
          "1,east/2027-01.csv,added,0,50,0,2",
          "2,east/2027-02.csv,added,50,65,2,4",
          "4,east/2027-02.csv,corrected,65,62,4,3",
        ]),
      }
    }

    // Neither of these names has had the activity, but a third that's merged with them has.
    expect ask("why --since 0 --district Segou --activity cash --merge Segou=Ségou").stdout
      == why_of([])
    expect ask("why --since 0 --district Segou --activity cash {both_merges}").stdout
      == why_of(["3,east/2027-04.csv,added,0,100,0,1"])

    for total in ["", "--activity food", "--district Mopti"] {
      expect ask("why --since 0 {total} {both_merges}") == ask("why --since 0 {total}")
    }
  })
}

test "a correction that only mends the spelling doesn't move the merged total" with scenarios {
  with_keeper(() => {
    report_three_spellings()
    correct_february(["Ségou,food,H4,10", "Ségou,water,H5,5"])
    correct_february(["Ségou,food,H4,10", "Segou,water,H1,5"])
    expect ask("why --since 3 --district Segou --merge Segou=Ségou").stdout
      == why_of(["5,east/2027-02.csv,corrected,65,65,4,3"])
  })
}

test "why finds a merged total that old books only counted with odd spaces" with scenarios {
  with_keeper(() => {
    old_books.accept("2027-01.csv", ["n  e,food  aid,h1,1", "north  east,water,h1,2"])
    for name in ["n e", "north east"] {
      question = "why --since 0 --district '{name}' --merge 'n e=north east'"
      expect ask(question).stdout == why_of(["1,2027-01.csv,added,0,3,0,1"])
      expect ask("{question} --activity 'food aid'").stdout
        == why_of(["1,2027-01.csv,added,0,1,0,1"])
    }
  })
}

test "a merge that makes no sense gets no answer" with scenarios {
  question = each("figures", "why --since 0")
  with_keeper(() => {
    report_three_spellings()
    send("2027-05.csv", "district,activity,household,amount\nGao,food,H7,4\n")
    _ = run_sync()
    for (values, reason) in [
      ("Segou", "exactly one ="),
      ("''", "exactly one ="),
      ("'Segou= '", "exactly one ="),
      ("Segu=Segou=Ségou", "exactly one ="),
      ("Sgeou=Ségou", "ever had the district sgeou"),
      ("Segou=Sgeou", "ever had the district sgeou"),
      ("Segou=Ségou --merge food=Mopti", "ever had the district food"),
      ("Gao=Mopti", "ever had the district gao"),
      ("Segu=Segou --merge SEGU=Ségou", "segu as a FROM twice"),
      ("Segu=Segou --merge Segou=Ségou", "segou as both a FROM and a TO"),
      ("Segou=segou", "segou as both a FROM and a TO"),
    ] {
      expect refusal(ask("{question} --merge {values}")).contains(reason)
    }
  })
}

// In the order of their paths. `month` counts from January 2027, and is 0 if there's none.
table File | path: Str               | month: Int {
  march    | "2027-03-31/south.csv"  | 3
  undated  | "jan.csv"               | 0
  january  | "north/2027-01.csv"     | 1
  february | "north/2027-02.csv"     | 2
  stray    | "south/2027-01 (1).csv" | 1
  south    | "south/2027-01.csv"     | 1
}

type End = Int where 1 <= it <= 3

data Question {
  from: End?,
  to: End?,
  revision: u8,
  district: District?,
  activity: Activity?,
  // It's asked again with the other districts merged into `target`, except one that's `kept_apart`.
  target: District,
  kept_apart: District?,
}

fn option(name: Str, value: Str) -> Text {
  if value == "" { "" } else { " --{name} {value}" }
}

fn Question.period(self) -> Text {
  option("from", @from.map(month => "2027-0{month}") else "")
    + option("to", @to.map(month => "2027-0{month}") else "")
}

fn Question.merges(self, merged: [District]) -> Text {
  merged.map(from => option("merge", "{from.name}={@target.name}")).join("")
}

fn Question.includes(self, file: File) -> Bool {
  (@from is none and @to is none) or (@from else 1) <= file.month <= (@to else 12)
}

// The files that standard error should name, once for each reason.
fn Question.doubts(self, expected: Model, revision: Int, with_problems: Bool) -> List<Text> {
  undated = File.all.filter(file => {
    file.month == 0 and not @includes(file) and expected.was_in_force(revision, file.path)
  })

  troubled = File.all.filter(file => {
    with_problems and expected.troubles.has(file.path) and (file.month == 0 or @includes(file))
  })

  (undated + troubled).map(file => copy file.path).sorted()
}

fn expect_answer(command: Str, sheet_text: Str, doubts: [Text]) {
  result = ask(command)
  expect result.stdout == sheet_text and result.exit_code == if doubts.is_empty() { 0 } else { 1 }
  named = result.stderr.lines().map(line => line.split(':').list()[1].trim().replace("\"", ""))
  expect named.sorted() == doubts
}

// It's asked with each of the districts `merged` as a FROM.
fn Question.check(self, expected: Model, merged: [District]) {
  options = @period() + @merges(merged)
  if (@from else 1) > (@to else 12) {
    expect refusal(ask("figures {options}")).contains("ends before it begins")
    return
  }

  if merged.any(
    from => not expected.has_ever_had(from.name) or not expected.has_ever_had(@target.name)
  ) {
    for command in ["figures", "why --since 0"] {
      expect refusal(ask("{command}{options}")).contains("no accepted report has ever had")
    }

    return
  }

  shown = expected.respelled(merged, @target)
  names = File.all.filter(file => @includes(file)).map(file => copy file.path)
  latest = expected.history.size
  at = Int(@revision) % (latest + 1)
  doubts = @doubts(expected, latest, with_problems: true)
  expect_answer("figures {options}", shown.period_figures(latest, names), doubts)
  expect_answer(
    "figures {options} --at {at}",
    shown.period_figures(at, names),
    @doubts(expected, at, with_problems: false),
  )

  (district, activity) = (@district?.name else "", @activity?.name else "")
  why = "why --since {at}{options}{option("district", district)}{option("activity", activity)}"
  if [district, activity].all(name => name == "" or expected.has_ever_had(name)) {
    explained = if merged.any(from => from.name == district) { @target.name } else { district }
    rows = shown.why(at, names, explained, activity)
    expect_answer(why, why_of(rows.map(row => row[..])), doubts)
  } else {
    expect refusal(ask(why)).contains("no accepted report has ever had")
  }
}

// Rule 13, from the two sheets alone.
fn Question.check_merge_is_harmless(self, merged: [District]) {
  (apart, together) = (ask("figures {@period()}"), ask("figures {@period()}{@merges(merged)}"))
  if together.exit_code == 2 { return }  // `check` says when that's right.
  named = merged.map(from => copy from.name) + [copy @target.name]
  rows = csv.rows(together.stdout, ',')
  expect rows.filter(row => not named.has(row[1]))
    == csv.rows(apart.stdout, ',').filter(row => not named.has(row[1]))
  expect amount_of(rows, "district") == amount_of(rows, "overall")
  expect together.stderr == apart.stderr
}

fn amount_of(rows: [List<Text>], kind: Str) -> Int {
  rows.filter(row => row[0] == kind).sum(row => row[3].to_int() else panic("it's an amount"))
}

type Rounds = List<(Map<File, Upload>, Question)> where it.size <= 6

test "figures and why match a model that recounts everything" (rounds: Rounds) with scenarios {
  set_time_limit(120s)
  with_keeper(() => {
    var expected = Model.new()
    for (uploads, question) in rounds {
      for file in File.all {
        if uploads.get(file) is some(what) { upload(edit expected, file.path, what) }
      }

      _ = run_sync()
      question.check(expected, merged: [])
      merged = District.all.filter(from => from != question.target and from != question.kept_apart)
      question.check(expected, merged)
      question.check_merge_is_harmless(merged)
    }
  })
}

// Whatever `stop_sync` leaves, the figures that are then given have to outlast a power cut and
// another correction.
fn expect_figures_to_last(stop_sync: fn()) {
  send("2027-01.csv", report_of(["north,food,h1,1"]))
  _ = run_sync()
  send("2027-01.csv", report_of(["north,food,h2,2"]))
  stop_sync()

  is_published = sheet("reports").contains(archive.digest_of(report_of(["north,food,h2,2"])))
  given = ask("figures {quarter}")
  row = given.stdout.lines()[1]
  expect row is "overall,,,1,1,1" | "overall,,,2,1,2"
  if row.ends_with(",2") and not is_published { expect given.exit_code == 1 }

  power_loss()
  send("2027-01.csv", report_of(["north,food,h3,4"]))
  expect run_sync().exit_code == 0
  revision = row.cut_last(',').1 else panic("the row has a revision")
  expect ask("figures {quarter} --at {revision}") == CommandResult { stdout: given.stdout }
}

test "figures that are given after a kill at any point never change" with scenarios {
  set_time_limit(120s)
  with_keeper(() => expect_figures_to_last(() => { _ = interrupt_anywhere(run_sync, sim.kill) }))
}

test "figures that are given after any simulated fault never change" with scenarios {
  set_time_limit(120s)
  with_keeper(() => expect_figures_to_last(() => { _ = simulate(() => run_sync()) }))
}

test "a question beside a sync is answered from before it or after it" with scenarios {
  set_time_limit(120s)
  question = each("figures", "why --since 0") + " {quarter} --books books"
  (first, second) = each((sync_command, question[..]), (question[..], sync_command))
  with_keeper(() => {
    send("2027-01.csv", report_of(["north,food,h1,5"]))
    _ = run_sync()
    send("2027-01.csv", report_of(["north,food,h2,7"]))
    send("2027-02.csv", report_of(["north,food,h2,1"]))
    send("2027-03.csv", "")
    check_concurrent(first, second, reads: [question])
  })
}

test "a question can be asked beside watch" with scenarios {
  with_keeper(() => {
    _ = start_command(watch_command)
    send("2027-01.csv", report_of(["north,food,h1,5"]))
    wait(10s)
    expect ask("figures {quarter}").exit_code == 0
    expect ask("why --since 0") == CommandResult { stdout: why_of(["1,2027-01.csv,added,0,5,0,1"]) }
  })
}
