// These tests run the real main on a simulated machine.
import csv
import file_details
import sim
import server/scenarios {
  CommandResult, main_host, power_loss, read_file, remove_file, run_command, start_command,
  write_file,
}
import ./model { Aid, Model }
import ./scenes {
  Upload, contents_of, copy_problem, files_in, interrupt_anywhere, overall, published, refusal,
  report_of, revision_rows, run_audit, run_sync, send, sheet, text_of, upload, with_keeper,
  withdrawal_problem,
}

test "check says what a file is" with scenarios {
  with_keeper(() => {
    write_file("whole", "district,activity,household,amount\nnorth,food,h1,5\nEND,,1,5\n")
    write_file("cut", "district,activity,household,amount\nnorth,food,h1,5\n")
    write_file("notice", "WITHDRAWN\n")
    expect run_command("check whole") == CommandResult { stdout: "a valid report with 1 row\n" }
    expect run_command("check notice") == CommandResult { stdout: "a withdrawal\n" }
    expect run_command("check cut") == CommandResult {
      exit_code: 1,
      stderr: "keeper: it has no END row, so it may have been cut short\n",
    }

    expect run_command("check x")
      == CommandResult { exit_code: 2, stderr: "keeper: \"x\": no such file or folder\n" }
  })
}

test "reports are added, corrected and withdrawn" with scenarios {
  with_keeper(() => {
    send("jan.csv", report_of(["north,food,h1,5", "north,food,h2,5"]))
    send("feb.csv", report_of(["south,food,h1,2"]))
    expect run_sync() == CommandResult {
      stdout: "revision 1: added feb.csv\nrevision 2: added jan.csv\n",
      stderr: "journal: ledger wasn't in books/journal, so a new empty one was created there\n",
    }

    expect overall() == "12,2"

    send("jan.csv", report_of(["north,food,h2,4"]))
    expect run_sync() == CommandResult { stdout: "revision 3: corrected jan.csv\n" }
    expect overall() == "6,2"

    send("feb.csv", "WITHDRAWN")
    expect run_sync() == CommandResult { stdout: "revision 4: withdrawn feb.csv\n" }
    expect overall() == "4,1"

    remove_file("in/feb.csv")
    send("jan.csv", report_of(["north,food,h2,4"]))
    expect run_sync() == CommandResult {}
  })
}

test "an option that's given twice is refused by every command" with scenarios {
  set_time_limit(120s)
  (command, options) = each(
    ("sync", ["--inbox in", "--books books", "--settle 20ms"][..]),
    ("watch", ["--inbox in", "--books books", "--settle 20ms"][..]),
    ("audit", ["--books books"][..]),
    ("figures", ["--books books", "--from 2027-01", "--to 2027-03", "--at 0"][..]),
    (
      "why",
      [
        "--books books", "--since 0", "--from 2027-01", "--to 2027-03", "--district Bamako",
        "--activity food",
      ][..],
    ),
  )

  with_keeper(() => {
    send("2027-01.csv", report_of(["Bamako,food,H1,30", "Segou,food,H1,7"]))
    _ = run_sync()
    send("2027-01.csv", "WITHDRAWN")
    before = contents_of("")
    for option in options {
      for again in [option, option.replace(" ", "="), option.replace("Bamako", "Segou")] {
        running = start_command("{command} {options.join(" ")} {again}")
        expect running.wait_for_exit(5s) == 2 and running.stdout() == ""
        expect running.stderr().contains("{option.cut(' ').0} was given twice")
      }
    }

    expect contents_of("") == before
  })
}

test "the keeper won't start on the wrong folders" with scenarios {
  with_keeper(() => {
    write_file("home/letter", "")
    expect refusal(run_command("sync --inbox in --books in/books")).contains("inside one another")
    expect refusal(run_command("sync --inbox in --books home")).contains("has other files in it")
    expect refusal(run_command("sync --inbox typo --books books"))
      .contains("no such file or folder")
    expect read_file("books/.keeper") is none

    _ = run_sync()
    for name in files_in("books/journal/") { remove_file(name) }
    expect refusal(run_command("sync --inbox in --books books")).contains("has lost its journal")
  })
}

test "the inbox can't be a part of the books, however it's spelled" with scenarios {
  (inbox, books) = each(
    ("books", "books"),
    ("books/published", "books"),
    ("books/copies/", "./books"),
    ("in/../books/published", "books"),
    ("link", "books"),
  )

  with_keeper(() => {
    send("jan.csv", report_of(["north,food,h1,5"]))
    _ = run_sync()
    main_host().run_function(() => file_details.make_symlink("books/published", "link"))
    write_file("books/published/figures.csv", "an office's file")
    before = contents_of("books/")
    for command in ["sync", "watch"] {
      expect refusal(run_command("{command} --inbox {inbox} --books {books}"))
        .contains("inside one another")
    }

    expect contents_of("books/") == before
  })
}

// In the order of their paths.
table File    | path: Str {
  first_twin  | "Jan.csv"
  feb         | "feb.csv"
  jan_copy    | "jan (1).csv"
  second_twin | "jan.CSV"
  jan         | "jan.csv"
  mar         | "mar.csv"
}

type Rounds = List<Map<File, Upload>> where it.size <= 8

fn expect_published(expected: Model) {
  expect sheet("figures") == expected.figures()
  expect revision_rows() == expected.revisions
  expect_reports_listed(expected)
  expect_copies_traced(expected)
  expect not model.Household.all.any(household => published().contains(household.name))
  expect run_audit() == CommandResult { stdout: expected.figures() }
}

// reports.csv says just which reports are counted, from which copy, and what's wrong.
fn expect_reports_listed(expected: Model) {
  rows = csv.rows(sheet("reports"), ',')[1..]
  expect rows.map(row => copy row[0]) == expected.listed()
  for row in rows {
    [name, in_force, problem, copy_name] = row else panic("a row has four cells")
    expect in_force == if expected.accepted.has(name) { "yes" } else { "no" }
    expect_copy(copy_name, expected.accepted.get(name))
    is_passed_over = expected.waiting.has(name) or expected.troubles.get(name) == :refused
    if is_passed_over and expected.twin_in_force(name) is some(twin) {
      expect problem.starts_with("its twin {twin} is in force")
      continue
    }

    match expected.troubles.get(name) {
      none => expect problem == ""
      some(:missing) => expect problem.starts_with("it's missing")
      some(:stray_copy) => expect problem == copy_problem
      some(:nothing_to_withdraw) => expect problem == withdrawal_problem
      some(:refused) => expect run_command("check in/{name}").stderr == "keeper: {problem}\n"
    }
  }
}

// Each row of revisions.csv leads to the very files that were sent.
fn expect_copies_traced(expected: Model) {
  for row in csv.rows(sheet("revisions"), ',')[1..] {
    [number, .., copy_before, copy_after] = row else panic("a row has its copies")
    revised = expected.history[(number.to_int() else panic("a revision has a number")) - 1]
    expect_copy(copy_before, revised.before)
    expect_copy(copy_after, revised.after)
  }
}

fn expect_copy(copy_name: Str, sent: List<Aid>?) {
  match sent {
    none => expect copy_name == ""
    some(rows) => expect read_file("books/{copy_name}") == text_of(rows)
  }
}

test "the sheets match a model that recounts everything" (rounds: Rounds) with scenarios {
  set_time_limit(120s)
  with_keeper(() => {
    var expected = Model.new()
    for round in rounds {
      for file in File.all {
        if round.get(file) is some(what) { upload(edit expected, file.path, what) }
        expected.reach(file.path)
      }

      sent = contents_of("in/")
      expect run_sync().exit_code == if expected.needs_attention() { 1 } else { 0 }
      expect_published(expected)
      expect contents_of("in/") == sent
    }
  })
}

fn food(household: model.Household, amount: u8) -> Aid {
  Aid { district: :north, activity: :food, household, amount }
}

test "whatever fails, each report is old or new, and the next sync finishes the work"
    with scenarios {
  set_time_limit(120s)
  with_keeper(() => {
    var expected = Model.new()
    upload(edit expected, "feb.csv", :whole([food(:h1, 1), food(:h2, 2)]))
    upload(edit expected, "jan.csv", :whole([food(:h1, 4)]))
    upload(edit expected, "mar.csv", :whole([food(:h3, 8)]))
    _ = run_sync()

    correction: List<Aid> = [food(:h2, 16)]
    send("feb.csv", text_of(correction))
    send("jan.csv", "WITHDRAWN")
    send("mar.csv", text_of([food(:h3, 32)]).first_bytes(51))
    expected.refuse("mar.csv")
    _ = simulate(() => run_sync())
    (figures_left, revisions_left) = (sheet("figures"), revision_rows())

    expect run_sync().exit_code == 1
    power_loss()

    // If the fault kept feb.csv from being read, jan.csv went first.
    var steps: List<(Text, List<Aid>?)> = [("feb.csv", correction), ("jan.csv", none)]
    if revision_rows().any(row => row.starts_with("4,jan.csv")) { steps.reverse() }
    var stages: List<Model> = [expected]
    for (name, rows) in steps {
      expected.accept(name, rows)
      stages.push(expected)
    }

    expect_published(expected)

    // What the fault left was a whole number of steps, and the list explained those figures.
    expect stages.any(stage => stage.revisions == revisions_left)
    expect stages.any(stage => {
      stage.figures() == figures_left and stage.revisions.size <= revisions_left.size
    })
  })
}

test "whatever fails in the first run, the next one finishes the work" with scenarios {
  set_time_limit(120s)
  with_keeper(() => {
    var expected = Model.new()
    upload(edit expected, "jan.csv", :whole([food(:h1, 4)]))
    _ = simulate(() => run_sync())
    expect run_sync().exit_code == 0

    // No half-saved file is left in the archive.
    expect files_in("books/copies/").size == 1 and files_in("books/contributions/").size == 1
    power_loss()
    expect_published(expected)
  })
}

test "after a kill, nothing is published until the journal is safe on disk again" with scenarios {
  set_time_limit(120s)
  with_keeper(() => {
    // Its many households make the journal far larger than the sheets.
    lines = List.filled_by(1000, number => "north,food,h{number},1")
    send("jan.csv", report_of(lines.map(line => line[..])))
    _ = run_sync()
    send("feb.csv", report_of(["north,food,h1,2"]))
    _ = interrupt_anywhere(run_sync, sim.kill)

    // There's room for the sheets, but not for the copy of the journal that follows a crash.
    main_host().edit_disk(disk => disk.free_bytes = 5000)
    before = published()
    result = run_sync()
    if result.stderr.contains("the log couldn't be copied") {
      expect result.exit_code == 2 and published() == before
    }

    revisions = sheet("revisions")
    power_loss()
    main_host().edit_disk(disk => disk.free_bytes = 1 << 30)
    expect run_sync().exit_code == 0 and overall() == "1002,1000"
    expect sheet("revisions").starts_with(revisions)
  })
}
