// These tests try the command line, through the real main on a simulated machine. Each other
// subject has a file of its own, and scenes.tests has the helpers that they share.
import file_details
import server/scenarios {
  CommandResult, main_host, read_file, remove_file, run_command, start_command, write_file,
}
import ./scenes { contents_of, files_in, overall, refusal, report_of, run_sync, send, with_keeper }

test "check says what a file is" with scenarios {
  with_keeper(() => {
    write_file("whole", "district,activity,household,amount\nnorth,food,h1,5\nEND,,1,5\n")
    write_file("cut", "district,activity,household,amount\nnorth,food,h1,5\n")
    write_file("notice", "WITHDRAWN\n")
    expect run_command("check whole") == CommandResult { stdout: "a valid report with 1 row\n" }
    expect run_command("check notice") == CommandResult { stdout: "a withdrawal\n" }
    expect run_command("check cut") == CommandResult {
      exit_code: 1,
      stderr: "keeper: it has no END row, so it may have been cut short\n",
    }

    expect run_command("check x")
      == CommandResult { exit_code: 2, stderr: "keeper: \"x\": no such file or folder\n" }
  })
}

test "check reads a spreadsheet's export, and names a sum that's wrong" with scenarios {
  with_keeper(() => {
    write_file(
      "sent.csv",
      "\u{feff}District,Activity,Household,Amount\r\n\"Gao, Ville\",food,H1,30\r\n,,,\r\n"
        + "End,water,H1,0\r\nEND,,2,30\r\n",
    )

    expect run_command("check sent.csv") == CommandResult { stdout: "a valid report with 2 rows\n" }

    write_file("sent.csv", report_of(["Gao,food,H1,30", "Gao,food,H2,5"]).replace("35", "36"))
    expect run_command("check sent.csv") == CommandResult {
      exit_code: 1,
      stderr: "keeper: line 4: the END row doesn't match the sum of the amounts\n",
    }
  })
}

test "reports are added, corrected and withdrawn" with scenarios {
  with_keeper(() => {
    send("jan.csv", report_of(["north,food,h1,5", "north,food,h2,5"]))
    send("feb.csv", report_of(["south,food,h1,2"]))
    expect run_sync() == CommandResult {
      stdout: "revision 1: added feb.csv\nrevision 2: added jan.csv\n",
      stderr: "journal: ledger wasn't in books/journal, so a new empty one was created there\n",
    }

    expect overall() == "12,2"

    send("jan.csv", report_of(["north,food,h2,4"]))
    expect run_sync() == CommandResult { stdout: "revision 3: corrected jan.csv\n" }
    expect overall() == "6,2"

    send("feb.csv", "WITHDRAWN")
    expect run_sync() == CommandResult { stdout: "revision 4: withdrawn feb.csv\n" }
    expect overall() == "4,1"

    remove_file("in/feb.csv")
    send("jan.csv", report_of(["north,food,h2,4"]))
    expect run_sync() == CommandResult {}
  })
}

test "an option that's given twice is refused by every command" with scenarios {
  set_time_limit(120s)
  (command, options) = each(
    ("sync", ["--inbox in", "--books books", "--settle 20ms"][..]),
    ("watch", ["--inbox in", "--books books", "--settle 20ms"][..]),
    ("audit", ["--books books"][..]),
    ("figures", ["--books books", "--from 2027-01", "--to 2027-03", "--at 0"][..]),
    (
      "why",
      [
        "--books books", "--since 0", "--from 2027-01", "--to 2027-03", "--district Bamako",
        "--activity food",
      ][..],
    ),
  )

  with_keeper(() => {
    send("2027-01.csv", report_of(["Bamako,food,H1,30", "Segou,food,H1,7"]))
    _ = run_sync()
    send("2027-01.csv", "WITHDRAWN")
    before = contents_of("")
    for option in options {
      for again in [option, option.replace(" ", "="), option.replace("Bamako", "Segou")] {
        running = start_command("{command} {options.join(" ")} {again}")
        expect running.wait_for_exit(5s) == 2 and running.stdout() == ""
        expect running.stderr().contains("{option.cut(' ').0} was given twice")
      }
    }

    expect contents_of("") == before
  })
}

test "the keeper won't start on the wrong folders" with scenarios {
  with_keeper(() => {
    write_file("home/letter", "")
    expect refusal(run_command("sync --inbox in --books in/books")).contains("inside one another")
    expect refusal(run_command("sync --inbox in --books home")).contains("has other files in it")
    expect refusal(run_command("sync --inbox typo --books books"))
      .contains("no such file or folder")
    expect read_file("books/.keeper") is none

    _ = run_sync()
    for name in files_in("books/journal/") { remove_file(name) }
    expect refusal(run_command("sync --inbox in --books books")).contains("has lost its journal")
  })
}

test "the inbox can't be a part of the books, however it's spelled" with scenarios {
  (inbox, books) = each(
    ("books", "books"),
    ("books/published", "books"),
    ("books/copies/", "./books"),
    ("in/../books/published", "books"),
    ("link", "books"),
  )

  with_keeper(() => {
    send("jan.csv", report_of(["north,food,h1,5"]))
    _ = run_sync()
    main_host().run_function(() => file_details.make_symlink("books/published", "link"))
    write_file("books/published/figures.csv", "an office's file")
    before = contents_of("books/")
    for command in ["sync", "watch"] {
      expect refusal(run_command("{command} --inbox {inbox} --books {books}"))
        .contains("inside one another")
    }

    expect contents_of("books/") == before
  })
}
