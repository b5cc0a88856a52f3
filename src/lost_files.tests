// These tests harm the archive's files and the sheets, under the real main on a simulated machine.
import csv
import io
import server/scenarios {
  CommandResult, main_host, power_loss, remove_file, start_command, wait, write_file,
}
import ./model { Model }
import ./old_books
import ./scenes {
  Upload, ask, contents_of, files_in, overall, report_of, revision_rows, run_audit, run_sync, send,
  sheet, upload, watch_command, with_keeper,
}

test "a correction needs no other report, and not even its own earlier copy" with scenarios {
  with_keeper(() => {
    send("jan.csv", report_of(["north,food,h1,5"]))
    send("feb.csv", report_of(["north,food,h1,2"]))
    _ = run_sync()
    for name in files_in("books/copies/") { remove_file(name) }
    main_host().edit_disk(disk => disk.denied.push("in/feb.csv"))
    send("jan.csv", report_of(["north,food,h2,1"]))
    expect run_sync().stdout == "revision 3: corrected jan.csv\n" and overall() == "3,2"
  })
}

test "a contribution that's damaged along with its copy holds up its own report alone"
    with scenarios {
  with_keeper(() => {
    send("feb.csv", report_of(["north,food,h1,5"]))
    _ = run_sync()
    for name in files_in("books/contributions/") + files_in("books/copies/") {
      write_file(name, "")
    }

    send("feb.csv", report_of(["north,food,h1,6"]))
    send("mar.csv", report_of(["north,food,h2,1"]))
    expect run_sync().stderr.contains("missing or damaged") and overall() == "6,2"
  })
}

test "a contribution that can't be read holds up its own report alone" with scenarios {
  with_keeper(() => {
    send("feb.csv", report_of(["north,food,h1,5"]))
    _ = run_sync()
    stored = files_in("books/contributions/")
    main_host().edit_disk(disk => disk.denied = stored)
    send("feb.csv", report_of(["north,food,h1,6"]))
    send("mar.csv", report_of(["north,food,h2,1"]))
    expect run_sync().exit_code == 1 and overall() == "6,2"
    problem = "the keeper's file {stored[0].trim_prefix("books/")} can't be read: access is denied"
    expect csv.rows(sheet("reports"), ',')[1][..3] == ["feb.csv", "yes", problem]

    main_host().edit_disk(disk => disk.denied.clear())
    expect run_sync().exit_code == 0 and overall() == "7,2"
  })
}

test "a report whose contribution is lost can be counted and corrected" with scenarios {
  is_deleted = each(true, false)
  with_keeper(() => {
    send("2027-01.csv", report_of(["Bamako,food,H1,30", "Bamako,food,H2,20"]))
    _ = run_sync()
    [lost] = files_in("books/contributions/") else panic("there's one report")
    send("2027-02.csv", report_of(["Segou,food,H1,7"]))
    _ = run_sync()
    if is_deleted { remove_file(lost) } else { write_file(lost, "damaged\n") }

    expect ask("figures --from 2027-01 --to 2027-03") == CommandResult {
      stdout: """
        total,district,activity,amount,households,revision
        overall,,,57,2,2
        activity,,food,57,2,2
        district,bamako,,50,2,2
        district and activity,bamako,food,50,2,2
        district,segou,,7,1,2
        district and activity,segou,food,7,1,2

        """,
    }

    send("2027-01.csv", report_of(["Bamako,food,H2,60"]))
    expect run_sync() == CommandResult { stdout: "revision 3: corrected 2027-01.csv\n" }
    expect overall() == "67,2"
  })
}

type Harm = deleted | emptied | cut_short | altered | folder_deleted

// Harms every file in one of the archive's folders.
fn Harm.befall(self, folder: Str) {
  for name, contents in contents_of("books/{folder}/") {
    match self {
      :deleted | :folder_deleted => remove_file(name)
      :emptied => write_file(name, "")
      :cut_short => write_file(name, contents[..contents.size / 2])
      :altered => write_file(name, concat([contents, "1"]))
    }
  }

  if self is :folder_deleted {
    main_host().run_function(() => io.remove_tree("books/{folder}"))
  }
}

type Month = feb | jan
type Rounds = List<(Map<Month, Upload>, Harm)> where it.size <= 5

test "however the contributions are lost, every command still matches the model" (rounds: Rounds)
    with scenarios {
  set_time_limit(120s)
  with_keeper(() => {
    var expected = Model.new()
    names = Month.all.map(month => "{month.name}.csv")
    for (uploads, harm) in rounds {
      for at, month in Month.all {
        if uploads.get(month) is some(what) { upload(edit expected, names[at], what) }
      }

      expect run_sync().exit_code == if expected.needs_attention() { 1 } else { 0 }
      expect sheet("figures") == expected.figures() and revision_rows() == expected.revisions

      harm.befall("contributions")
      left = contents_of("books/")
      for at in 0..=expected.history.size {
        expect ask("figures --at {at}")
          == CommandResult { stdout: expected.period_figures(at, names) }
      }

      expect ask("why --since 0").stdout.lines()[1..].map(row => "{row}")
        == expected.why(0, names, "", "")
      audited = run_audit()
      expect audited.stdout == expected.figures()
      expect audited.stderr.count("missing or damaged") == expected.accepted.size
      expect contents_of("books/") == left
    }
  })
}

const report = report_of(["north,food,h1,50"])

test "sending the same report again restores its files, with no revision" with scenarios {
  set_time_limit(120s)
  (harm, has_copy, is_watched) = (each(Harm.all), each(true, false), each(true, false))
  with_keeper(() => {
    send("a.csv", report)
    _ = run_sync()
    stored = contents_of("books/co")
    if is_watched { _ = start_command(watch_command) }
    wait(5s)
    harm.befall("contributions")
    if not has_copy { harm.befall("copies") }
    expect run_audit().exit_code == 1

    send("a.csv", report)
    if is_watched { wait(5s) } else { expect run_sync() == CommandResult {} }
    power_loss()
    expect contents_of("books/co") == stored and run_audit().exit_code == 0
    expect revision_rows().all(row => row.starts_with("1,"))
  })
}

// Why a copy can't stand in for its contribution.
type Obstacle = copy_is_damaged | counts_differently | no_longer_valid

test "nothing is taken back or shown that wasn't counted" with scenarios {
  (obstacle, sent) = (each(Obstacle.all), each("WITHDRAWN", report_of(["north,food,h1,60"])[..]))
  with_keeper(() => {
    old_books.accept("a.csv", [
      match obstacle {
        :copy_is_damaged => "north,food,h1,50"
        :counts_differently => "north,food,h  1,50"
        :no_longer_valid => "north,food,h1\u{200d},50"
      },
    ])

    [lost] = files_in("books/contributions/") else panic("there's one report")
    remove_file(lost)
    if obstacle is :copy_is_damaged {
      for name in files_in("books/copies/") { write_file(name, report.replace("h1", "h2")) }
    } else {
      send("a.csv", contents_of("in/")["in/a.csv"].utf8_lossy())
      _ = run_sync()
    }

    refusal = "the keeper's file {lost.trim_prefix("books/")} is missing or damaged, so restore it"
    send("a.csv", sent)
    expect run_sync() == CommandResult {
      exit_code: 1,
      stderr: "keeper: a.csv: {refusal} (its last accepted version stays in force)\n",
    }

    expect overall() == "50,1" and contents_of("books/contributions/").is_empty()
    for question in ["figures", "why --since 0"] {
      expect ask(question) == CommandResult { exit_code: 2, stderr: "keeper: {refusal}\n" }
    }
  })
}

test "a sheet that's lost or edited is published again" with scenarios {
  with_keeper(() => {
    send("jan.csv", report_of(["north,food,h1,5"]))
    _ = run_sync()
    revisions = sheet("revisions")
    remove_file("books/published/revisions.csv")
    write_file("books/published/figures.csv", "edited")
    expect run_sync() == CommandResult {} and overall() == "5,1" and sheet("revisions") == revisions
  })
}
