// These tests harm the archive's files, under the real main on a simulated machine.
import server/scenarios { CommandResult, remove_file, run_command, write_file }
import ./main as program
import ./scenes { files_in, overall, report_of, run_sync, send }

fn with_keeper(scene: fn()) {
  scenarios.run(program.main, autostart: false, files: [("in/.keep", "")], scene)
}

fn ask(question: Str) -> CommandResult { run_command("{question} --books books") }

test "a report whose contribution is lost can be counted and corrected" with scenarios {
  is_deleted = each(true, false)
  with_keeper(() => {
    send("2027-01.csv", report_of(["Bamako,food,H1,30", "Bamako,food,H2,20"]))
    _ = run_sync()
    [lost] = files_in("books/contributions/") else panic("there's one report")
    send("2027-02.csv", report_of(["Segou,food,H1,7"]))
    _ = run_sync()
    if is_deleted { remove_file(lost) } else { write_file(lost, "damaged\n") }

    expect ask("figures --from 2027-01 --to 2027-03") == CommandResult {
      stdout: """
        total,district,activity,amount,households,revision
        overall,,,57,2,2
        activity,,food,57,2,2
        district,bamako,,50,2,2
        district and activity,bamako,food,50,2,2
        district,segou,,7,1,2
        district and activity,segou,food,7,1,2

        """,
    }

    send("2027-01.csv", report_of(["Bamako,food,H2,60"]))
    expect run_sync() == CommandResult { stdout: "revision 3: corrected 2027-01.csv\n" }
    expect overall() == "67,2"
  })
}
