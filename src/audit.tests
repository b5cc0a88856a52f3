// These tests run `audit` through the real main, on a simulated machine.
import server/scenarios { CommandResult, remove_file, write_file }
import ./model { Model }
import ./scenes { files_in, overall, report_of, run_audit, run_sync, send, sheet, with_keeper }

test "an audit counts the accepted copies, and not what's in the inbox now" with scenarios {
  with_keeper(() => {
    send("jan.csv", report_of(["north,food,h1,5", "south,water,h1,1"]))
    _ = run_sync()
    send("jan.csv", report_of(["north,food,h1,9"]))
    expect run_audit() == CommandResult { stdout: sheet("figures") } and overall() == "6,1"
  })
}

test "an audit finds damage anywhere that a figure depends on" with scenarios {
  (place, finding) = each(
    ("books/copies/", "the running totals differ"),
    ("books/contributions/", "jan.csv: the keeper's file contributions/"),
    ("books/published/figures.csv", "figures.csv doesn't match"),
    ("books/published/revisions.csv", "revisions.csv doesn't match"),
  )

  with_keeper(() => {
    send("jan.csv", report_of(["north,food,h1,5"]))
    _ = run_sync()
    for name in files_in(place) { write_file(name, "damaged") }
    result = run_audit()
    expect result.exit_code == 1 and result.stderr.contains(finding)
  })
}

test "an audit finds a sheet that's missing" with scenarios {
  name = each("figures.csv", "revisions.csv")
  with_keeper(() => {
    _ = run_sync()
    remove_file("books/published/{name}")
    result = run_audit()
    expect result.exit_code == 1 and result.stderr.contains("{name} doesn't match")
  })
}

test "an audit prints its own count, and not the running totals" with scenarios {
  with_keeper(() => {
    send("jan.csv", report_of(["north,food,h1,5"]))
    _ = run_sync()
    for name in files_in("books/copies/") { remove_file(name) }
    expect run_audit().stdout == Model.new().figures() and overall() == "5,1"
  })
}
