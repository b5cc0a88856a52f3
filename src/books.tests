// These tests run the real main on a simulated machine, and interfere with its books.
import io
import server/scenarios { main_host, remove_file, run_command, start_command, wait }
import ./main as program
import ./scenes { contents_of, overall, report_of, run_sync, send }

fn with_keeper(scene: fn()) {
  scenarios.run(program.main, autostart: false, files: [("in/.keep", "")], scene)
}

const watch_command = "watch --inbox in --books books"
const not_its_own = "deleted, moved or replaced"

test "a watch stops, and doesn't publish over books that were started afresh" with scenarios {
  with_keeper(() => {
    send("a.csv", report_of(["north,food,h1,50"]))
    send("b.csv", report_of(["north,food,h2,500"]))
    watcher = start_command(watch_command)
    wait(5s)
    remove_file("in/b.csv")
    wait(5s)
    main_host().run_function(() => io.remove_tree("books"))
    expect run_sync().exit_code == 0 and overall() == "50,1"

    wait(1m)
    expect overall() == "50,1"
    expect watcher.exit_code() == 2 and watcher.stderr().contains(not_its_own)
    expect run_sync().exit_code == 0
  })
}
