// These tests send reports under paths that look alike, to the real main on a simulated machine.
import server/scenarios { CommandResult }
import ./main as program
import ./scenes { overall, problems, report_of, run_sync, send }

fn with_keeper(scene: fn()) {
  scenarios.run(program.main, autostart: false, files: [("in/.keep", "")], scene)
}

fn send_amount(name: Str, amount: Int) { send(name, report_of(["north,food,h1,{amount}"])) }

const composed = "S\u{e9}gou/2027-01.csv"
const decomposed = "Se\u{301}gou/2027-01.csv"

test "a report waits until its twin is withdrawn" with scenarios {
  with_keeper(() => {
    send_amount(composed, 50)
    send_amount("Segou/2027-01.csv", 7)
    expect run_sync().exit_code == 0

    send_amount(decomposed, 60)
    for _ in 0..2 {
      result = run_sync()
      expect overall() == "57,1" and result.exit_code == 1 and result.stdout == ""
      expect result.stderr.contains("its twin {composed} ") and problems().keys() == [decomposed]
    }

    send(composed, "WITHDRAWN\n")
    expect run_sync() == CommandResult {
      stdout: "revision 3: withdrawn \"{composed}\"\nrevision 4: added \"{decomposed}\"\n",
    }

    expect overall() == "67,1"
  })
}

test "of twins that arrive together, the first valid one is taken in" with scenarios {
  with_keeper(() => {
    send("North/2027-01.csv", "district,activity,household,amount\nNorth,food,H1,5\n")
    send_amount("north/2027-01.CSV", 6)
    send_amount("north/2027-01.csv", 7)
    send_amount("north/2027-02.csv", 8)
    result = run_sync()
    expect result.stdout
      == "revision 1: added north/2027-01.CSV\nrevision 2: added north/2027-02.csv\n"
    expect result.exit_code == 1 and result.stderr.count("its twin north/2027-01.CSV ") == 2
  })
}
