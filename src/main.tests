// These tests run the real main on a simulated machine.
import server/scenarios { CommandResult, run_command, write_file }

fn with_keeper(scene: fn()) { scenarios.run(main, autostart: false, scene) }

test "check says what a file is" with scenarios {
  with_keeper(() => {
    write_file("whole", "district,activity,household,amount\nnorth,food,h1,5\nEND,,1,5\n")
    write_file("cut", "district,activity,household,amount\nnorth,food,h1,5\n")
    write_file("notice", "WITHDRAWN\n")
    expect run_command("check whole") == CommandResult { stdout: "a valid report with 1 row\n" }
    expect run_command("check notice") == CommandResult { stdout: "a withdrawal\n" }
    expect run_command("check cut") == CommandResult {
      exit_code: 1,
      stderr: "keeper: it has no END row, so it may have been cut short\n",
    }

    expect run_command("check x")
      == CommandResult { exit_code: 2, stderr: "keeper: \"x\": no such file or folder\n" }
  })
}
