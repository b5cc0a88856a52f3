// These tests run several commands at once, through the real main on a simulated machine.
import tasks
import server/scenarios {
  HostProcess, check_concurrent, main_host, start_command, wait, write_file,
}
import ./books { Books }
import ./scenes {
  contents_of, overall, report_of, run_sync, send, start_questions, sync_command, watch_command,
  with_keeper,
}

// Takes a question's turn at the books, and keeps it for a while.
fn read_slowly(time: Duration) {
  main_host().run_function(() => {
    _turn = Books { top: "books" }.pause_changes()
    wait(time)
  })
}

test "questions that keep overlapping don't shut a sync out" with scenarios {
  with_keeper(() => {
    send("a.csv", report_of(["north,food,h1,50"]))
    _ = run_sync()
    send("a.csv", report_of(["north,food,h1,60"]))
    _ = tasks.map([0s, 500ms, 1s], 3, delay => {
      wait(delay)
      if delay == 1s {
        expect start_command(sync_command).wait_for_exit(10s) == 0
      } else {
        for _ in 0..20 { read_slowly(1s) }
      }
    })

    expect overall() == "60,1"
  })
}

// When the keeper comes to need the books: to recover them, to take in a file, or in a later round.
type Need = at_its_start | after_settling | in_a_watch
type Victim = nobody | keeper | later_question

test "a keeper waits just for the questions that were running, and later ones wait for it"
    with scenarios {
  set_time_limit(120s)
  (need, victim) = (each(Need.all), each(Victim.all))
  with_keeper(() => {
    send("a.csv", report_of(["north,food,h1,50"]))
    _ = run_sync()
    send("a.csv", report_of(["north,food,h1,60"]))
    var running: HostProcess? = none
    if need is not :at_its_start {
      running = start_command(if need is :in_a_watch { watch_command } else { sync_command })
      wait(500ms)
      expect start_questions().all(question => question.wait_for_exit(300ms) == 0)
    }

    (keeper, later) = main_host().run_function(() => {
      _turn = Books { top: "books" }.pause_changes()
      waiting = running else start_command(sync_command)
      wait(3s)
      asked = start_questions()
      wait(3s)
      expect asked.all(question => question.exit_code() is none) and overall() == "50,1"
      if victim is :later_question { asked[0].signal(:kill) }
      if victim is :keeper {
        waiting.signal(:kill)
        expect asked.all(question => question.wait_for_exit(1s) == 0)
      }

      (waiting, asked)
    })

    survivors = if victim is :later_question { later[1..] } else { later[..] }
    expect survivors.all(question => question.wait_for_exit(1s) == 0)
    if victim is :keeper { expect run_sync().exit_code == 0 }
    wait(3s)
    expect overall() == "60,1"
    if victim is not :keeper and need is not :at_its_start {
      expect survivors.all(question => question.stdout().contains(",60,"))
      expect keeper.exit_code() == if need is :in_a_watch { none } else { 0 }
    }
  })
}

test "two commands at once act as if one ran after the other" with scenarios {
  set_time_limit(120s)
  audit_command = "audit --books books"
  (first, second) =
    each((sync_command, sync_command), (sync_command, audit_command), (audit_command, sync_command))

  with_keeper(() => {
    send("jan.csv", report_of(["north,food,h1,5"]))
    _ = run_sync()
    send("jan.csv", report_of(["north,food,h2,7"]))
    check_concurrent(first, second, reads: [audit_command], busy: ["another keeper"])
  })
}

test "a keeper doesn't recover the journal while an audit may be reading it" with scenarios {
  with_keeper(() => {
    send("jan.csv", report_of(["north,food,h1,5"]))
    _ = run_sync()
    for name, contents in contents_of("books/journal/") {
      if contents.contains("jan.csv") { write_file(name, concat([contents, "a torn record"])) }
    }

    before = contents_of("books/journal/")
    running = main_host().run_function(() => {
      _turn = Books { top: "books" }.pause_changes()
      started = start_command(sync_command)
      wait(5s)
      expect contents_of("books/journal/") == before
      started
    })

    expect running.wait_for_exit(5s) == 0 and contents_of("books/journal/") != before
  })
}
