// These tests run the real main on a simulated machine, and interfere with its books.
import file_details
import io
import server/scenarios { HostProcess, main_host, remove_file, run_command, start_command, wait }
import ./scenes {
  contents_of, interrupt_anywhere, overall, report_of, run_sync, send, start_questions,
  sync_command, watch_command, with_keeper,
}

const not_its_own = "deleted, moved or replaced"

test "a watch stops, and doesn't publish over books that were started afresh" with scenarios {
  with_keeper(() => {
    send("a.csv", report_of(["north,food,h1,50"]))
    send("b.csv", report_of(["north,food,h2,500"]))
    watcher = start_command(watch_command)
    wait(5s)
    remove_file("in/b.csv")
    wait(5s)
    main_host().run_function(() => io.remove_tree("books"))
    expect run_sync().exit_code == 0 and overall() == "50,1"

    wait(1m)
    expect overall() == "50,1"
    expect watcher.exit_code() == 2 and watcher.stderr().contains(not_its_own)
    expect run_sync().exit_code == 0
  })
}

// Books with one revision, and others with two to take their place.
fn keep_two_sets() {
  send("a.csv", report_of(["north,food,h1,50"]))
  _ = run_sync()
  send("b.csv", report_of(["north,food,h2,500"]))
  _ = run_command("sync --inbox in --books other")
  remove_file("in/b.csv")
}

// The last two leave the folder itself where it was, as `rm -r books/*` and `cp` do.
type Loss = deleted | moved | swapped | relinked | refilled | overwritten

fn Loss.happen(self) {
  main_host().run_function(() => {
    if self is :moved | :swapped | :relinked { io.rename("books", "aside") }
    match self {
      :deleted => io.remove_tree("books")
      :moved => {}
      :swapped => io.rename("other", "books")
      :relinked => file_details.make_symlink("other", "books")
      :refilled => for name in io.list_names("other").filter(name => not name.starts_with(".")) {
        io.remove_tree("books/{name}")
        io.rename("other/{name}", "books/{name}")
      }
      :overwritten => for name, contents in contents_of("other/") {
        file = io.Folder.open_to_edit("books").open_to_write(name.trim_prefix("other/"))
        file.resize(0)
        file.add(contents)
      }
    }
  })
}

// The names of all that's at the books' path, and what the files hold.
fn at_the_path() -> Map<Text, List<u8>>? {
  main_host().run_function(() => {
    if not io.exists("books") { return none }
    top = io.Folder.open_to_read("books")
    Map.of(top.walk(enter: _ => true), entry => {
      (copy entry.name, if entry.stat.kind is :file { top.read(entry.name) } else { [] })
    })
  })
}

fn expect_to_stop(running: HostProcess, left: Map<Text, List<u8>>?) {
  expect running.wait_for_exit(65s) == 2 and running.stderr().contains(not_its_own)
  expect at_the_path() == left
}

type Occupation = idle | missing_its_inbox | settling | waiting_for_a_question

test "whatever a keeper is waiting for, it leaves alone what has replaced its books"
    with scenarios {
  set_time_limit(120s)
  loss = each(Loss.all)
  (command, occupation) = each(
    (watch_command, Occupation.idle),
    (watch_command, Occupation.missing_its_inbox),
    ("{watch_command} --settle 1h"[..], Occupation.settling),
    (sync_command, Occupation.settling),
    (sync_command, Occupation.waiting_for_a_question),
  )

  with_keeper(() => {
    keep_two_sets()
    if occupation is :settling { send("c.csv", report_of(["north,food,h3,7"])) }
    (running, left) = main_host().run_function(() => {
      is_asked = occupation is :waiting_for_a_question
      _turn: io.Lock? = if is_asked { Books { top: "books" }.pause_changes() } else { none }
      started = start_command(command)
      wait(1s)
      if occupation is :missing_its_inbox {
        io.rename("in", "away")
        wait(5s)
      }

      loss.happen()
      (started, at_the_path())
    })

    expect_to_stop(running, left)
  })
}

test "the books can be taken away at any point of a round" with scenarios {
  set_time_limit(120s)
  loss = each(Loss.deleted, Loss.swapped)
  with_keeper(() => {
    keep_two_sets()
    watcher = start_command(watch_command)
    wait(5s)
    left = interrupt_anywhere(
      () => {
        send("a.csv", report_of(["north,food,h1,60"]))
        wait(10s)
      },
      _ => {
        loss.happen()
        at_the_path()
      },
    )

    if left is some(found) { expect_to_stop(watcher, found) } else { expect overall() == "60,1" }
  })
}

test "a watch keeps its books through a backup, and mends what's lost from them" with scenarios {
  with_keeper(() => {
    send("a.csv", report_of(["north,food,h1,50"]))
    watcher = start_command(watch_command)
    wait(5s)
    main_host().run_function(() => {
      file_details.make_hard_link("books/journal/ledger.0", "backup")
      file_details.chmod("books/journal/ledger.0", 0o640)
      io.remove_tree("books/published")
      io.remove("books/last-revision")
    })

    wait(5m)
    expect watcher.exit_code() is none and overall() == "50,1"
  })
}

test "questions change nothing, even in books that have no hidden files" with scenarios {
  has_them = each(true, false)
  with_keeper(() => {
    send("a.csv", report_of(["north,food,h1,50"]))
    _ = run_sync()
    if not has_them {
      for name, _ in contents_of("books/.") { remove_file(name) }
    }

    before = at_the_path()
    expect start_questions().all(question => question.wait_for_exit(1s) == 0)
    expect at_the_path() == before
  })
}
