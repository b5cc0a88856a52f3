// These tests kill the real main, cut its power and fail its disk, on a simulated machine.
import sim
import server/scenarios { main_host, power_loss }
import ./histories { expect_published }
import ./model { Aid, Model }
import ./scenes {
  files_in, interrupt_anywhere, overall, published, report_of, revision_rows, run_sync, send, sheet,
  text_of, upload, with_keeper,
}

fn food(household: model.Household, amount: u8) -> Aid {
  Aid { district: :north, activity: :food, household, amount }
}

test "whatever fails, each report is old or new, and the next sync finishes the work"
    with scenarios {
  set_time_limit(120s)
  with_keeper(() => {
    var expected = Model.new()
    upload(edit expected, "feb.csv", :whole([food(:h1, 1), food(:h2, 2)]))
    upload(edit expected, "jan.csv", :whole([food(:h1, 4)]))
    upload(edit expected, "mar.csv", :whole([food(:h3, 8)]))
    _ = run_sync()

    correction: List<Aid> = [food(:h2, 16)]
    send("feb.csv", text_of(correction))
    send("jan.csv", "WITHDRAWN")
    send("mar.csv", text_of([food(:h3, 32)]).first_bytes(51))
    expected.refuse("mar.csv")
    _ = simulate(() => run_sync())
    (figures_left, revisions_left) = (sheet("figures"), revision_rows())

    expect run_sync().exit_code == 1
    power_loss()

    // If the fault kept feb.csv from being read, jan.csv went first.
    var steps: List<(Text, List<Aid>?)> = [("feb.csv", correction), ("jan.csv", none)]
    if revision_rows().any(row => row.starts_with("4,jan.csv")) { steps.reverse() }
    var stages: List<Model> = [expected]
    for (name, rows) in steps {
      expected.accept(name, rows)
      stages.push(expected)
    }

    expect_published(expected)

    // What the fault left was a whole number of steps, and the list explained those figures.
    expect stages.any(stage => stage.revisions == revisions_left)
    expect stages.any(stage => {
      stage.figures() == figures_left and stage.revisions.size <= revisions_left.size
    })
  })
}

test "whatever fails in the first run, the next one finishes the work" with scenarios {
  set_time_limit(120s)
  with_keeper(() => {
    var expected = Model.new()
    upload(edit expected, "jan.csv", :whole([food(:h1, 4)]))
    _ = simulate(() => run_sync())
    expect run_sync().exit_code == 0

    // No half-saved file is left in the archive.
    expect files_in("books/copies/").size == 1 and files_in("books/contributions/").size == 1
    power_loss()
    expect_published(expected)
  })
}

test "after a kill, nothing is published until the journal is safe on disk again" with scenarios {
  set_time_limit(120s)
  with_keeper(() => {
    // Its many households make the journal far larger than the sheets.
    lines = List.filled_by(1000, number => "north,food,h{number},1")
    send("jan.csv", report_of(lines.map(line => line[..])))
    _ = run_sync()
    send("feb.csv", report_of(["north,food,h1,2"]))
    _ = interrupt_anywhere(run_sync, sim.kill)

    // There's room for the sheets, but not for the copy of the journal that follows a crash.
    main_host().edit_disk(disk => disk.free_bytes = 5000)
    before = published()
    result = run_sync()
    if result.stderr.contains("the log couldn't be copied") {
      expect result.exit_code == 2 and published() == before
    }

    revisions = sheet("revisions")
    power_loss()
    main_host().edit_disk(disk => disk.free_bytes = 1 << 30)
    expect run_sync().exit_code == 0 and overall() == "1002,1000"
    expect sheet("revisions").starts_with(revisions)
  })
}
