// These tests compare all that the real main publishes with the model, over drawn histories.
import csv
import server/scenarios { CommandResult, read_file, run_command }
import ./model { Aid, Model }
import ./scenes {
  Upload, contents_of, copy_problem, published, revision_rows, run_audit, run_sync, sheet, text_of,
  upload, with_keeper, withdrawal_problem,
}

// In the order of their paths.
table File    | path: Str {
  first_twin  | "Jan.csv"
  feb         | "feb.csv"
  jan_copy    | "jan (1).csv"
  second_twin | "jan.CSV"
  jan         | "jan.csv"
  mar         | "mar.csv"
}

type Rounds = List<Map<File, Upload>> where it.size <= 8

pub fn expect_published(expected: Model) {
  expect sheet("figures") == expected.figures()
  expect revision_rows() == expected.revisions
  expect_reports_listed(expected)
  expect_copies_traced(expected)
  expect not model.Household.all.any(household => published().contains(household.name))
  expect run_audit() == CommandResult { stdout: expected.figures() }
}

// reports.csv says just which reports are counted, from which copy, and what's wrong.
fn expect_reports_listed(expected: Model) {
  rows = csv.rows(sheet("reports"), ',')[1..]
  expect rows.map(row => copy row[0]) == expected.listed()
  for row in rows {
    [name, in_force, problem, copy_name] = row else panic("a row has four cells")
    expect in_force == if expected.accepted.has(name) { "yes" } else { "no" }
    expect_copy(copy_name, expected.accepted.get(name))
    is_passed_over = expected.waiting.has(name) or expected.troubles.get(name) == :refused
    if is_passed_over and expected.twin_in_force(name) is some(twin) {
      expect problem.starts_with("its twin {twin} is in force")
      continue
    }

    match expected.troubles.get(name) {
      none => expect problem == ""
      some(:missing) => expect problem.starts_with("it's missing")
      some(:stray_copy) => expect problem == copy_problem
      some(:nothing_to_withdraw) => expect problem == withdrawal_problem
      some(:refused) => expect run_command("check in/{name}").stderr == "keeper: {problem}\n"
    }
  }
}

// Each row of revisions.csv leads to the very files that were sent.
fn expect_copies_traced(expected: Model) {
  for row in csv.rows(sheet("revisions"), ',')[1..] {
    [number, .., copy_before, copy_after] = row else panic("a row has its copies")
    revised = expected.history[(number.to_int() else panic("a revision has a number")) - 1]
    expect_copy(copy_before, revised.before)
    expect_copy(copy_after, revised.after)
  }
}

fn expect_copy(copy_name: Str, sent: List<Aid>?) {
  match sent {
    none => expect copy_name == ""
    some(rows) => expect read_file("books/{copy_name}") == text_of(rows)
  }
}

test "the sheets match a model that recounts everything" (rounds: Rounds) with scenarios {
  set_time_limit(120s)
  with_keeper(() => {
    var expected = Model.new()
    for round in rounds {
      for file in File.all {
        if round.get(file) is some(what) { upload(edit expected, file.path, what) }
        expected.reach(file.path)
      }

      sent = contents_of("in/")
      expect run_sync().exit_code == if expected.needs_attention() { 1 } else { 0 }
      expect_published(expected)
      expect contents_of("in/") == sent
    }
  })
}
