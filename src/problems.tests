// These tests give the real main files that it mustn't count, and see what it says of them.
import server/scenarios { CommandResult, remove_file, write_file }
import ./old_books
import ./report
import ./scenes {
  copy_problem, overall, problems, published, report_of, run_audit, run_sync, send, sheet,
  with_keeper, withdrawal_problem,
}

test "a bad correction leaves the earlier report in force, until it's mended" with scenarios {
  with_keeper(() => {
    send("jan.csv", report_of(["north,food,h1,5"]))
    _ = run_sync()
    send("jan.csv", report_of(["north,food,h1,70"]).first_bytes(51))
    problem = "it has no END row, so it may have been cut short"
    for _ in 0..2 {
      expect run_sync() == CommandResult {
        exit_code: 1,
        stderr: "keeper: jan.csv: {problem} (its last accepted version stays in force)\n",
      }

      expect overall() == "5,1" and sheet("reports").contains(problem)
    }

    send("jan.csv", report_of(["north,food,h1,70"]))
    expect run_sync().exit_code == 0
    expect overall() == "70,1" and not sheet("reports").contains(problem)
  })
}

// What follows the header in a file with each fault. CODE is wherever a refusal might quote from.
table bad_row(fault: report.RowFault) -> Str {
  :cell_count       => "CODE,CODE,CODE\n"
  :blank_name       => "CODE,,CODE,CODE\n"
  :unprintable_name => "CODE,CODE,CODE\u{200b},CODE\n"
  :bad_amount       => "CODE,CODE,CODE,CODE\n"
  :wrong_count      => "CODE,CODE,CODE,1\nEND,,CODE,CODE\n"
  :wrong_sum        => "CODE,CODE,CODE,1\nEND,,1,CODE\n"
  :after_end        => "END,,0,0\nCODE,CODE,CODE,CODE\n"
}

const bad_csv: List<Text> = [
  "CODE,\"CODE", "CODE\"CODE", "CODE\rCODE", "CODE,\"CODE\"CODE", "CODE,CODE,CODE,CODE,CODE",
]

fn bad_files(code: Str) -> List<List<u8>> {
  head = "district,activity,household,amount\n"
  rows = report.RowFault.all.map(fault => copy bad_row(fault)) + bad_csv + ["CODE,CODE,CODE,1"]
  texts = rows.map(row => "{head}{row}") + ["CODE,CODE,CODE,CODE\n"]
  texts.map(text => copy text.replace("CODE", code).bytes) + [concat([head, code, [0xff]])]
}

test "no refusal gives away a household's code" with scenarios {
  with_keeper(() => {
    send("0.csv", report_of(["north,food,hh-secret,5"]))
    _ = run_sync()

    // All that others can read has to be the same, whichever code the files have.
    seen = ["hh-secret", "zq-77001234"].map(code => {
      files = bad_files(code)
      for index, file in files { write_file("in/{index}.csv", file) }
      result = run_sync()
      expect result.stderr.lines().size == files.size
      "{result.stdout}{result.stderr}{published()}"
    })

    expect seen[0] == seen[1] and not seen[0].contains("secret")
    expect report.RowFault.all.all(fault => seen[0].contains(fault.message))
  })
}

test "a numbered copy isn't counted, and is reported at every sync" with scenarios {
  with_keeper(() => {
    send("jan.csv", report_of(["South,food,H1,5"]))
    send("jan (1).csv", report_of(["South,food,H1,5"]))
    send("s/feb (12).CSV", report_of(["South,food,H2,100"]))
    send("plan (2027).csv", report_of(["South,food,H3,20"]))
    for output in ["revision 1: added jan.csv\nrevision 2: added \"plan (2027).csv\"\n", ""] {
      result = run_sync()
      expect result.stdout == output and result.exit_code == 1
      expect result.stderr.count(copy_problem) == 2
    }

    expect run_audit() == CommandResult { stdout: sheet("figures") } and overall() == "25,2"
  })
}

test "just a space and one or two digits in brackets, before .csv, mark a copy" with scenarios {
  stem = each("jan", "", "south (1)/jan (2027)")
  ending = each(".csv", ".Csv")
  with_keeper(() => {
    var copies = Set<Text>(), others = List<Text>()
    for space in [" ", "", "_"] {
      for mark in [
        "(0)", "(7)", "(07)", "(99)", "()", "(100)", "(a)", "(+1)", "[1]", "(1) x", "1)",
      ] {
        name = "{stem}{space}{mark}{ending}"
        send(name, report_of(["north,food,h1,1"]))
        is_copy = space == " " and mark is "(0)" | "(7)" | "(07)" | "(99)"
        if is_copy { copies.add(name) } else { others.push(name) }
      }
    }

    expect run_sync().exit_code == 1 and overall() == "{others.size},1"
    expect problems() == Map.of(copies.keys(), name => (copy name, copy copy_problem))
  })
}

test "a numbered copy that's in force is reported, and can be corrected or withdrawn"
    with scenarios {
  with_keeper(() => {
    name = "jan (1).csv"
    old_books.accept(name, ["north,food,h1,5"])
    expect run_sync().exit_code == 1 and overall() == "5,1" and problems()[name] == copy_problem
    send(name, "")
    expect run_sync().exit_code == 1 and overall() == "5,1" and problems()[name].contains("END row")
    send(name, report_of(["north,food,h1,6"]))
    expect run_sync().exit_code == 1 and overall() == "6,1" and problems()[name] == copy_problem
    send(name, "WITHDRAWN")
    expect run_sync().exit_code == 0 and overall() == "0,0"
    send(name, report_of(["north,food,h1,6"]))
    expect run_sync().exit_code == 1 and overall() == "0,0" and problems()[name] == copy_problem
  })
}

test "a numbered copy that old books refused is reported as a copy" with scenarios {
  with_keeper(() => {
    old_books.record("jan (1).csv", "", :refused("it's empty"))
    expect run_sync().exit_code == 1 and problems()["jan (1).csv"] == copy_problem
  })
}

test "a withdrawal under a mistyped name is reported" with scenarios {
  with_keeper(() => {
    send("2027-01.csv", report_of(["South,food,H1,5"]))
    send("2027-1.csv", "WITHDRAWN\n")
    result = run_sync()
    expect result.exit_code == 1 and result.stdout == "revision 1: added 2027-01.csv\n"
    expect result.stderr.contains("2027-1.csv: {withdrawal_problem}")

    send("2027-01.csv", "WITHDRAWN\n")
    send("2027-1.csv", report_of(["South,food,H2,8"]))
    expect run_sync() == CommandResult {
      stdout: "revision 2: withdrawn 2027-01.csv\nrevision 3: added 2027-1.csv\n",
    }

    send("2027-01.csv", "withdrawn,,,\r\n")
    expect run_sync() == CommandResult {}
  })
}

test "a withdrawal of nothing that old books have read is reported, until it's deleted"
    with scenarios {
  name = each("jan.csv", "jan (1).csv")
  with_keeper(() => {
    old_books.record(name, "WITHDRAWN", :unchanged)
    for _ in 0..2 {
      expect run_sync().exit_code == 1 and problems()[name] == withdrawal_problem
    }

    remove_file("in/{name}")
    expect run_sync() == CommandResult {} and not sheet("reports").contains("jan")
  })
}

test "a file that disappears stays in force until it's withdrawn" with scenarios {
  with_keeper(() => {
    send("jan.csv", report_of(["north,food,h1,5"]))
    _ = run_sync()
    remove_file("in/jan.csv")
    expect run_sync().stderr.contains("it's missing") and overall() == "5,1"
    send("jan.csv", "WITHDRAWN")
    expect run_sync().exit_code == 0 and overall() == "0,0"
  })
}
