// These tests give the real main names with odd spaces, in new books and in old ones.
import csv
import server/scenarios {
  CommandResult, power_loss, read_file, remove_file, run_command, write_file,
}
import ./old_books
import ./scenes {
  contents_of, overall, problems, report_of, run_audit, run_sync, send, sheet, with_keeper,
}

test "spaces don't split a district, an activity or a household" with scenarios {
  with_keeper(() => {
    send("a.csv", report_of(["North East,food aid,HH 1,5", "North\u{a0}East,food  aid,HH  1,7"]))
    send("b.csv", report_of([
      "North \u{3000}East,food\u{202f}aid,HH\u{a0}1,9",
      "North East,food aid,HH1,1",
    ]))

    result = run_sync()
    expect result.exit_code == 0
    expect result.stdout == "revision 1: added a.csv\nrevision 2: added b.csv\n"
    expect sheet("figures").lines()[1..] == [
      "overall,,,22,2",
      "activity,,food aid,22,2",
      "district,north east,,22,2",
      "district and activity,north east,food aid,22,2",
    ]

    expect run_audit() == CommandResult { stdout: sheet("figures") }
  })
}

test "old books count a report with odd spaces again, once, from its kept copy" with scenarios {
  with_keeper(() => {
    old_books.accept("a.csv", ["north east,food,hh 1,5"])
    old_books.accept("b.csv", ["north\u{a0}east,food,hh  1,7"])
    remove_file("in/b.csv")
    expect run_sync().stdout == "revision 3: corrected b.csv\n" and overall() == "12,1"
    for row in csv.rows(sheet("revisions"), ',').filter(row => row[0] == "3") {
      expect row[11] == row[12]
    }

    expect run_audit() == CommandResult { stdout: sheet("figures") }
    expect run_sync().stdout == ""

    send("b.csv", "WITHDRAWN")
    expect run_sync().exit_code == 0 and overall() == "5,1" and run_audit().exit_code == 0
  })
}

table Spacing | text: Str {
  plain       | " "
  doubled     | "  "
  no_break    | "\u{a0}"
}

// A row whose three names each have one space, which is typed in some way.
data TypedRow { spacing: (Spacing, Spacing, Spacing), is_north: Bool, is_first: Bool, amount: u8 }

fn TypedRow.line(self) -> Text {
  (in_district, in_activity, in_code) = @spacing
  district = "{if @is_north { "north" } else { "south" }}{in_district.text}east"
  code = "hh{in_code.text}{if @is_first { 1 } else { 2 }}"
  "{district},food{in_activity.text}aid,{code},{@amount}"
}

fn TypedRow.plain(self) -> TypedRow { TypedRow { ..self, spacing: (:plain, :plain, :plain) } }

type Month = feb | jan | mar
type TypedRows = List<TypedRow> where it.size <= 3

// What became of a report's file after the old books had accepted it.
type Fate = kept | deleted | refused | withdrawn

// The figures that revisions.csv leads to, with each change starting where the last one ended.
fn traced_figures() -> Set<Text> {
  var traced = Map<Text, Text>()
  for row in csv.rows(sheet("revisions"), ',')[1..].filter(row => row[4] != "") {
    edit figures = traced.get_or_insert(row[4..7].join(","), "0,0")
    expect figures == "{row[7]},{row[9]}"
    figures = "{row[8]},{row[10]}"
  }

  traced.retain((_, figures) => figures != "0,0")
  Set.of(traced.map((total, figures) => "{total},{figures}"))
}

test "old books come to the figures that plain spaces give, and explain each change" (
  reports: Map<Month, (TypedRows, Fate)>,
) with scenarios {
  set_time_limit(120s)
  with_keeper(() => {
    var recounted = List<Text>(), withdrawn = List<Text>(), troubled = List<Text>()
    write_file("plain/.keep", "")
    for month in Month.all {
      (rows, fate) = reports.get(month) else continue
      name = "{month.name}.csv"
      lines = rows.map(row => row.line())
      old_books.accept(name, lines.map(line => line[..]))
      match fate {
        :kept => {}
        :deleted => remove_file("in/{name}")
        :refused => old_books.record(name, "", :refused("it's empty"))
        :withdrawn => send(name, "WITHDRAWN")
      }

      if rows.any(row => row != row.plain()) { recounted.push("corrected {name}") }
      if fate is :deleted | :refused { troubled.push(name) }
      if fate is :withdrawn {
        withdrawn.push("withdrawn {name}")
      } else {
        plain_lines = rows.map(row => row.plain().line())
        write_file("plain/{name}", report_of(plain_lines.map(line => line[..])))
      }
    }

    expect run_command("sync --inbox plain --books fresh").exit_code == 0
    for revised in [recounted + withdrawn, []] {
      result = run_sync()
      expect result.stdout.lines().map(line => "{line.cut_text(": ").1 else line}") == revised
      expect result.exit_code == if troubled.is_empty() { 0 } else { 1 }
      expect Set.of(problems().keys()) == Set.of(troubled)
      expect sheet("figures") == read_file("fresh/published/figures.csv")
      figures = sheet("figures").lines()[1..].filter(line => line != "overall,,,0,0")
      expect traced_figures() == Set.of(figures.map(line => "{line}"))
      expect run_audit().exit_code == 0
    }
  })
}

test "whatever fails as old books are counted again, each report gets one revision" with scenarios {
  set_time_limit(120s)
  with_keeper(() => {
    old_books.accept("a.csv", ["north,food,hh  1,5"])
    old_books.accept("b.csv", ["north,food,hh\u{a0}1,7"])
    old_books.record("b.csv", "", :refused("it's empty"))
    _ = simulate(() => run_sync())
    expect run_sync().exit_code == 1 and problems() == Map.of_pairs([("b.csv", "it's empty")])
    power_loss()
    expect overall() == "12,1" and run_audit().exit_code == 0
    expect read_file("books/last-revision") == "4\n"
  })
}

test "a report that can't be counted again is reported, and holds up no other" with scenarios {
  place = each("books/copies/", "books/contributions/")
  with_keeper(() => {
    old_books.accept("a.csv", ["north,food,hh  1,5"])
    stored = contents_of(place)
    old_books.accept("b.csv", ["north,food,hh\u{a0}1,7"])
    for name, _ in stored { write_file(name, "damaged") }
    send("c.csv", report_of(["north,food,hh 1,1"]))
    for _ in 0..2 {
      expect run_sync().exit_code == 1 and overall() == "13,2"
      expect problems().keys() == ["a.csv"] and problems()["a.csv"].contains("restore it")
    }

    for name, contents in stored { write_file(name, contents) }
    expect run_sync() == CommandResult { stdout: "revision 5: corrected a.csv\n" }
    expect overall() == "13,1" and run_audit().exit_code == 0
  })
}

test "a report with odd spaces whose kept copy is now invalid is reported, until it's corrected"
    with scenarios {
  with_keeper(() => {
    old_books.accept("a.csv", ["north,food,hh  1\u{200c},5"])
    expect run_sync().exit_code == 1 and overall() == "5,1"
    expect problems()["a.csv"].contains("line 2")
    send("a.csv", report_of(["north,food,hh 1,5"]))
    expect run_sync().exit_code == 0 and run_audit().exit_code == 0
  })
}
