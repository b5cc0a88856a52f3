// These tests harm the journal and last-revision, under the real main on a simulated machine.
import io
import server/scenarios { CommandResult, main_host, read_file, remove_file, write_file }
import ./scenes {
  contents_of, published, refusal, report_of, run_audit, run_sync, send, sheet, with_keeper,
}

test "a journal that's emptied or damaged is refused, and the sheets are kept" with scenarios {
  is_emptied = each(true, false)
  with_keeper(() => {
    for amount in 1..=3 {
      send("jan.csv", report_of(["north,food,h1,{amount}"]))
      _ = run_sync()
    }

    before = published()
    for name, contents in contents_of("books/journal/") {
      write_file(name, if is_emptied { [] } else { with_first_name_altered(contents) })
    }

    expect run_sync().exit_code == 2 and run_audit().exit_code == 2 and published() == before
    if is_emptied { expect refusal(run_sync()).contains("has lost its journal") }
  })
}

fn with_first_name_altered(take contents: List<u8>) -> List<u8> {
  if contents.find_bytes("north") is some(at) { contents[at] = 'w' }
  contents
}

test "a journal that has lost its end doesn't bring back a withdrawn report" with scenarios {
  with_keeper(() => {
    send("jan.csv", report_of(["north,food,h1,5"]))
    _ = run_sync()
    send("jan.csv", "WITHDRAWN")
    _ = run_sync()
    remove_file("in/jan.csv")

    before = published()
    for name, contents in contents_of("books/journal/") {
      if contents.find_bytes("jan.csv") is some(first) {
        last = first + 1 + (contents[first + 1..].find_bytes("jan.csv") else panic("it has two"))
        write_file(name, contents[..last])
      }
    }

    expect run_audit().exit_code == 2 and run_sync().exit_code == 2 and published() == before
  })
}

type Harm = removed | cut_at(u8) | zeroed_from(u8) | altered_at(u8) | restored(u8)

// `versions` has what the journal's files held after each sync. A position is in 256ths of a file.
fn harm_journal(harm: Harm, versions: [Map<Text, List<u8>>]) {
  for name, contents in contents_of("books/journal/") {
    used = contents.find_last_where(byte => byte != 0) else continue
    var harmed = copy contents
    match harm {
      :removed => {
        remove_file(name)
        continue
      }
      :cut_at(part) => harmed.truncate(used * Int(part) / 256)
      :zeroed_from(part) => for edit byte in harmed[used * Int(part) / 256..] { byte = 0 }
      :altered_at(part) => harmed[used * Int(part) / 256] ^= 1
      :restored(number) => harmed = versions[Int(number) % versions.size][name]
    }

    write_file(name, harmed)
  }
}

test "no harm to the journal takes back what was published" (harm: Harm, sheets_are_lost: Bool)
    with scenarios {
  set_time_limit(120s)
  with_keeper(() => {
    var versions = List<Map<Text, List<u8>>>()
    for amount in 1..=3 {
      send("jan.csv", report_of(["north,food,h1,{amount}"]))
      _ = run_sync()
      versions.push(contents_of("books/journal/"))
    }

    send("jan.csv", "")  // So nothing can be made good from the inbox.
    (figures, revisions) = (sheet("figures"), sheet("revisions"))
    harm_journal(harm, versions)
    if sheets_are_lost {
      main_host().run_function(() => io.remove_tree("books/published"))
    }

    // Either the whole history is there, or every run refuses and leaves the sheets alone.
    left = contents_of("books/published/")
    audited = run_audit()
    is_whole = audited.exit_code != 2
    if is_whole { expect audited.stdout == figures }
    for _ in 0..2 {
      expect run_sync().exit_code == if is_whole { 1 } else { 2 }
      if is_whole {
        expect sheet("figures") == figures and sheet("revisions") == revisions
      } else {
        expect contents_of("books/published/") == left
      }
    }
  })
}

test "without last-revision, the keeper goes on from the journal as it is" with scenarios {
  with_keeper(() => {
    send("jan.csv", report_of(["north,food,h1,5"]))
    _ = run_sync()
    write_file("books/last-revision", "2\n")
    expect refusal(run_sync()).contains("has only 1 of its 2 revisions")
    write_file("books/last-revision", "")
    expect refusal(run_sync()).contains("\"books/last-revision\" is damaged")

    remove_file("books/last-revision")
    expect run_audit().exit_code == 0 and run_sync() == CommandResult {}
    expect read_file("books/last-revision") == "1\n"
  })
}
