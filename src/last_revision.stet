// The file that says how many revisions have been published. A journal that has lost its end looks
// like one whose last write a crash cut short, so only a number that's kept outside it can tell.
import error
import io
import ./saving { save_if_different }

const name = "last-revision"

fn path_in(top: Path) -> Path { "{top}/{name}" }

// Call it before those revisions are published.
pub fn save(top: io.Folder, count: Int) { save_if_different(top, name, "{count}\n") }

// Returns none if the file is missing, as it is until a first sync publishes.
pub fn read(top: Path) -> Int? {
  note = io.read(path_in(top)) catch io.Error { reason: :missing, .. } { return none }
  noted = note.trim().parse_digits(10)
    else fail error.other("{path_in(top).display()} is damaged, so delete it")
  noted
}

// Fails if a journal with this many revisions lacks some that were noted.
pub fn check(top: Path, count: Int) {
  noted = read(top) else return
  if count < noted {
    fail error.other(
      "the journal in {top.display()} has only {count} of its {noted} revisions, so restore it"
    )
  }
}
