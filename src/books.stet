// The keeper's own folder. The kernel releases a lock on it however its process ends, so none is
// ever left stale.
import error
import file_changes
import io
import ./archive { Archive }
import ./hold { Hold }
import ./journal
import ./ledger { Ledger }
import ./turns

const marker = "field report totals"
pub const published_name = "published"
pub const last_revision_name = "last-revision"

pub data Books { top: Path }

pub fn Books.archive(self) -> Archive { Archive { top: @top } }
pub fn Books.journal(self) -> Path { "{@top}/journal" }
pub fn Books.published(self) -> Path { "{@top}/{published_name}" }

// Creates the folder if need be, and keeps other keepers out until the result is dropped.
pub fn Books.take_over(self) -> Hold {
  file_changes.claim_folder(@top, ".keeper", marker) catch io.Error { reason: :not_empty, .. } {
    fail error.other("{@top.display()} has other files in it, so it can't hold the books")
  }

  held = Hold.new(self)
  @check_journal()
  @archive().prepare()
  held
}

// No keeper changes the books until the result is dropped.
pub fn Books.pause_changes(self) -> io.Lock { turns.wait_to_read(@top) }

// Call it during `pause_changes`. It fails if the journal is lost, damaged or out of date.
pub fn Books.read_ledger(self) -> Ledger {
  @check_journal()
  recovered = journal.read(@journal())
  @check_revisions(recovered.revisions.size)
  recovered
}

// A keeper that was killed may have left a revision that reads back, but that a power cut would
// undo, and then its number would go to another. This waits for it to reach the disk.
pub fn Books.read_lasting_ledger(self) -> Ledger {
  recovered = @read_ledger()
  if @noted_revisions() != recovered.revisions.size { io.sync_tree(@journal()) }
  recovered
}

// Starting afresh would publish over the history, and drop the reports whose files are now bad.
fn Books.check_journal(self) {
  if io.exists(@published()) and not @has_journal() {
    fail error.other("{@top.display()} has lost its journal, so restore it from a backup")
  }
}

fn Books.last_revision(self) -> Path { "{@top}/{last_revision_name}" }

pub fn Books.noted_revisions(self) -> Int? {
  note = io.read(@last_revision()) catch io.Error { reason: :missing, .. } { return none }
  noted = note.trim().parse_digits(10)
    else fail error.other("{@last_revision().display()} is damaged, so delete it")
  noted
}

// Fails if a journal with this many revisions lacks some that were noted.
pub fn Books.check_revisions(self, count: Int) {
  noted = @noted_revisions() else return
  if count < noted {
    fail error.other(
      "the journal in {@top.display()} has only {count} of its {noted} revisions, so restore it"
    )
  }
}

fn Books.has_journal(self) -> Bool {
  io.exists(@journal()) and io.list(@journal()).any(entry => entry.stat.size > 0)
}
