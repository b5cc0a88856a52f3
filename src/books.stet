// The keeper's own folder, as any command may read it. Changing it takes a hold (hold.stet).
import error
import io
import ./journal
import ./last_revision
import ./ledger { Ledger }
import ./turns

pub const published_name = "published"

pub data Books { top: Path }

pub fn Books.journal(self) -> Path { "{@top}/journal" }
pub fn Books.published(self) -> Path { "{@top}/{published_name}" }

// No keeper changes the books until the result is dropped.
pub fn Books.pause_changes(self) -> io.Lock { turns.wait_to_read(@top) }

// Call it during `pause_changes`. It fails if the journal is lost, damaged or out of date.
pub fn Books.read_ledger(self) -> Ledger {
  @check_journal()
  recovered = journal.read(@journal())
  last_revision.check(@top, recovered.revisions.size)
  recovered
}

// A keeper that was killed may have left a revision that reads back, but that a power cut would
// undo, and then its number would go to another. This waits for it to reach the disk.
pub fn Books.read_lasting_ledger(self) -> Ledger {
  recovered = @read_ledger()
  if last_revision.read(@top) != recovered.revisions.size { io.sync_tree(@journal()) }
  recovered
}

// Starting afresh would publish over the history, and drop the reports whose files are now bad.
pub fn Books.check_journal(self) {
  if io.exists(@published()) and not @has_journal() {
    fail error.other("{@top.display()} has lost its journal, so restore it from a backup")
  }
}

fn Books.has_journal(self) -> Bool {
  io.exists(@journal()) and io.list(@journal()).any(entry => entry.stat.size > 0)
}
