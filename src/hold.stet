// A keeper's hold on the books that it opened. Their path may come to lead to other books, so each
// change goes to a folder that's already open, and that was then seen to be a part of these.
import error
import file_changes
import io
import ./books { Books }
import ./journal
import ./last_revision
import ./turns

pub type Hold {
  pub readonly books: Books,
  top: io.Folder,
  // As this keeper left them. A backup that's restored into the same folder only shows in these.
  journal_files: List<io.Stat?>,
  _lock: io.File,
}

const marker = "field report totals"

// Creates the folder if need be, and keeps other keepers out until the result is dropped. The
// kernel releases a lock however its process ends, so none is ever left stale.
pub fn Hold.take_over(books: Books) -> Hold {
  file_changes.claim_folder(
    books.top,
    ".keeper",
    marker,
  ) catch io.Error { reason: :not_empty, .. } {
    fail error.other("{books.top.display()} has other files in it, so it can't hold the books")
  }

  top = io.Folder.open_to_edit(books.top)
  lock = top.open_to_write(".lock", mode: 0o600, durable: false)
  lock.lock(0s) catch io.Error { reason: :busy, .. } {
    fail error.other("another keeper is using {books.top.display()}")
  }

  journal_files = journal.stat_files(books.journal())
  books.check_journal()
  Hold { books, top, journal_files, _lock: lock }
}

// Fails unless the path still leads to these books, and nobody else has written to their journal.
pub fn Hold.check(self) {
  if @check_in_place() != @journal_files { @give_up() }
}

// Call it once the keeper itself has written to the journal.
pub fn Hold.note_journal(edit self) { @journal_files = @check_in_place() }

// If the books have gone, that says more than whatever then failed.
pub fn Hold.fail_with<E>(self, take failure: E) -> never fails E | io.Error | error.Error {
  _ = @check_in_place()
  fail failure
}

// Fails unless the folder and the journal's files are the same ones, and returns how those stand.
fn Hold.check_in_place(self) -> List<io.Stat?> {
  found = journal.stat_files(@books.journal())
  if not is_still(@top.stat(), io.stat(@books.top)) { @give_up() }
  for at, was in @journal_files {
    if not is_still(was, found[at]) { @give_up() }
  }

  found
}

// A file that's held open keeps its inode's number, even once it's deleted.
fn is_still(was: io.Stat?, now: io.Stat?) -> Bool {
  opened = was else return true
  now is some(found) and found.is_same_file(opened)
}

fn Hold.give_up(self) -> never {
  fail error.other(
    "the books in {@books.top.display()} were deleted, moved or replaced while this keeper ran"
  )
}

// Keeps questions out until the result is dropped. The books may go while it waits for them.
pub fn Hold.begin_changes(self) -> io.Lock {
  @check()
  turn = turns.wait_to_change(@top)
  @check()
  turn
}

// Opens one of the books' folders to save in, and makes it if it's missing.
pub fn Hold.folder(self, name: Str, mode: Int? = none) -> io.Folder {
  claim if succeeds {
    after io.Folder.open_to_edit(_) returned _ { Hold.check(self) returned _ }
  }

  path: Path = "{@books.top}/{name}"
  if not io.exists(path) {
    @check()
    @top.make_folders(name, mode)
  }

  folder = io.Folder.open_to_edit(path)
  @check()
  folder
}

pub fn Hold.note_revisions(self, count: Int) {
  @check()
  last_revision.save(@top, count)
}
