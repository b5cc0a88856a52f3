// A keeper's hold on the books that it opened. Their path may come to lead to other books, so each
// change goes to a folder that's already open, and that was then seen to be a part of these.
import error
import file_changes
import io
import ./books { Books }
import ./journal
import ./last_revision
import ./turns

pub type Hold {
  pub readonly books: Books,
  top: io.Folder,
  // As this keeper left them. A backup that's restored into the same folder only shows in these.
  journal_files: List<io.Stat?>,
  _lock: io.File,
}

const marker = "field report totals"

// Creates the folder if need be, and keeps other keepers out until the result is dropped. The
// kernel releases a lock however its process ends, so none is ever left stale.
pub fn Hold.take_over(books: Books) -> Hold {
  file_changes.claim_folder(
    books.top,
    ".keeper",
    marker,
  ) catch io.Error { reason: :not_empty, .. } {
    fail error.other("{books.top.display()} has other files in it, so it can't hold the books")
  }

  top = io.Folder.open_to_edit(books.top)
  lock = top.open_to_write(".lock", mode: 0o600, durable: false)
  lock.lock(0s) catch io.Error { reason: :busy, .. } {
    fail error.other("another keeper is using {books.top.display()}")
  }

  journal_files = journal.stat_files(books.journal())
  books.check_journal()
  Hold { books, top, journal_files, _lock: lock }
}

// Fails if the books have been replaced, or if anybody else has written to their journal.
pub fn Hold.check_untouched(self) {
  found = journal.stat_files(@books.journal())
  @check_not_replaced(found)
  if found != @journal_files { @give_up() }
}

// Call it once the keeper itself has written to the journal.
pub fn Hold.note_journal(edit self) {
  found = journal.stat_files(@books.journal())
  @check_not_replaced(found)
  @journal_files = found
}

// If the books have gone, that says more than whatever then failed.
pub fn Hold.fail_with<E>(self, take failure: E) -> never fails E | io.Error | error.Error {
  @check_not_replaced(journal.stat_files(@books.journal()))
  fail failure
}

// Fails unless the path leads to the same folder, and the journal's files, as they were just found,
// are the same files. It lets their contents change, so it suits a keeper that has just written.
fn Hold.check_not_replaced(self, found: [io.Stat?]) {
  if is_replaced(@top.stat(), io.stat(@books.top)) { @give_up() }
  for at, was in @journal_files {
    if is_replaced(was, found[at]) { @give_up() }
  }
}

// A file that wasn't there can't have been replaced: new books have no journal until the keeper
// opens one. A file that's held open keeps its inode's number, even once it's deleted.
fn is_replaced(was: io.Stat?, now: io.Stat?) -> Bool {
  opened = was else return false
  found = now else return true
  not found.is_same_file(opened)
}

fn Hold.give_up(self) -> never {
  fail error.other(
    "the books in {@books.top.display()} were deleted, moved or replaced while this keeper ran"
  )
}

// Keeps questions out until the result is dropped. The books may go while it waits for them.
pub fn Hold.begin_changes(self) -> io.Lock {
  @check_untouched()
  turn = turns.wait_to_change(@top)
  @check_untouched()
  turn
}

// Opens one of the books' folders to save in, and makes it if it's missing.
pub fn Hold.folder(self, name: Str, mode: Int? = none) -> io.Folder {
  claim if succeeds {
    after io.Folder.open_to_edit(_) returned _ { Hold.check_untouched(self) returned _ }
  }

  path: Path = "{@books.top}/{name}"
  if not io.exists(path) {
    @check_untouched()
    @top.make_folders(name, mode)
  }

  folder = io.Folder.open_to_edit(path)
  @check_untouched()
  folder
}

pub fn Hold.note_revisions(self, count: Int) {
  @check_untouched()
  last_revision.save(@top, count)
}
