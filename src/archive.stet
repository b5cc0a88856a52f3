// The captured copy and the contribution of every version that has been accepted. Each file is
// named by its SHA-256, so damage shows, and one that a crash left without a step does no harm.
// Any command may read it from the books, but changing it takes a keeper's hold on them.
import bytes
import codec
import file_changes
import io
import sha256
import system
import ./books { Books }
import ./contribution { Contribution }
import ./counting { count_copy }
import ./hold { Hold }
import ./ledger { Contributions, Version, contribution_of }
import ./memory
import ./report

// Each is a folder of the books, which has its name.
table Shelf     | file_ending: Str {
  copies        | ".csv"
  contributions | ""
}

// These are written out, since a name that's filled in counts as data. The runtime would then
// refuse a link to another disk in other words, which don't say where it leads.
fn folder_of(books: Books, shelf: Shelf) -> Path {
  match shelf {
    :copies => "{books.top}/copies"
    :contributions => "{books.top}/contributions"
  }
}

// The shelves hold household codes.
const private = 0o700

// `read_error` is none if the file is missing, or isn't what was stored.
pub data Damaged { file: Text, read_error: system.FsError? = none }

fn Damaged.is_lost(self) -> Bool { @read_error is none }

Damaged is Shown {
  fn text(self) -> LogLine {
    name = system.unquoted_line(@file)
    if @read_error is some(reason) { return "the keeper's file {name} can't be read: {reason}" }
    "the keeper's file {name} is missing or damaged, so restore it"
  }
}

pub fn digest_of(contents: [u8]) -> Text { codec.hex(sha256.sha256(contents)) }

// Where a version's copy is, from the top of the books.
pub fn copy_name(version: Version) -> Text { name_in_books(:copies, version.copy_digest) }

// Whether each contribution that has been stored or read back so far is the one that `known` has
// for its version. A version names its contribution by SHA-256, which is checked at each read.
pub spec fn agrees_with(known: Contributions) -> Bool {
  (every keep(_, _, stored) returned version { identical(stored, contribution_of(known, version)) })
    and every read_contribution(_, version) returned found {
      identical(found, contribution_of(known, version))
    }
}

// Makes the folders, and clears away the saves that a crash cut short.
pub fn prepare(held: Hold) {
  for shelf in Shelf.all { io.make_private_folders(folder_of(held.books, shelf)) }
  for shelf in Shelf.all { _ = file_changes.remove_temps(folder_of(held.books, shelf)) }
}

// Both files are durable when this returns, so a step may then refer to them.
pub fn keep(held: Hold, captured: [u8], contribution: Contribution) -> Version {
  claim if succeeds {
    result.copy_digest == digest_of(captured)
      and result.contribution_digest == digest_of(bytes.encode(contribution))
  }

  encoded = bytes.encode(contribution)
  version = Version { copy_digest: digest_of(captured), contribution_digest: digest_of(encoded) }
  save_copy(held, version, captured)
  save_contribution(held, version, encoded)
  version
}

// Puts back whichever of a version's files is missing or damaged, given its report again.
pub fn restore(held: Hold, version: Version, captured: [u8]) {
  proved require digest_of(captured) == version.copy_digest

  // Rule 4.
  claim before save_contribution(_, _, encoded) {
    digest_of(encoded) == version.contribution_digest
  }

  _ = read_copy(held.books, version) catch e {
    if e.is_lost() { save_copy(held, version, captured) }
  }

  _ = read_intact(held.books, :contributions, version.contribution_digest) catch e {
    if e.is_lost() and rebuild(version, captured) is some(rebuilt) {
      save_contribution(held, version, bytes.encode(rebuilt))
    }
  }
}

fn save_copy(held: Hold, version: Version, captured: [u8]) {
  save(held, :copies, version.copy_digest, captured)
}

fn save_contribution(held: Hold, version: Version, encoded: [u8]) {
  save(held, :contributions, version.contribution_digest, encoded)
}

pub fn read_copy(books: Books, version: Version) -> List<u8> fails Damaged {
  claim if succeeds { digest_of(result) == version.copy_digest }

  read_intact(books, :copies, version.copy_digest)
}

// What was counted for a version. If that file is lost, its copy may still give it.
pub fn read_contribution(books: Books, version: Version) -> Contribution {
  // Rule 4.
  claim if succeeds {
    (any read_stored_contribution(_, asked) returned stored {
      asked == version and identical(stored, result)
    }) or digest_of(bytes.encode(result)) == version.contribution_digest
  }

  read_stored_contribution(books, version) catch damage {
    if not damage.is_lost() { fail damage }
    captured = read_copy(books, version) catch _ { fail damage }
    rebuild(version, captured) else fail damage
  }
}

// Returns none unless the report gives just what was counted for this version, which it may not if
// an earlier release counted it.
fn rebuild(version: Version, captured: [u8]) -> Contribution? {
  rebuilt = count_copy(captured) catch e {
    match e {
      memory.TooLarge(_) | report.Problem(_) => return none
      else => fail e
    }
  }

  if digest_of(bytes.encode(rebuilt)) != version.contribution_digest { return none }
  rebuilt
}

// Fails if the contribution's own file is lost, even if its copy could stand in for it.
pub fn read_stored_contribution(books: Books, version: Version) -> Contribution fails Damaged {
  claim if succeeds {
    any io.read(_, _) returned encoded {
      digest_of(encoded) == version.contribution_digest
        and bytes.try_decode<Contribution>(encoded) == result
    }
  }

  digest = version.contribution_digest
  bytes.try_decode<Contribution>(read_intact(books, :contributions, digest))
    else fail Damaged { file: name_in_books(:contributions, digest) }
}

fn file_name(shelf: Shelf, digest: Str) -> Text { "{digest}{shelf.file_ending}" }

// What the sheets and the failures call a file, since they're published and the books' path isn't.
fn name_in_books(shelf: Shelf, digest: Str) -> Text { "{shelf.name}/{file_name(shelf, digest)}" }

fn save(held: Hold, shelf: Shelf, digest: Str, contents: [u8]) {
  held.folder(shelf.name, private).save(file_name(shelf, digest), contents)
}

fn read_intact(books: Books, shelf: Shelf, digest: Str) -> List<u8> {
  file = name_in_books(shelf, digest)
  contents = io.read("{folder_of(books, shelf)}/{file_name(shelf, digest)}") catch e {
    fail Damaged { file, read_error: if e.reason is :missing { none } else { e.reason } }
  }

  if digest_of(contents) != digest { fail Damaged { file } }
  contents
}
