// The captured copy and the contribution of every version that has been accepted. Each file is
// named by its SHA-256, so damage shows, and one that a crash left without a step does no harm.
import bytes
import codec
import file_changes
import io
import sha256
import system
import ./contribution { Contribution }
import ./hold { Hold }
import ./ledger { Contributions, Version, contribution_of }
import ./memory
import ./report

pub data Archive { top: Path }

const private = 0o700

// `read_error` is none if the file is missing, or isn't what was stored.
pub data Damaged { file: Text, read_error: system.FsError? = none }

fn Damaged.is_lost(self) -> Bool { @read_error is none }

Damaged is Shown {
  fn text(self) -> LogLine {
    name = system.unquoted_line(@file)
    if @read_error is some(reason) { return "the keeper's file {name} can't be read: {reason}" }
    "the keeper's file {name} is missing or damaged, so restore it"
  }
}

pub fn digest_of(contents: [u8]) -> Text { codec.hex(sha256.sha256(contents)) }

// Where a version's copy is, from the top of the books.
pub fn copy_name(version: Version) -> Text { "copies/{version.copy_digest}.csv" }

fn contribution_name(version: Version) -> Text { "contributions/{version.contribution_digest}" }

// Whether each contribution that has been stored or read back so far is the one that `known` has
// for its version. A version names its contribution by SHA-256, which is checked at each read.
pub spec fn agrees_with(known: Contributions) -> Bool {
  (every keep(_, _, stored) returned version { identical(stored, contribution_of(known, version)) })
    and every Archive.contribution(_, version) returned found {
      identical(found, contribution_of(known, version))
    }
}

// Makes the folders, which hold household codes, and clears away the saves that a crash cut short.
pub fn Archive.prepare(self) {
  io.make_private_folders(@copies())
  io.make_private_folders(@contributions())
  _ = file_changes.remove_temps(@copies())
  _ = file_changes.remove_temps(@contributions())
}

// Both files are durable when this returns, so a step may then refer to them.
pub fn keep(held: Hold, captured: [u8], contribution: Contribution) -> Version {
  claim if succeeds {
    result.copy_digest == digest_of(captured)
      and result.contribution_digest == digest_of(bytes.encode(contribution))
  }

  encoded = bytes.encode(contribution)
  version = Version { copy_digest: digest_of(captured), contribution_digest: digest_of(encoded) }
  save_copy(held, version, captured)
  save_contribution(held, version, encoded)
  version
}

// Puts back whichever of a version's files is missing or damaged, given its report again.
pub fn restore(held: Hold, version: Version, captured: [u8]) {
  proved require digest_of(captured) == version.copy_digest

  // Rule 4.
  claim before save_contribution(_, _, encoded) {
    digest_of(encoded) == version.contribution_digest
  }

  kept = held.books.archive()
  _ = kept.captured(version) catch e {
    if e.is_lost() { save_copy(held, version, captured) }
  }

  _ = kept.encoded_contribution(version) catch e {
    if e.is_lost() and rebuild(version, captured) is some(rebuilt) {
      save_contribution(held, version, bytes.encode(rebuilt))
    }
  }
}

fn save_copy(held: Hold, version: Version, captured: [u8]) {
  held.folder("copies", private).save("{version.copy_digest}.csv", captured)
}

fn save_contribution(held: Hold, version: Version, encoded: [u8]) {
  held.folder("contributions", private).save(version.contribution_digest, encoded)
}

pub fn Archive.captured(self, version: Version) -> List<u8> fails Damaged {
  claim if succeeds { digest_of(result) == version.copy_digest }

  read_intact("{@copies()}/{version.copy_digest}.csv", copy_name(version), version.copy_digest)
}

// What was counted for a version. If that file is lost, its copy may still give it.
pub fn Archive.contribution(self, version: Version) -> Contribution {
  // Rule 4.
  claim if succeeds {
    (any Archive.stored_contribution(_, asked) returned stored {
      asked == version and identical(stored, result)
    }) or digest_of(bytes.encode(result)) == version.contribution_digest
  }

  @stored_contribution(version) catch damage {
    if not damage.is_lost() { fail damage }
    captured = @captured(version) catch _ { fail damage }
    rebuild(version, captured) else fail damage
  }
}

// Returns none unless the report gives just what was counted for this version, which it may not if
// an earlier release counted it.
fn rebuild(version: Version, captured: [u8]) -> Contribution? {
  memory.check_file(captured.size) catch memory.TooLarge(_) { return none }
  submission = report.parse(captured) catch _ { return none }
  :report(rows) = submission else panic("a withdrawal is never in force")
  memory.check_rows(captured.size, rows) catch memory.TooLarge(_) { return none }
  rebuilt = Contribution.of(rows)
  if digest_of(bytes.encode(rebuilt)) != version.contribution_digest { return none }
  rebuilt
}

pub fn Archive.stored_contribution(self, version: Version) -> Contribution fails Damaged {
  claim if succeeds {
    any io.read(_, _) returned encoded {
      digest_of(encoded) == version.contribution_digest
        and bytes.try_decode<Contribution>(encoded) == result
    }
  }

  encoded = @encoded_contribution(version)
  bytes.try_decode<Contribution>(encoded) else fail Damaged { file: contribution_name(version) }
}

fn Archive.encoded_contribution(self, version: Version) -> List<u8> {
  digest = version.contribution_digest
  read_intact("{@contributions()}/{digest}", contribution_name(version), digest)
}

fn Archive.copies(self) -> Path { "{@top}/copies" }
fn Archive.contributions(self) -> Path { "{@top}/contributions" }

// `file` is what a failure calls it, since the problems are published and the books' path isn't.
fn read_intact(path: Path, file: Str, digest: Str) -> List<u8> {
  contents = io.read(path) catch e {
    fail Damaged { file, read_error: if e.reason is :missing { none } else { e.reason } }
  }

  if digest_of(contents) != digest { fail Damaged { file } }
  contents
}
