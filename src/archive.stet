// The captured copy and the contribution of every version that has been accepted. Each file is
// named by its SHA-256, so damage shows, and one that a crash left without a step does no harm.
import bytes
import codec
import file_changes
import io
import sha256
import system
import ./contribution { Contribution }
import ./hold { Hold }
import ./ledger { Contributions, Version, contribution_of }

pub data Archive { top: Path }

const private = 0o700

// `read_error` is none if the file is missing, or isn't what was stored.
pub data Damaged { file: Text, read_error: system.FsError? = none }

Damaged is Shown {
  fn text(self) -> Text {
    if @read_error is some(reason) { return "the keeper's file {@file} can't be read: {reason}" }
    "the keeper's file {@file} is missing or damaged, so restore it"
  }
}

pub fn digest_of(contents: [u8]) -> Text { codec.hex(sha256.sha256(contents)) }

// Where a version's copy is, from the top of the books.
pub fn copy_name(version: Version) -> Text { "copies/{version.copy_digest}.csv" }

// Whether each contribution that has been stored or read back so far is the one that `known` has
// for its version. A version names its contribution by SHA-256, which is checked at each read.
pub spec fn agrees_with(known: Contributions) -> Bool {
  (every keep(_, _, stored) returned version { identical(stored, contribution_of(known, version)) })
    and every Archive.contribution(_, version) returned found {
      identical(found, contribution_of(known, version))
    }
}

// Makes the folders, which hold household codes, and clears away the saves that a crash cut short.
pub fn Archive.prepare(self) {
  io.make_private_folders(@copies())
  io.make_private_folders(@contributions())
  _ = file_changes.remove_temps(@copies())
  _ = file_changes.remove_temps(@contributions())
}

// Both files are durable when this returns, so a step may then refer to them.
pub fn keep(held: Hold, captured: [u8], contribution: Contribution) -> Version {
  claim if succeeds {
    result.copy_digest == digest_of(captured)
      and result.contribution_digest == digest_of(bytes.encode(contribution))
  }

  encoded = bytes.encode(contribution)
  version = Version { copy_digest: digest_of(captured), contribution_digest: digest_of(encoded) }
  held.folder("copies", private).save("{version.copy_digest}.csv", captured)
  held.folder("contributions", private).save(version.contribution_digest, encoded)
  version
}

pub fn Archive.captured(self, version: Version) -> List<u8> fails Damaged {
  claim if succeeds { digest_of(result) == version.copy_digest }

  read_intact("{@copies()}/{version.copy_digest}.csv", copy_name(version), version.copy_digest)
}

pub fn Archive.contribution(self, version: Version) -> Contribution fails Damaged {
  claim if succeeds {
    any io.read(_, _) returned encoded {
      digest_of(encoded) == version.contribution_digest
        and bytes.try_decode<Contribution>(encoded) == result
    }
  }

  digest = version.contribution_digest
  file = "contributions/{digest}"
  encoded = read_intact("{@contributions()}/{digest}", file, digest)
  bytes.try_decode<Contribution>(encoded) else fail Damaged { file }
}

fn Archive.copies(self) -> Path { "{@top}/copies" }
fn Archive.contributions(self) -> Path { "{@top}/contributions" }

// `file` is what a failure calls it, since the problems are published and the books' path isn't.
fn read_intact(path: Path, file: Str, digest: Str) -> List<u8> {
  contents = io.read(path) catch e {
    fail Damaged { file, read_error: if e.reason is :missing { none } else { e.reason } }
  }

  if digest_of(contents) != digest { fail Damaged { file } }
  contents
}
