// The folder that field offices write to. It's only read, and no link in it is followed.
import file_details
import io
import system
import unix

// Tells one version of a file from another without reading it. The kernel sets `changed` at each
// write, so it shows a correction even if `cp -p` or rsync has put the modification time back.
pub data Stamp { inode: Int, size: Int, modified: system.FileTime, changed: system.FileTime }

fn Stamp.of(file: unix.Metadata) -> Stamp {
  Stamp { inode: file.inode, size: file.size, modified: file.modified, changed: file.changed }
}

spec fn Stamp.describes(self, file: unix.Metadata) -> Bool {
  @inode == file.inode
    and @size == file.size
    and @modified == file.modified
    and @changed == file.changed
}

// What's in the inbox, by its path there. A link is unreadable, with the reason `:link`.
pub data Survey { files: Map<Text, Stamp> = Map(), unreadable: Map<Text, system.FsError> = Map() }

pub type Inbox { folder: io.Folder }

// The inbox as a whole is missing, or can't be read.
pub data Unavailable { cause: io.Error }

Unavailable is Shown {
  fn text(self) -> LogLine { "{@cause}" }
}

pub fn Inbox.open(path: Path) -> Inbox fails Unavailable {
  Inbox { folder: io.Folder.open_to_read(path) catch cause { fail Unavailable { cause } } }
}

// Upload tools give a file a hidden name or another ending until it's complete.
pub fn is_hidden(path: Str) -> Bool { path.split('/').any(name => name.starts_with(".")) }

pub fn is_report(path: Str) -> Bool { not is_hidden(path) and path.lower_ascii().ends_with(".csv") }

// Whether it's named like "jan (1).csv", as browsers and file managers name a second copy.
pub fn is_numbered_copy(path: Str) -> Bool {
  (start, some(end)) = path.cut_last('(') else return false
  (number, some(ending)) = end.cut(')') else return false
  start.ends_with(" ")
    and 1 <= number.size <= 2
    and number.bytes.all(byte => byte.is_digit())
    and ending.equals_no_case_ascii(".csv")
}

// Stamps every report, and reads none of them.
pub fn Inbox.survey(self) -> Survey fails Unavailable {
  // Rule 6.
  claim never uses files except [files.read]

  var survey = Survey {}
  var waiting = @folder.list_names() catch cause { fail Unavailable { cause } }
  while waiting.pop() is some(path) {
    if is_hidden(path) { continue }
    @look_at(path, edit survey, edit waiting) catch e { survey.unreadable[path] = e.reason }
  }

  survey
}

// Each entry is looked up by itself, since `walk` gives up on a whole folder if one lookup fails.
fn Inbox.look_at(self, path: Str, edit survey: Survey, edit waiting: List<Text>) {
  entry = file_details.metadata_in(@folder, path) else return
  if entry.kind is :link {
    survey.unreadable[path] = :link
  } else if entry.kind is :folder {
    for name in @folder.list_names(path) { waiting.push("{path}/{name}") }
  } else if is_report(path) {
    survey.files[path] = Stamp.of(entry)
  }
}

pub fn Inbox.is_link(self, path: Str) -> Bool {
  file_details.metadata_in(@folder, path)?.kind == :link
}

// Returns the version of a file that has this stamp, or none if the file is being written or has
// changed. Let a tick of the disk's clock pass after the survey, or a write during this call could
// leave the stamp as it was.
pub fn Inbox.capture(self, name: Str, stamp: Stamp) -> List<u8>? {
  // Rule 6.
  claim never uses files except [files.read]

  // Rule 3. The file still had this stamp after it was read, and no writer was seen.
  claim if succeeds and result is some(contents) {
    (any io.File.read_all(_, _) returned bytes { bytes == contents })
      and (after io.File.read_all(_, _) returned _ {
        any file_details.metadata_of(_) returned now { stamp.describes(now) }
      })
      and any io.Folder.is_open_for_writing(_, asked) returned is_open {
        asked == name and is_open != true
      }
  }

  @read_if_unchanged(name, stamp) catch e {
    if e.reason is not :missing | :changed | :busy | :too_large { fail e }
    none
  }
}

fn Inbox.read_if_unchanged(self, name: Str, stamp: Stamp) -> List<u8>? {
  file = @folder.open(name)

  // A lease shows a writer that has stalled. Linux won't grant one on another user's file or on a
  // network disk, and there the report's END row has to show that it's incomplete.
  if @folder.is_open_for_writing(name) == true { return none }
  contents = file.read_all(max_bytes: stamp.size)
  if Stamp.of(file_details.metadata_of(file)) != stamp { return none }
  contents
}
