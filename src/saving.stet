// Saves the files that every sync writes, whether or not anything has changed.
import io

// A file that's already right is left alone, so its time says when it last changed. It's still
// synced, since the keeper that saved it may have been killed before that.
pub fn save_if_different(folder: io.Folder, name: Str, contents: [u8]) {
  saved: List<u8>? = folder.read(name) catch io.Error { reason: :missing, .. } { none }
  if saved == contents { folder.sync_all([name, ""]) } else { folder.save(name, contents) }
}
