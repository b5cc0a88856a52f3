// Syncs whenever the inbox changes. It has no shutdown of its own, since the keeper can be killed
// at any point.
import file_watch
import system
import tasks
import ./inbox { Inbox }
import ./keeper { Keeper, Problems }

// An event only says when to look. What has changed always comes from a survey, so events that are
// lost or never sent, as on a network disk, delay a report by `rescan` at most.
pub fn run(edit running: Keeper, rescan: Duration) {
  var logged = Problems()
  while not tasks.is_canceled() {
    // The watch begins before the survey, so that no change falls between the two. A new one for
    // each round follows an inbox that has been replaced or mounted again.
    var watch = file_watch.watch_tree_filtered(running.inbox_path, [], (path, is_folder) => {
      is_ignored(running.inbox_path, logged, path, is_folder)
    })

    problems = running.sync()
    for name, problem in problems {
      if logged.get(name) != problem { running.log_problem(name, problem) }
    }

    logged = problems
    _ = tasks.limit_waits(rescan, () => {
      watch.next_skipping(
        (path, is_folder) => is_ignored(running.inbox_path, logged, path, is_folder)
      )
    })
  }
}

// A link matters whatever it's called. One that has been removed is still among the problems.
fn is_ignored(top: Path, problems: Problems, raw_path: [u8], is_folder: Bool) -> Bool {
  path = system.decode_file_name(raw_path)
  if inbox.is_hidden(path) { return true }
  if is_folder or inbox.is_report(path) or problems.has(path) { return false }

  // If it can't be looked up, a survey will say why.
  is_link = Inbox.open(top).is_link(path) catch _ { return false }
  not is_link
}
