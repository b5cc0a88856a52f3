// Syncs whenever the inbox changes. It has no shutdown of its own, since the keeper can be killed
// at any point.
import file_watch
import io
import system
import tasks
import ./inbox { Inbox, Unavailable }
import ./keeper { Keeper }
import ./problems { Problems }

// How often to look for an inbox that's away, since there's nothing to watch then.
const retry_interval = 1s

type Phase = starting | running | inbox_is_away
type Watcher { phase: Phase = :starting, logged: Problems = Problems() }

// An event only says when to look. What has changed always comes from a survey, so events that are
// lost or never sent, as on a network disk, delay a report by `rescan` at most.
pub fn run(edit running: Keeper, rescan: Duration) {
  var watcher = Watcher {}
  while not tasks.is_canceled() {
    // A sync checks this too, but there's none while the inbox is away.
    running.held.check_untouched()
    watcher.sync_and_wait(edit running, rescan) catch Unavailable(e) {
      match watcher.phase {
        :starting => fail e
        :running => Log.line("keeper: {e} (the sheets stay as they are until the inbox is back)")
        :inbox_is_away => {}
      }

      watcher.phase = :inbox_is_away
      _ = tasks.sleep(retry_interval)
    }
  }
}

fn Watcher.sync_and_wait(edit self, edit running: Keeper, rescan: Duration) {
  // The watch begins before the survey, so that no change falls between the two. A new one for
  // each round follows an inbox that has been replaced or mounted again.
  top = running.inbox_path
  var watch = file_watch.watch_tree_filtered(top, [], (path, is_folder) => {
    is_ignored(top, @logged, path, is_folder)
  }) catch e {
    fail_to_watch(e)
  }

  problems = running.sync()
  @phase = :running
  for name, problem in problems {
    if @logged.get(name) != problem { running.log_problem(name, problem) }
  }

  @logged = problems
  _ = tasks.limit_waits(rescan, () => {
    watch.next_skipping((path, is_folder) => is_ignored(top, @logged, path, is_folder))
  }) catch e {
    fail_to_watch(e)
  }
}

// Running out of watches is no fault of the inbox, and waiting for it wouldn't help.
fn fail_to_watch(cause: io.Error) -> never {
  if cause.reason is :too_many { fail cause }
  fail Unavailable { cause }
}

// A link matters whatever it's called. One that has been removed is still among the problems.
fn is_ignored(top: Path, problems: Problems, raw_path: [u8], is_folder: Bool) -> Bool {
  path = system.decode_file_name(raw_path)
  if inbox.is_hidden(path) { return true }
  if is_folder or inbox.is_report(path) or problems.has(path) { return false }

  // If it can't be looked up, a survey will say why.
  is_link = Inbox.open(top).is_link(path) catch _ { return false }
  not is_link
}
