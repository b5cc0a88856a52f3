// Tells the failures that put one report off until the next sync from those that stop a sync.
import system
import ./archive { Damaged }
import ./memory { TooLarge }
import ./problems { cannot_read }
import ./report

pub type Delay = unreadable(system.FsError) | being_written | invalid_copy(report.Problem)

// Does one report's work, and returns none, or else why it has to wait. Any failure that isn't
// listed here is passed on.
pub fn attempt<E>(work: fn() fails Delay | Damaged | TooLarge | E) -> Text? fails E {
  work() catch e {
    match e {
      Damaged(damage) => return "{damage}"
      TooLarge(excess) => return "{excess}"
      Delay.unreadable(reason) => return cannot_read(reason)
      Delay.being_written => return "it's still being written"
      Delay.invalid_copy(problem) => return "its kept copy is invalid: {problem}"
      else => fail e
    }
  }

  none
}
