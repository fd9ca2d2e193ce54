// Saves of levels and of rules take turns, so that the replays for a save can't go out of date
// between its last look at the store and its change. Other writers, such as a login, don't wait.
import error
import semaphore { Semaphore }
import tasks

pub locked port Turns = Semaphore

pub fn new() -> Semaphore { Semaphore.new(1) }

// While `save` runs, no other request adds, revises, repairs or restores a level, or publishes
// rules.
pub fn in_turn<R: Owned>(save: fn() -> R fails error.Error) -> R {
  semaphore.with_permit(Turns, save) catch tasks.CancelReason(_) {
    fail error.new(503, "the request ended before its turn to save", code: "busy")
  }
}
