// Only a few requests search at once. A save's replay runs on the same threads as they do, so a
// crowd of searches would leave it waiting until they ended. This also bounds their memory.
import cores
import error
import semaphore { Semaphore }
import tasks

pub locked port SearchSlots = Semaphore

// One for each core, but at least two, so that one long preview can't keep everyone from solving.
pub fn new() -> Semaphore { Semaphore.new(max(cores.count(), 2)) }

pub fn in_slot<R: Owned>(search: fn() -> R fails error.Error) -> R {
  semaphore.with_permit(SearchSlots, search) catch tasks.CancelReason(_) {
    fail error.new(503, "the request ended before its turn to search", code: "busy")
  }
}
