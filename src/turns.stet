// Lets only a few of the reads that need much memory run at once. The rest wait for their turns.
import error
import semaphore
import tasks

pub locked port Turns = semaphore.Semaphore

// The largest site takes 300 to 600 MB to report on.
pub fn new_turns() -> semaphore.Semaphore { semaphore.Semaphore.new(3) }

pub fn in_turn<R: Copy + Owned>(work: fn() -> R fails error.Error) -> R {
  semaphore.with_permit(Turns, () => work()) catch tasks.CancelReason(_) {
    fail error.unavailable("Too many reports are waiting.")
  }
}
