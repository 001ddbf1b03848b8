// Long work takes turns, so repeating a request can't multiply the memory or threads in use.
import error
import semaphore { Semaphore }
import tasks
import ./refusal { Refusal }

// Waits for the turn, and holds it while `work` runs. If the wait is canceled, the request is
// refused.
pub fn run_in<T: Owned>(turn: port Semaphore, work: fn() -> T fails Refusal | error.Error) -> T {
  semaphore.with_permit(turn, () => work()) catch tasks.CancelReason(_) { fail Refusal.try_later }
}
