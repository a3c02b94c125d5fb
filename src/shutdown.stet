// A signal cancels the run's tasks. This says what that means for the work that they're doing.
import tasks

// This has a name of its own so that a claim can ask about it.
pub fn has_begun() -> Bool { tasks.is_canceled() }

// Runs `work` to its end, even during a shutdown. A canceled task's reads, saves and locks would
// fail, which would pass for trouble with the ledger. A pulse that was called off would then stay
// counted, and a short meal or the report itself could be lost.
pub fn waits_for<R, E>(work: fn() -> R fails E) -> R fails E { tasks.uncanceled(forever, work) }
