// Holds back SIGINT, SIGTERM and SIGHUP, so that work can clean up before the program ends.
//
// `sockets.until_signal` would do, but it keeps a second task waiting. Writes then aren't sent on
// to the disk as they're made, so a large file takes half as long again, in a flush that nothing
// stops.
import sockets
import tasks
import unix { SignalKind }

// Cleaning up takes only a moment, unless a write to a slow disk has to end first.
const cleanup_time = 30s

// The program should now end by this signal.
pub data Interrupted { signal: SignalKind }

// It has no level if signals can't be caught here, as in any task but the main one.
pub unique type Watch { level: Int? } must finish

// Holds the signals back until the result's `end`.
pub fn watch() -> Watch {
  caught = Signals.catch([:int, :term, :hup], mutes: false, ms: cleanup_time.ms())
  Watch { level: if caught is :held(level, _) { level } else { none } }
}

// Fails with Interrupted if a signal has come.
pub fn Watch.end(take self) {
  Watch { level } = take self
  if level is some(held) and Signals.release(held, failed: false) is some(signal) {
    fail Interrupted { signal }
  }
}

pub fn Watch.has_signal(self) -> Bool {
  @level is some(level) and Signals.received(level, 0) is :ok(_)
}

// Cancels the waits of `work` once a signal has come.
pub fn Watch.cancel_at_signal<E>(self, work: fn() fails E) {
  level = @level else return work()
  tasks.cancel_when(work, () => {
    while Signals.received(level, 1h.ms()) is :quiet {}
  })
}
