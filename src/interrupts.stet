// Holds back SIGINT, SIGTERM and SIGHUP, so that work can clean up before the program ends.
//
// `sockets.until_signal` would do, but it keeps a second task waiting. Writes then aren't sent on
// to the disk as they're made, so a large file takes half as long again, in a flush that nothing
// stops.
import sockets
import tasks
import unix { SignalKind }

// Cleaning up takes only a moment, unless a write to a slow disk has to end first.
const cleanup_time = 30s

// The program should now end by this signal.
pub data Interrupted { signal: SignalKind }

// It has no level if signals can't be caught here, as in any task but the main one.
pub type Watch { level: Int? }

// If a signal comes while `work` runs, this fails with Interrupted, however `work` ends.
pub fn watch<E>(work: fn(Watch) fails E) {
  caught = Signals.catch([:int, :term, :hup], mutes: false, ms: cleanup_time.ms())
  :held(level, _) = caught else return work(Watch { level: none })
  work(Watch { level }) catch failure {
    release(level)
    fail failure
  }

  release(level)
}

fn release(level: Int) {
  if Signals.release(level, failed: false) is some(signal) { fail Interrupted { signal } }
}

pub fn Watch.has_signal(self) -> Bool {
  @level is some(level) and Signals.received(level, 0) is :ok(_)
}

// Cancels the waits of `work` once a signal has come.
pub fn Watch.cancel_at_signal<E>(self, work: fn() fails E) {
  level = @level else return work()
  tasks.cancel_when(work, () => {
    while Signals.received(level, 1h.ms()) is :quiet {}
  })
}
