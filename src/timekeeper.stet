// Saves the passing of time, so that cooling starts and ends without anyone asking.
import tasks
import ./oven { Oven }
import ./oven_clock { OvenClock }
import ./state { database }

const check_interval = 1s
const save_interval = 10s  // A restart loses up to this much of a soak, a silence or cooling.

// Time is worth saving unless the oven is idle. Even once the glass may come out, a correction goes
// by how long it has cooled.
fn needs_saving(saved: Oven, clock: OvenClock) -> Bool {
  // The start of cooling is always worth saving.
  claim any OvenClock.now returned time {
    result or saved.is_cooling() or not saved.at(time).is_cooling()
  }

  // So are the start of its countdown, and its end.
  claim if saved.awaits_countdown() { result }
  claim any OvenClock.now returned time {
    result or saved.is_ready() or not saved.at(time).is_ready()
  }

  // **A restart takes back 10 seconds at most,** while the oven has any session or any glass.
  claim any OvenClock.now returned time {
    result or time - saved.now < 10s or (saved.sessions.size == 0 and saved.pieces.size == 0)
  }

  // Glass may wait for days to be unloaded, so it isn't saved at every check.
  claim any OvenClock.now returned time {
    if result and saved.is_ready() and not saved.awaits_countdown() { time - saved.now >= 10s }
  }

  now = clock.now(saved)
  if saved.awaits_countdown() { return true }
  if saved.sessions.is_empty() and saved.pieces.is_empty() { return false }

  current = saved.at(now)
  now - saved.now >= save_interval
    or current.is_cooling() != saved.is_cooling()
    or current.is_ready() != saved.is_ready()
}

// Runs until the server stops. If the disk fails, the oven stays at the soak, or shut, while this
// retries.
pub fn run(clock: OvenClock) {
  claim before state.save_and_read(change, its_clock, _) { change is :wait and its_clock == clock }
  claim after needs_saving(_, _) returned true { state.save_and_read called }

  var is_failing = false
  while tasks.sleep(check_interval) is :woke {
    if not needs_saving(database.state().oven, clock) { continue }
    state.save(:wait, clock) catch e {
      if not is_failing { Log.line("can't save the oven's time: {e}") }
      is_failing = true
      continue
    }

    is_failing = false
  }
}
