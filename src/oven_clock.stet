// The oven's time, by which soaks are measured.
//
// It's built on the machine's steady clock, so setting the date can't cut a soak short. After a
// restart it goes on from the last time that was saved, since the oven may have been off as well.
import ./oven { Oven }

pub type OvenClock { started: MonotonicTime, time_at_start: Duration }

pub fn resume(saved: Oven) -> OvenClock {
  OvenClock { started: Clock.monotonic(), time_at_start: saved.now }
}

pub fn OvenClock.now(self) -> Duration { @time_at_start + (Clock.monotonic() - @started) }
