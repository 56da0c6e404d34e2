// The oven's time, by which soaks and cooling are measured.
import ./oven { Oven }
import ./refusal { Refusal }

pub const max_test_time = 24h * 365 * 1_000  // This is far short of where a Duration stops growing.

pub type ClockKind = real | manual

// The real clock is built on the machine's steady clock, so setting the date can't cut a soak
// short. After a restart it goes on from the last time that was saved, since the oven may have been
// off too.
//
// The manual clock is for tests. It's the saved time itself, and only `skip` moves it.
pub type OvenClock = real(started: MonotonicTime, time_at_start: Duration) | manual

pub fn resume(kind: ClockKind, saved: Oven) -> OvenClock {
  // An outage doesn't count toward a soak.
  claim match result {
    :real(started, time_at_start) =>
      kind is :real and time_at_start == saved.now and Clock.monotonic returned started
    :manual => kind is :manual
  }

  match kind {
    :real => :real(Clock.monotonic(), saved.now)
    :manual => :manual
  }
}

pub fn OvenClock.now(self, oven: Oven) -> Duration {
  // The real clock never runs ahead of the machine's steady one.
  claim match self {
    :real(started, time_at_start) => any Clock.monotonic returned steady {
      result == time_at_start + (steady - started)
    }
    :manual => result == oven.now
  }

  match self {
    :real(started, time_at_start) => time_at_start + (Clock.monotonic() - started)
    :manual => oven.now
  }
}

pub fn OvenClock.skip(self, edit oven: Oven, time: Duration) {
  // No client can hurry a real oven.
  claim if self is not :manual { fails and identical(oven, old oven) }

  // The countdown starts at the moment that cooling is due.
  claim if succeeds and old oven.cooling_since is none and oven.cooling_since is some(since) {
    since == old oven.now + (old oven).longest_soak_left()
  }

  claim if succeeds and time >= 0s { not oven.awaits_countdown() }

  if self is not :manual { fail Refusal.real_clock }
  if time > max_test_time - oven.now { fail Refusal.bad_time }

  // Cooling may fall due on the way, and then the rest of the time counts toward it.
  end = oven.now + time
  oven.advance_to(min(oven.now + oven.longest_soak_left(), end))
  oven.start_countdown()
  oven.advance_to(end)
}
