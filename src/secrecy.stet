// A proof that a refusal gives away nothing about someone else's key. Nothing calls it. status.stet
// has the same for a status.
import ./change { Change }
import ./names { Name }
import ./oven { Oven }
import ./oven_clock { OvenClock }
import ./refusal { Refusal }
import ./session_key { KeyHash }

// Gives a session one key, and another in a copy of the oven. A change that presents neither is
// accepted in both, or refused in both for the same reason.
pub fn refusal_hides_key(
  oven: Oven,
  owner: Name,
  one: KeyHash,
  other: KeyHash,
  change: Change,
  clock: OvenClock,
  now: Duration,
) -> Bool fails nothing {
  claim result

  if change is :add_piece(key, _, _, _) | :clear_refusals(key) | :close(key)
      and (key == one or key == other) {
    return true
  }

  first = with_key(oven, owner, one) else return true
  second = with_key(oven, owner, other) else return true
  refusal_of(change, first, clock, now) == refusal_of(change, second, clock, now)
}

// Returns none if that name has no session.
fn with_key(take oven: Oven, owner: Name, key: KeyHash) -> Oven? {
  oven.take_over(owner, key) catch _ { return none }
  oven
}

fn refusal_of(change: Change, take oven: Oven, clock: OvenClock, now: Duration) -> Refusal? {
  change.apply(edit oven, clock, now) catch reason { return reason }
  none
}
