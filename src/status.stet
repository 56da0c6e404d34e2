// Says what the oven is waiting for.
import ./oven { Oven }

// The first line says how many follow it, and each of those is one thing that the oven waits for.
//
// The phase comes from the saved oven, so that a restart can't take back a report of cooling.
pub fn report(saved: Oven, now: Duration) -> Text {
  current = saved.at(now)
  waits = if saved.is_cooling() { ["unloading"] } else { waits_before_cooling(current) }
  phase = if saved.is_cooling() { "cooling" } else { "soaking" }
  soak_left = current.pieces.map(piece => current.soak_left(piece)).max() else 0s
  summary = "OK cycle={saved.cycle} phase={phase} pieces={saved.pieces.size}"
  (["{summary} soak_left={seconds_up(soak_left)} waiting={waits.size}"] + waits).join("\n")
}

fn waits_before_cooling(oven: Oven) -> List<Text> {
  // Everything is ready, and cooling starts as soon as that's on disk.
  if oven.is_cooling() { return ["saving"] }

  var waits = List<Text>()
  for session in oven.sessions {
    waits.push("session owner={session.owner} quiet={(oven.now - session.last_used).seconds()}")
  }

  for piece in oven.pieces {
    left = oven.soak_left(piece)
    if left == 0s { continue }
    waits.push(
      "piece owner={piece.owner} label={piece.label} mm={piece.thickness} left={seconds_up(left)}"
    )
  }

  if oven.pieces.is_empty() { waits.push("first_piece") }
  waits
}

// This rounds up, so that 0 means that the soak is over.
fn seconds_up(time: Duration) -> Int { time.round_up(1s).seconds() }
