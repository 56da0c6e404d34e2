// Says what the oven is waiting for.
import ./names { Name }
import ./oven { Oven, Piece, Session }
import ./refused_pieces { RefusedPieces }

// The first line says how many follow it, and each of those is one thing that the oven waits for.
//
// The phase and "unloading" come from the saved oven, so that a restart can't take them back.
pub fn report(saved: Oven, now: Duration) -> Text {
  current = saved.at(now)
  waits = wait_lines(saved, current)
  phase = if saved.is_cooling() { "cooling" } else { "soaking" }
  soak_left = current.longest_soak_left()
  summary = "OK cycle={saved.cycle} phase={phase} pieces={saved.pieces.size}"
  (["{summary} soak_left={seconds_up(soak_left)} waiting={waits.size}"] + waits).join("\n")
}

fn wait_lines(saved: Oven, current: Oven) -> List<Text> {
  // **It says that the glass may come out exactly when that has been saved.**
  claim result.has("unloading") == saved.is_ready()

  if saved.is_cooling() { [wait_in_cooling(saved, current)] } else { waits_before_cooling(current) }
}

fn wait_in_cooling(saved: Oven, current: Oven) -> Text {
  if saved.is_ready() { return "unloading" }
  if current.is_ready() { return "saving" }

  piece = current.slowest_piece() else panic("an empty oven doesn't cool")
  times = "total={piece.cool.seconds()} left={seconds_up(current.cooling_left())}"
  "cooling owner={piece.owner} label={piece.label} mm={piece.thickness} {times}"
}

fn waits_before_cooling(oven: Oven) -> List<Text> {
  // **Every open session, its refused pieces and every unfinished soak have a line,** and nothing
  // else that's in the oven.
  claim every session in oven.sessions {
    result.has(session_line(session.owner, oven.now - session.last_used))
  }

  claim every session in oven.sessions {
    if session.refused is some(refused) { result.has(refused_line(session.owner, refused)) }
  }

  claim every piece in oven.pieces {
    oven.soak_left(piece) == 0s or result.has(piece_line(piece, oven.soak_left(piece)))
  }

  claim oven.is_cooling()
    or oven.pieces.is_empty()
    or result.size
      == oven.sessions.size
        + oven.sessions.count(session => session.refused is not none)
        + oven.pieces.count(piece => oven.soak_left(piece) > 0s)

  // Everything is ready, and cooling starts as soon as that's on disk.
  if oven.is_cooling() { return ["saving"] }

  var waits = oven.sessions.flat_map(session => session_lines(session, oven.now))
  proof count_session_lines(oven.sessions, oven.now)
  soaking = oven.pieces.filter(piece => oven.soak_left(piece) > 0s)
  waits += soaking.map(piece => piece_line(piece, oven.soak_left(piece)))
  if oven.pieces.is_empty() { waits.push("first_piece") }
  waits
}

fn session_lines(session: Session, now: Duration) -> List<Text> {
  var lines: List<Text> = [session_line(session.owner, now - session.last_used)]
  if session.refused is some(refused) { lines.push(refused_line(session.owner, refused)) }
  lines
}

fn session_line(owner: Name, quiet: Duration) -> Text {
  "session owner={owner} quiet={quiet.seconds()}"
}

fn refused_line(owner: Name, refused: RefusedPieces) -> Text {
  latest: Text = match refused.latest() {
    :well_formed(label, thickness) => "label={label} mm={thickness}"
    // The line keeps its fields, so that a client reads it like any other. A label can really be
    // "?", but no piece is 0 mm thick.
    :mistyped => "label=? mm=0"
  }

  "refused owner={owner} count={refused.count} {latest}"
}

fn piece_line(piece: Piece, left: Duration) -> Text {
  "piece owner={piece.owner} label={piece.label} mm={piece.thickness} left={seconds_up(left)}"
}

// This rounds up, so that 0 means that the time is up.
pub fn seconds_up(time: Duration) -> Int { time.round_up(1s).seconds() }

// ## Proofs

// **A status says that the oven is cooling exactly when that has been saved.**
pub proof fn phase_is_true(saved: Oven, now: Duration) {
  claim if saved.is_cooling() {
    report(saved, now).starts_with("OK cycle={saved.cycle} phase=cooling ")
  }

  claim if not saved.is_cooling() {
    report(saved, now).starts_with("OK cycle={saved.cycle} phase=soaking ")
  }
}

// **Once it's saved that the glass may come out, every status says so.**
pub proof fn unloading_is_reported(saved: Oven, now: Duration) {
  claim if saved.is_ready() { report(saved, now).ends_with(" waiting=1\nunloading") }
}

// An idle oven's time isn't saved, and losing it changes no status.
pub proof fn idle_status_is_steady(saved: Oven, now: Duration) {
  claim if saved.sessions.is_empty() and saved.pieces.is_empty() {
    report(saved, now) == report(saved, saved.now)
  }
}

proof fn count_session_lines(sessions: [Session], now: Duration) {
  claim sessions.flat_map(session => session_lines(session, now)).size
    == sessions.size + sessions.count(session => session.refused is not none)

  if sessions.size > 0 { count_session_lines(sessions[..sessions.size - 1], now) }
}

// **A status says nothing about anyone's key.**
pub proof fn keys_are_hidden(one: Oven, other: Oven, now: Duration) {
  require differ_only_in_keys(one, other)

  claim report(one, now) == report(other, now)

  prove waits_before_cooling(one.at(now)) == waits_before_cooling(other.at(now)) by {
    waits_hide_keys(one.at(now), other.at(now))
  }
}

proof fn waits_hide_keys(one: Oven, other: Oven) {
  require differ_only_in_keys(one, other)

  claim waits_before_cooling(one) == waits_before_cooling(other)
}

pub spec fn differ_only_in_keys(one: Oven, other: Oven) -> Bool {
  one.cycle == other.cycle
    and one.now == other.now
    and one.pieces == other.pieces
    and one.cooling_since == other.cooling_since
    and one.sessions.size == other.sessions.size
    and every i, session in one.sessions {
      session.owner == other.sessions[i].owner
        and session.last_used == other.sessions[i].last_used
        and session.refused == other.sessions[i].refused
    }
}
