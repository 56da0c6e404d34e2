// How one saved oven may follow another, whatever made the change. state.stet gives these to the
// store. Each is named for what it says, and is true if the change keeps to that. They call none of
// the oven's methods, so that a mistake there isn't repeated here.
must only panic explicitly

import ./oven { Oven, Session }

// True if the oven, left alone, is cooling at that time.
fn cools_by(oven: Oven, time: Duration) -> Bool {
  oven.sessions.is_empty()
    and not oven.pieces.is_empty()
    and oven.pieces.all(piece => piece.has_short_soak or time - piece.entered >= piece.soak)
}

// True if the oven, left alone, has given every piece its cooling time by then.
fn has_cooled_by(oven: Oven, time: Duration) -> Bool {
  since = oven.cooling_since else time
  oven.pieces.all(piece => time - since >= piece.cool)
}

// ## Pieces

// Only a piece's thickness and its times can be corrected.
pub fn no_piece_is_forgotten(before: Oven, after: Oven) -> Bool {
  if after.cycle != before.cycle { return true }
  after.pieces.size >= before.pieces.size and every i, was in before.pieces {
    after.pieces[i].owner == was.owner
      and after.pieces[i].label == was.label
      and after.pieces[i].entered == was.entered
  }
}

// A change that alters a piece leaves the other pieces and the sessions as they were.
pub fn correction_changes_one_piece_alone(before: Oven, after: Oven) -> Bool {
  if after.cycle != before.cycle { return true }
  for at, piece in before.pieces {
    if at < after.pieces.size and after.pieces[at] != piece {
      return after.pieces[at + 1..] == before.pieces[at + 1..] and after.sessions == before.sessions
    }
  }

  true
}

pub fn soak_starts_as_piece_is_saved(before: Oven, after: Oven) -> Bool {
  every i in before.pieces.size..after.pieces.size { after.pieces[i].entered == after.now }
}

// A marked piece isn't waited for, so an earlier mark could start the cooling too soon.
pub fn only_cooling_oven_has_short_soak(before: Oven, after: Oven) -> Bool {
  cools_by(before, after.now) or after.pieces.all(piece => not piece.has_short_soak)
}

// ## Once the oven is cooling

pub fn nothing_gets_into_cooling_oven(before: Oven, after: Oven) -> Bool {
  after.cycle != before.cycle
    or not cools_by(before, after.now)
    or (after.sessions.is_empty() and after.pieces.size == before.pieces.size)
}

pub fn oven_never_goes_back_to_soak(before: Oven, after: Oven) -> Bool {
  after.cycle != before.cycle or not cools_by(before, after.now) or cools_by(after, after.now)
}

pub fn no_cooling_time_is_shortened(before: Oven, after: Oven) -> Bool {
  if after.cycle != before.cycle or not cools_by(before, after.now) { return true }
  after.pieces.size >= before.pieces.size
    and every i, was in before.pieces { after.pieces[i].cool >= was.cool }
}

pub fn ready_glass_stays_ready(before: Oven, after: Oven) -> Bool {
  after.cycle != before.cycle
    or not (cools_by(before, after.now) and has_cooled_by(before, after.now))
    or has_cooled_by(after, after.now)
}

// A countdown that has started keeps its start, and a new one isn't dated before the last save.
pub fn countdown_is_never_moved(before: Oven, after: Oven) -> Bool {
  if before.cooling_since is not none {
    return after.cycle != before.cycle or after.cooling_since == before.cooling_since
  }

  since = after.cooling_since else return true
  since >= before.now
}

// ## The next cycle

// It has the next number, and follows a cycle that got as far as cooling.
pub fn next_cycle_starts_empty_and_in_turn(before: Oven, after: Oven) -> Bool {
  after.cycle == before.cycle
    or (after.cycle.checked_sub(1) == before.cycle
      and cools_by(before, after.now)
      and after.pieces.is_empty())
}

pub fn next_cycle_waits_until_glass_has_cooled(before: Oven, after: Oven) -> Bool {
  after.cycle == before.cycle or has_cooled_by(before, after.now)
}

// ## Sessions

// The oven doesn't cool while a session is open, so this keeps it at the soak.
pub fn session_with_refused_piece_stays_open(before: Oven, after: Oven) -> Bool {
  before.sessions.all(
    session => session.refused is none or after.sessions.any(kept => kept.owner == session.owner)
  )
}

// A change may end or edit one session. Those that were opened before it and after it stay as they
// were, in their order.
pub fn one_session_changes_at_most(before: [Session], after: [Session]) -> Bool {
  for at, session in before {
    if after.get(at) == session { continue }
    if at < after.size and after[at].owner == session.owner {
      return after[at + 1..] == before[at + 1..]
    }

    return at <= after.size and after[at..] == before[at + 1..]
  }

  true
}
