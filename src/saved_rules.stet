// How one saved oven may follow another, whatever made the change. state.stet gives these to the
// store. They call none of the oven's methods, so that a slip there isn't repeated here.
must only panic explicitly

import ./oven { Oven, Session }

// True if the oven, left alone, is cooling at that time.
fn cools_by(oven: Oven, time: Duration) -> Bool {
  oven.sessions.is_empty()
    and not oven.pieces.is_empty()
    and oven.pieces.all(piece => piece.has_short_soak or time - piece.entered >= piece.soak)
}

// True if the oven, left alone, has given every piece its cooling time by then.
fn has_cooled_by(oven: Oven, time: Duration) -> Bool {
  since = oven.cooling_since else time
  oven.pieces.all(piece => time - since >= piece.cool)
}

// Only a piece's thickness and its times can be corrected.
pub fn keeps_pieces(before: Oven, after: Oven) -> Bool {
  if after.cycle != before.cycle { return true }
  after.pieces.size >= before.pieces.size and every i, was in before.pieces {
    after.pieces[i].owner == was.owner
      and after.pieces[i].label == was.label
      and after.pieces[i].entered == was.entered
  }
}

// A change that alters a piece leaves the other pieces and the sessions as they were.
pub fn alters_one_piece_alone(before: Oven, after: Oven) -> Bool {
  if after.cycle != before.cycle { return true }
  for at, piece in before.pieces {
    if at < after.pieces.size and after.pieces[at] != piece {
      return after.pieces[at + 1..] == before.pieces[at + 1..] and after.sessions == before.sessions
    }
  }

  true
}

pub fn dates_new_pieces_now(before: Oven, after: Oven) -> Bool {
  every i in before.pieces.size..after.pieces.size { after.pieces[i].entered == after.now }
}

// A marked piece isn't waited for, so an earlier mark could start the cooling too soon.
pub fn marks_short_soaks_only_in_cooling(before: Oven, after: Oven) -> Bool {
  cools_by(before, after.now) or after.pieces.all(piece => not piece.has_short_soak)
}

pub fn keeps_cooling(before: Oven, after: Oven) -> Bool {
  after.cycle != before.cycle
    or not cools_by(before, after.now)
    or (after.sessions.is_empty() and after.pieces.size == before.pieces.size)
}

pub fn stays_out_of_soak(before: Oven, after: Oven) -> Bool {
  after.cycle != before.cycle or not cools_by(before, after.now) or cools_by(after, after.now)
}

pub fn keeps_cooling_times(before: Oven, after: Oven) -> Bool {
  if after.cycle != before.cycle or not cools_by(before, after.now) { return true }
  after.pieces.size >= before.pieces.size
    and every i, was in before.pieces { after.pieces[i].cool >= was.cool }
}

pub fn stays_ready(before: Oven, after: Oven) -> Bool {
  after.cycle != before.cycle
    or not (cools_by(before, after.now) and has_cooled_by(before, after.now))
    or has_cooled_by(after, after.now)
}

pub fn changes_cycle_after_cooling(before: Oven, after: Oven) -> Bool {
  after.cycle == before.cycle
    or (after.cycle.checked_sub(1) == before.cycle
      and cools_by(before, after.now)
      and after.pieces.is_empty())
}

pub fn changes_cycle_once_cool(before: Oven, after: Oven) -> Bool {
  after.cycle == before.cycle or has_cooled_by(before, after.now)
}

// A countdown that has started keeps its start, and a new one isn't dated before the last save.
pub fn keeps_countdown(before: Oven, after: Oven) -> Bool {
  if before.cooling_since is not none {
    return after.cycle != before.cycle or after.cooling_since == before.cooling_since
  }

  since = after.cooling_since else return true
  since >= before.now
}

// The oven doesn't cool while a session is open, so this keeps it at the soak.
pub fn keeps_sessions_with_refused_pieces(before: Oven, after: Oven) -> Bool {
  before.sessions.all(
    session => session.refused is none or after.sessions.any(kept => kept.owner == session.owner)
  )
}

// A change may end or edit one session. Those that were opened before it and after it stay as they
// were, in their order.
pub fn keeps_other_sessions(before: [Session], after: [Session]) -> Bool {
  for at, session in before {
    if after.get(at) == session { continue }
    if at < after.size and after[at].owner == session.owner {
      return after[at + 1..] == before[at + 1..]
    }

    return at <= after.size and after[at..] == before[at + 1..]
  }

  true
}
