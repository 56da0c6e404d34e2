// What can be asked of the saved oven. A command names a change and never holds the oven itself, so
// the claims here cover every command.
must only panic explicitly

import ./correction { Correction }
import ./names { Name, VisibleName }
import ./oven { Oven, adds_refusal, corrects, keeps_entries, max_pieces, max_sessions }
import ./oven_clock { OvenClock, max_test_time }
import ./refusal { Refusal }
import ./saved_rules
import ./session_key { KeyHash }
import ./soak_table { Millimeters, SoakTable }

pub type Change =
  | wait  // Only time passes.
  | open(owner: VisibleName, key: KeyHash)
  | add_piece(key: KeyHash, label: Name, thickness: Millimeters, soaks: SoakTable)
  | refuse_mistyped_piece(key: KeyHash)
  | clear_refusals(key: KeyHash)
  | close(key: KeyHash)
  | take_over(owner: Name, key: KeyHash)
  | correct(correction: Correction, soaks: SoakTable)
  | start_countdown
  | next_cycle(finished: Int)
  | skip(time: Duration)

// Brings the oven up to `now`, and then makes the change. A refusal leaves it at the new time, and
// a refused piece is remembered.
pub fn Change.apply(self, edit oven: Oven, clock: OvenClock, now: Duration) fails Refusal {
  spec present = (old oven).at(now)

  // **A session ends only by a close with its key,** and only a takeover gives it another key.
  claim every session in old oven.sessions {
    (any kept in oven.sessions { kept.owner == session.owner and kept.key == session.key })
      or (self is :close(key) and key == session.key)
      or (self is :take_over(owner, _) and owner == session.owner and oven.has_session_for(owner))
  }

  // **A key works only for the name that it was given to.**
  claim every session in oven.sessions {
    (any was in old oven.sessions { was.owner == session.owner and was.key == session.key })
      or (self is :open(owner, key) and owner == session.owner and key == session.key)
      or (self is :take_over(owner, key) and owner == session.owner and key == session.key)
  }

  // It ends or edits one session at most, as the store requires.
  claim saved_rules.one_session_changes_at_most(old oven.sessions, oven.sessions)

  // **A piece that's declared with an open session's key is recorded,** even if it's refused.
  claim if self is :add_piece(key, _, _, _) and (old oven).accepts(key) {
    oven.pieces.size == old oven.pieces.size + 1 or oven.has_refused_piece(key)
  }

  // **Only a clear with its session's key forgets a refused piece.**
  claim every session in old oven.sessions {
    session.refused is none
      or (self is :clear_refusals(key) and key == session.key)
      or oven.has_refused_piece_of(session.owner)
  }

  // **No change cools the oven on a refused piece,** not even the clear that forgets it.
  claim if (old oven.sessions).any(session => session.refused is not none) { not oven.is_cooling() }

  // **Only the next cycle takes pieces out or ends cooling.**
  claim if self is not :next_cycle(_) {
    keeps_entries(old oven.pieces, oven.pieces) and oven.cycle == old oven.cycle
  }

  claim if self is not :next_cycle(_) and present.is_cooling() {
    oven.is_cooling() and oven.pieces.size == old oven.pieces.size
  }

  // **Only a correction alters a piece.**
  claim if self is not :correct(_, _) | :next_cycle(_) {
    (old oven.pieces).is_prefix_of(oven.pieces)
  }

  claim if self is not :add_piece(_, _, _, _) | :correct(_, _) | :next_cycle(_) {
    oven.pieces == old oven.pieces
  }

  // **A correction for one cycle never changes a piece of another.**
  claim if self is :correct(correction, _) and correction.cycle != old oven.cycle {
    oven.pieces == old oven.pieces
  }

  // **No request hurries a real oven.**
  claim oven.now == present.now or (self is :skip(_) and clock is :manual)

  // **No request starts a real oven's countdown,** and it's never dated in the past.
  claim if self is not :next_cycle(_) and oven.cooling_since != old oven.cooling_since {
    old oven.cooling_since is none
      and ((self is :start_countdown and oven.cooling_since == oven.now)
        or (self is :skip(_) and clock is :manual))
  }

  // **Only the next cycle takes back that the glass may come out.**
  claim if self is not :next_cycle(_) and (old oven).is_ready() { oven.is_ready() }

  // A change is refused only for the reasons that README.md and NOTES.md give.
  claim succeeds == match self {
    :wait | :refuse_mistyped_piece(_) | :start_countdown => true
    :open(owner, _) => not present.is_cooling()
      and not (old oven).has_session_for(owner)
      and old oven.sessions.size < max_sessions
    :add_piece(key, _, thickness, soaks) => (old oven).accepts(key)
      and soaks.soak_for(thickness) is not none
      and old oven.pieces.size < max_pieces
    :clear_refusals(key) => (old oven).accepts(key)
    :close(key) => (old oven).accepts(key) and not (old oven).has_refused_piece(key)
    :take_over(owner, _) => (old oven).has_session_for(owner)
    :correct(correction, soaks) => present.can_correct(correction, soaks)
    :next_cycle(finished) => present.is_ready() and finished == old oven.cycle
    :skip(time) => clock is :manual and time <= max_test_time - present.now
  }

  claim if fails {
    if self is :add_piece(key, label, thickness, _) {
      oven.cycle == present.cycle
        and oven.now == present.now
        and oven.pieces == present.pieces
        and oven.cooling_since == present.cooling_since
        and adds_refusal(old oven.sessions, oven.sessions, key, :well_formed(label, thickness))
    } else {
      identical(oven, present)
    }
  }

  // A change that's accepted has been made.
  claim if succeeds {
    match self {
      :wait => identical(oven, present)
      :open(owner, key) => oven.has_key_for(owner, key)
      :take_over(owner, key) => oven.has_key_for(owner, key)
      :add_piece(key, label, thickness, soaks) => oven.pieces.size == old oven.pieces.size + 1
        and oven.pieces.last() is some(piece)
        and piece.label == label
        and piece.thickness == thickness
        and piece.entered == oven.now
        and soaks.soak_for(thickness) == piece.soak
        and soaks.cool_for(thickness) == piece.cool
        and any session in oven.sessions { session.key == key and session.owner == piece.owner }
      :refuse_mistyped_piece(key) => adds_refusal(old oven.sessions, oven.sessions, key, :mistyped)
      :clear_refusals(key) => oven.accepts(key) and not oven.has_refused_piece(key)
      :close(key) => not oven.accepts(key)
      :correct(correction, soaks) =>
        oven.sessions == old oven.sessions and corrects(present, oven.pieces, correction, soaks)
      :start_countdown => not oven.awaits_countdown()
      :next_cycle(finished) => oven.cycle == finished + 1 and oven.pieces.size == 0
      :skip(time) => oven.now == present.now + max(time, 0s)
    }
  }

  oven.advance_to(now)
  match self {
    :wait => {}
    :open(owner, key) => oven.open(owner, key)
    :add_piece(key, label, thickness, soaks) => oven.add_piece(key, label, thickness, soaks)
    :refuse_mistyped_piece(key) => oven.refuse_mistyped_piece(key)
    :clear_refusals(key) => oven.clear_refusals(key)
    :close(key) => oven.close(key)
    :take_over(owner, key) => oven.take_over(owner, key)
    :correct(correction, soaks) => oven.correct(correction, soaks)
    :start_countdown => oven.start_countdown()
    :next_cycle(finished) => oven.start_next_cycle(finished)
    :skip(time) => clock.skip(edit oven, time)
  }
}
