// The oven, and what holds of it whatever is done. Its parts have the rules for changing it, and
// none of them waits or reads a clock.
//
// Times are on the oven's own clock, which starts at zero and never goes back.
must only panic explicitly

part oven/sessions, oven/phases, oven/corrections

import server/store
import ./correction { Correction }
import ./names { Name, VisibleName }
import ./refusal { Refusal }
import ./refused_pieces { RefusedPiece, RefusedPieces }
import ./session_key { KeyHash }
import ./soak_table { Millimeters, Row, SoakTable }

// Each change saves the whole oven, so it has to stay small. No real one holds this much.
pub const max_sessions = 200
pub const max_pieces = 2_000

pub data Session { owner: Name, key: KeyHash, last_used: Duration, refused: RefusedPieces? = none }

pub data Piece {
  owner: Name,
  label: Name,
  thickness: Millimeters,
  entered: Duration,
  soak: Duration,
  cool: Duration = 0s,
  has_short_soak: Bool = false,  // It was corrected to a soak that cooling had already cut short.
}

pub type Oven {
  pub readonly cycle: Int = 1,
  pub readonly now: Duration = 0s,
  pub readonly sessions: List<Session> = [],     // only the open ones
  pub readonly pieces: List<Piece> = [],         // in the order that they entered
  pub readonly cooling_since: Duration? = none,  // when the countdown started
}
  claim @now >= 0s and every piece in @pieces { 0s <= piece.entered <= @now }
  claim @sessions.size <= max_sessions and @pieces.size <= max_pieces

  // **A name has one open session, and a key opens one session.**
  // allow(slow-guard): the store tests it at each save, in about 0.1 ms for the most sessions.
  claim every i in 0..@sessions.size {
    every j in 0..i {
      @sessions[i].owner != @sessions[j].owner and @sessions[i].key != @sessions[j].key
    }
  }

  // **The countdown starts only once the oven is cooling,** however long ago the soaks ended.
  claim if @cooling_since is some(since) {
    0s <= since <= @now
      and @sessions.size == 0
      and @pieces.size > 0
      and every piece in @pieces { piece.has_short_soak or since - piece.entered >= piece.soak }
  }

  // Only a cooling oven has a piece with a short soak.
  claim if @pieces.any(piece => piece.has_short_soak) {
    @sessions.size == 0
      and every piece in @pieces { piece.has_short_soak or @now - piece.entered >= piece.soak }
  }

  claim every method { @now >= old @now }
  claim every method except [advance_to] { @now == old @now }
  claim every method except [start_next_cycle] { @cycle == old @cycle }
  claim every method except [add_piece, correct, start_next_cycle] { @pieces == old @pieces }
  claim every method except [start_countdown, start_next_cycle] {
    @cooling_since == old @cooling_since
  }

  // **When cooling starts, every piece has had the whole soak that's then on record.**
  claim every method {
    if @is_cooling() and not (old self).is_cooling() {
      every piece in @pieces {
        @now.micros() >= piece.entered.micros() + piece.soak.micros()
      }
    }
  }

  // **Cooling lasts until the next cycle,** and nothing gets in.
  claim every method except [start_next_cycle] {
    if (old self).is_cooling() { @is_cooling() and @pieces.size == old @pieces.size }
  }

  // **Once the oven is cooling, nothing lets the glass come out sooner.**
  claim every method except [start_next_cycle] {
    if (old self).is_cooling() { @cooling_time() >= (old self).cooling_time() }
  }

  // **Glass that may come out stays that way,** until the next cycle.
  claim every method except [start_next_cycle] {
    if (old self).is_ready() { @is_ready() }
  }

  // **No piece is forgotten,** and only a correction changes its thickness or its times.
  claim every method except [start_next_cycle] { keeps_entries(old @pieces, @pieces) }
  claim every method except [correct, start_next_cycle] {
    @pieces.size >= old @pieces.size and @pieces[..old @pieces.size] == old @pieces
  }

  // **Only clearing forgets a refused piece.**
  claim every method except [clear_refusals] {
    every session in old @sessions {
      session.refused is none or @has_refused_piece_of(session.owner)
    }
  }

  // **Only closing ends a session.**
  claim every method except [close] {
    every session in old @sessions { @has_session_for(session.owner) }
  }

pub Oven is store.Row

pub fn Oven.new() -> Oven { Oven {} }

// Pieces are numbered from 1, in the order that they entered.
pub fn Oven.piece(self, number: Int) -> read Piece {
  require 1 <= number <= @pieces.size

  @pieces[number - 1]
}

pub fn Oven.newest_piece(self) -> read Piece {
  require not @pieces.is_empty()

  @piece(@pieces.size)
}
