// The oven, and every rule for changing it. Nothing here waits or reads a clock.
//
// Times are on the oven's own clock, which starts at zero and never goes back.
must only panic explicitly

import server/store
import ./names { Name, VisibleName }
import ./refusal { Refusal }
import ./session_key { KeyHash }
import ./soak_table { Millimeters, Row, SoakTable }

// Each change saves the whole oven, so it has to stay small. No real one holds this much.
pub const max_sessions = 200
pub const max_pieces = 2_000

// A piece is declared after it has gone in, so one that's refused is in the oven with no soak. The
// label and the thickness are the latest one's, and both are none if it was mistyped.
pub data RefusedPieces { count: Int, label: Name?, thickness: Millimeters? }

pub data Session { owner: Name, key: KeyHash, last_used: Duration, refused: RefusedPieces? = none }

pub data Piece {
  owner: Name,
  label: Name,
  thickness: Millimeters,
  entered: Duration,
  soak: Duration,
  cool: Duration = 0s,
  has_short_soak: Bool = false,  // It was corrected to a soak that cooling had already cut short.
}

pub type Oven {
  pub readonly cycle: Int = 1,
  pub readonly now: Duration = 0s,
  pub readonly sessions: List<Session> = [],     // only the open ones
  pub readonly pieces: List<Piece> = [],         // in the order that they entered
  pub readonly cooling_since: Duration? = none,  // when the countdown started
}
  claim @now >= 0s and every piece in @pieces { 0s <= piece.entered <= @now }
  claim @sessions.size <= max_sessions and @pieces.size <= max_pieces

  // **A name has one open session, and a key opens one session.**
  // allow(slow-guard): the store tests it at each save, in about 0.1 ms for the most sessions.
  claim every i in 0..@sessions.size {
    every j in 0..i {
      @sessions[i].owner != @sessions[j].owner and @sessions[i].key != @sessions[j].key
    }
  }

  // **The countdown starts only once the oven is cooling,** however long ago the soaks ended.
  claim if @cooling_since is some(since) {
    0s <= since <= @now
      and @sessions.size == 0
      and @pieces.size > 0
      and every piece in @pieces { piece.has_short_soak or since - piece.entered >= piece.soak }
  }

  // Only a cooling oven has a piece with a short soak.
  claim if @pieces.any(piece => piece.has_short_soak) {
    @sessions.size == 0
      and every piece in @pieces { piece.has_short_soak or @now - piece.entered >= piece.soak }
  }

  claim every method { @now >= old @now }
  claim every method except [advance_to] { @now == old @now }
  claim every method except [start_next_cycle] { @cycle == old @cycle }
  claim every method except [add_piece, correct, start_next_cycle] { @pieces == old @pieces }
  claim every method except [start_countdown, start_next_cycle] {
    @cooling_since == old @cooling_since
  }

  // **When cooling starts, every piece has had the whole soak that's then on record.**
  claim every method {
    if @is_cooling() and not (old self).is_cooling() {
      every piece in @pieces {
        @now.micros() >= piece.entered.micros() + piece.soak.micros()
      }
    }
  }

  // **Cooling lasts until the next cycle,** and nothing gets in.
  claim every method except [start_next_cycle] {
    if (old self).is_cooling() { @is_cooling() and @pieces.size == old @pieces.size }
  }

  // **Once the oven is cooling, nothing lets the glass come out sooner.**
  claim every method except [start_next_cycle] {
    if (old self).is_cooling() { @cooling_time() >= (old self).cooling_time() }
  }

  // **Glass that may come out stays that way,** until the next cycle.
  claim every method except [start_next_cycle] {
    if (old self).is_ready() { @is_ready() }
  }

  // **No piece is forgotten,** and only a correction changes its thickness or its times.
  claim every method except [start_next_cycle] { keeps_entries(old @pieces, @pieces) }
  claim every method except [correct, start_next_cycle] {
    @pieces.size >= old @pieces.size and @pieces[..old @pieces.size] == old @pieces
  }

  // **Only clearing forgets a refused piece.**
  claim every method except [clear_refusals] {
    every session in old @sessions {
      session.refused is none or @has_refused_piece_of(session.owner)
    }
  }

  // **Only closing ends a session.**
  claim every method except [close] {
    every session in old @sessions { @has_session_for(session.owner) }
  }

pub Oven is store.Row

pub fn Oven.new() -> Oven { Oven {} }

// ## Soaking and cooling

// It's zero once the piece has finished its soak, or cooling has cut that short.
pub fn Oven.soak_left(self, piece: Piece) -> Duration {
  claim if piece.has_short_soak { result == 0s }
  claim if @pieces.has(piece) and piece.soak >= 0s and not piece.has_short_soak {
    result.micros() == max(piece.entered.micros() + piece.soak.micros() - @now.micros(), 0)
  }

  if piece.has_short_soak { return 0s }
  max(piece.soak - (@now - piece.entered), 0s)
}

pub fn Oven.longest_soak_left(self) -> Duration {
  claim every piece in @pieces { @soak_left(piece) <= result }
  claim result == 0s or any piece in @pieces { @soak_left(piece) == result }

  @pieces.map(piece => @soak_left(piece)).max() else 0s
}

pub fn Oven.has_piece_soaking(self) -> Bool { @pieces.any(piece => @soak_left(piece) > 0s) }

// The phase isn't stored, so it can't disagree with the sessions and the pieces.
pub fn Oven.is_cooling(self) -> Bool {
  // **Nobody is still loading.**
  claim if result { @sessions.size == 0 }
  claim if result { @pieces.size > 0 }

  // **Every piece has had its whole soak,** from its own entry, or is marked as short of it.
  claim if result {
    every piece in @pieces {
      piece.has_short_soak or @now.micros() >= piece.entered.micros() + piece.soak.micros()
    }
  }

  // **The oven waits for nothing else,** unless it's empty.
  claim result
    or @sessions.size > 0
    or @pieces.size == 0
    or any piece in @pieces { @now.micros() < piece.entered.micros() + piece.soak.micros() }

  @sessions.is_empty() and not @pieces.is_empty() and not @has_piece_soaking()
}

// The piece with the longest cooling time. On a tie it's the thickest, and then the first in.
pub fn Oven.slowest_piece(self) -> Piece? {
  claim (result is none) == @pieces.is_empty()
  claim if result is some(slowest) {
    any at in 0..@pieces.size {
      @pieces[at] == slowest and every i, piece in @pieces {
        piece.cool < slowest.cool
          or (piece.cool == slowest.cool and piece.thickness < slowest.thickness)
          or (piece.cool == slowest.cool and piece.thickness == slowest.thickness and i >= at)
      }
    }
  }

  @pieces.max_by(piece => (piece.cool, piece.thickness))
}

pub fn Oven.cooling_time(self) -> Duration {
  claim every piece in @pieces { piece.cool <= result }
  claim if @pieces.is_empty() {
    result == 0s
  } else {
    any piece in @pieces { piece.cool == result }
  }

  @pieces.map(piece => piece.cool).max() else 0s
}

// It's the whole cooling time until the countdown starts.
pub fn Oven.cooling_left(self) -> Duration {
  claim result.micros() == max(@cooling_time().micros() - @micros_cooled(), 0)

  max(@cooling_time() - @time_cooled(), 0s)
}

// Time counts toward the soaks up to this moment, and toward cooling after it. Until the countdown
// starts, it keeps up with the present.
fn Oven.soaked_until(self) -> Duration { @cooling_since else @now }

fn Oven.time_soaked(self, piece: Piece) -> Duration { @soaked_until() - piece.entered }

fn Oven.time_cooled(self) -> Duration { @now - @soaked_until() }

pub spec fn Oven.micros_cooled(self) -> Int {
  if @cooling_since is some(since) { @now.micros() - since.micros() } else { 0 }
}

spec fn Oven.micros_soaked(self, piece: Piece) -> Int {
  @now.micros() - piece.entered.micros() - @micros_cooled()
}

// True if the glass may come out.
pub fn Oven.is_ready(self) -> Bool {
  // **It has cooled for as long as every piece was given,** and waits for nothing else.
  claim result
    == (@is_cooling() and every piece in @pieces { @micros_cooled() >= piece.cool.micros() })

  @is_cooling() and @cooling_left() == 0s
}

// True if the oven is cooling, and its countdown hasn't started. There's one even if no piece has a
// cooling time, since its start says when the soak ended.
pub fn Oven.awaits_countdown(self) -> Bool {
  // **An oven never waits for cooling that isn't being timed,** unless this says so.
  claim result == (@is_cooling() and @cooling_since is none)

  @cooling_since is none and @is_cooling()
}

// Does nothing unless the oven awaits it.
pub fn Oven.start_countdown(edit self) {
  claim @sessions == old @sessions
  claim @cooling_since
    == if (old self).awaits_countdown() { some(@now) } else { old @cooling_since }

  if @awaits_countdown() { @cooling_since = @now }
}

pub fn Oven.advance_to(edit self, time: Duration) {
  claim identical(self, Oven { ..old self, now: max(old @now, time) })

  @now = max(@now, time)
}

// Returns the oven as it will be at that time, if nobody touches it.
pub fn Oven.at(self, time: Duration) -> Oven {
  claim identical(result, Oven { ..self, now: max(@now, time) })

  var later = copy self
  later.advance_to(time)
  later
}

// Empties the oven. The caller names the cycle that has finished, so that a repeat can't end
// another.
pub fn Oven.start_next_cycle(edit self, finished: Int) {
  claim succeeds == ((old self).is_ready() and finished == old @cycle)
  claim if succeeds {
    @cycle == finished + 1 and @pieces.size == 0 and @sessions.size == 0 and not @is_cooling()
  }

  claim if fails { identical(self, old self) }

  if finished != @cycle { fail Refusal.wrong_cycle }
  if not @is_cooling() { fail Refusal.not_cooling }
  if not @is_ready() { fail Refusal.still_hot }
  @cycle += 1
  @cooling_since = none
  @pieces.clear()
}

// ## Corrections

// Gives a piece another thickness, and returns it with its new times. Pieces are numbered from 1 in
// each cycle, so the caller names the cycle too.
pub fn Oven.correct(
  edit self,
  cycle: Int,
  number: Int,
  thickness: Millimeters,
  soaks: SoakTable,
) -> Piece {
  claim succeeds == (old self).can_correct(cycle, number, thickness, soaks)
  claim if succeeds { corrects(old self, @pieces, number, thickness, soaks) }
  claim if succeeds { result == @pieces[number - 1] }
  claim @sessions == old @sessions
  claim if fails { identical(self, old self) }

  // **Until the glass may come out, a steward can always make the oven wait** for the cooling that
  // a piece really needs.
  claim if cycle == @cycle and 1 <= number <= @pieces.size and not (old self).is_ready() {
    if soaks.cool_for(thickness) is some(needed) { @cooling_time() >= needed }
  }

  // **Repeating a correction is harmless,** even if it started the cooling.
  claim if succeeds { @can_correct(cycle, number, thickness, soaks) }

  if cycle != @cycle { fail Refusal.wrong_cycle }
  if not (1 <= number <= @pieces.size) { fail Refusal.no_piece }
  row = soaks.row_for(thickness) else fail Refusal.too_thick
  corrected = @with_thickness(@pieces[number - 1], thickness, row)
  if @is_too_late_for(corrected) { fail Refusal.already_ready }
  @pieces[number - 1] = corrected
  corrected
}

// A correction may itself be a slip, so it never shortens cooling that's under way. Time spent
// cooling doesn't count toward a soak.
fn Oven.with_thickness(self, piece: Piece, thickness: Millimeters, row: Row) -> Piece {
  has_short_soak = @is_cooling() and @time_soaked(piece) < row.soak
  cool = if @is_cooling() { max(piece.cool, row.cool) } else { row.cool }
  Piece { ..piece, thickness, soak: row.soak, cool, has_short_soak }
}

// True if this piece's cooling time would take back that the glass may come out.
fn Oven.is_too_late_for(self, piece: Piece) -> Bool { @is_ready() and @time_cooled() < piece.cool }

pub spec fn Oven.can_correct(
  self,
  cycle: Int,
  number: Int,
  thickness: Millimeters,
  soaks: SoakTable,
) -> Bool {
  cool = soaks.cool_for(thickness) else return false
  cycle == @cycle
    and 1 <= number <= @pieces.size
    and (not @is_ready() or @micros_cooled() >= cool.micros())
}

// True if that piece has this thickness and the times that go with it, and no other piece differs.
pub spec fn corrects(
  before: Oven,
  after: [Piece],
  number: Int,
  thickness: Millimeters,
  soaks: SoakTable,
) -> Bool {
  1 <= number <= after.size and after.size == before.pieces.size and every i, was in before.pieces {
    if i + 1 == number {
      is_same_entry(was, after[i])
        and after[i].thickness == thickness
        and soaks.soak_for(thickness) == after[i].soak
        and soaks.cool_for(thickness) is some(cool)
        and after[i].cool == (if before.is_cooling() { max(was.cool, cool) } else { cool })
        and after[i].has_short_soak
          == (before.is_cooling() and before.micros_soaked(was) < after[i].soak.micros())
    } else {
      after[i] == was
    }
  }
}

// True if each piece still has its number, its owner, its label and its time of entry.
pub spec fn keeps_entries(before: [Piece], after: [Piece]) -> Bool {
  after.size >= before.size and every i, was in before { is_same_entry(was, after[i]) }
}

spec fn is_same_entry(one: Piece, other: Piece) -> Bool {
  one.owner == other.owner and one.label == other.label and one.entered == other.entered
}

// ## Sessions

pub fn Oven.has_session_for(self, owner: Name) -> Bool {
  claim result == any session in @sessions { session.owner == owner }

  @sessions.any(session => session.owner == owner)
}

pub fn Oven.has_session_with(self, key: KeyHash) -> Bool {
  claim result == @accepts(key)

  @find_session(key) is not none
}

fn Oven.find_session(self, key: KeyHash) -> Size? {
  @sessions.find_where(session => session.key == key)
}

pub spec fn Oven.accepts(self, key: KeyHash) -> Bool {
  any session in @sessions { session.key == key }
}

pub spec fn Oven.has_key_for(self, owner: Name, key: KeyHash) -> Bool {
  any session in @sessions { session.owner == owner and session.key == key }
}

pub spec fn Oven.has_refused_piece(self, key: KeyHash) -> Bool {
  any session in @sessions { session.key == key and session.refused is not none }
}

pub spec fn Oven.has_refused_piece_of(self, owner: Name) -> Bool {
  any session in @sessions { session.owner == owner and session.refused is not none }
}

pub fn Oven.open(edit self, owner: VisibleName, key: KeyHash) {
  claim succeeds
    == (not (old self).is_cooling()
      and not (old self).has_session_for(owner)
      and old @sessions.size < max_sessions)
  claim if succeeds {
    @sessions == old @sessions + [Session { owner, key, last_used: @now }]
  }

  claim if fails { identical(self, old self) }

  if @is_cooling() { fail Refusal.cooling }
  if @has_session_for(owner) { fail Refusal.already_open }
  if @sessions.size >= max_sessions { fail Refusal.full }
  @require_unused(key)
  @sessions.push(Session { owner, key, last_used: @now })
}

// Returns the soak that the piece needs, which starts now. If the piece is refused, its session
// remembers that.
pub fn Oven.add_piece(
  edit self,
  key: KeyHash,
  label: Name,
  thickness: Millimeters,
  soaks: SoakTable,
) -> Duration {
  claim succeeds
    == ((old self).accepts(key)
      and soaks.soak_for(thickness) is not none
      and old @pieces.size < max_pieces)
  claim if succeeds {
    @pieces.size == old @pieces.size + 1
      and @pieces.last() is some(piece)
      and piece.label == label
      and piece.thickness == thickness
      and piece.entered == @now
      and piece.soak == result
      and soaks.soak_for(thickness) == result
      and soaks.cool_for(thickness) == piece.cool
      and any session in old @sessions { session.key == key and session.owner == piece.owner }
  }

  // Every session keeps its owner and its key, and only this key's counts as used.
  claim if succeeds {
    @sessions.size == old @sessions.size and every i, session in old @sessions {
      @sessions[i]
        == if session.key == key { Session { ..session, last_used: @now } } else { session }
    }
  }

  claim if fails {
    identical(self, Oven { ..old self, sessions: @sessions })
      and adds_refusal(old @sessions, @sessions, key, label, thickness)
  }

  if @is_cooling() { fail Refusal.cooling }
  index = @find_session(key) else fail Refusal.no_session
  Row { soak, cool, .. } = soaks.row_for(thickness) else {
    @sessions[index].remember_refusal(label, thickness)
    fail Refusal.too_thick
  }

  if @pieces.size >= max_pieces {
    @sessions[index].remember_refusal(label, thickness)
    fail Refusal.full
  }

  owner = @sessions[index].owner
  @pieces.push(Piece { owner, label, thickness, entered: @now, soak, cool })
  @sessions[index].last_used = @now
  soak
}

// Counts a mistyped piece as refused. Does nothing if the key opens no session.
pub fn Oven.remember_slip(edit self, key: KeyHash) {
  claim adds_refusal(old @sessions, @sessions, key, none, none)

  index = @find_session(key) else return
  @sessions[index].remember_refusal(none, none)
}

fn Session.remember_refusal(edit self, label: Name?, thickness: Millimeters?) {
  var refused = RefusedPieces { count: @refused?.count else 0, label, thickness }
  refused.count += 1
  @refused = refused
}

// True if the key's session, when there is one, has gained this refusal, and nothing else differs.
pub spec fn adds_refusal(
  before: [Session],
  after: [Session],
  key: KeyHash,
  label: Name?,
  thickness: Millimeters?,
) -> Bool {
  after.size == before.size and every i, was in before {
    if was.key == key {
      after[i] == Session { ..was, refused: after[i].refused }
        and after[i].refused is some(refused)
        and refused.count == (was.refused?.count else 0) + 1
        and refused.label == label
        and refused.thickness == thickness
    } else {
      after[i] == was
    }
  }
}

// The key's holder says that each refused piece has been taken out or declared again.
pub fn Oven.clear_refusals(edit self, key: KeyHash) {
  claim succeeds == (old self).accepts(key)
  claim @sessions.size == old @sessions.size and every i, session in old @sessions {
    @sessions[i] == if session.key == key { Session { ..session, refused: none } } else { session }
  }

  claim if fails { identical(self, old self) }

  index = @find_session(key) else fail Refusal.no_session
  @sessions[index].refused = none
}

pub fn Oven.close(edit self, key: KeyHash) {
  claim succeeds == ((old self).accepts(key) and not (old self).has_refused_piece(key))
  claim if succeeds {
    @sessions.size == old @sessions.size - 1 and not @accepts(key)
  }

  claim if fails { identical(self, old self) }

  // A key can't close anyone else's session.
  claim every session in old @sessions { session.key == key or @sessions.has(session) }
  claim every session in @sessions { (old @sessions).has(session) }

  index = @find_session(key) else fail Refusal.no_session
  if @sessions[index].refused is not none { fail Refusal.refused_piece }
  _ = @sessions.remove(index)
}

// Gives an abandoned session a new key. It stays open, since its owner may have put in a piece
// without declaring it. Whoever holds the new key can look, declare that piece, and then close.
pub fn Oven.take_over(edit self, owner: Name, key: KeyHash) {
  claim succeeds == (old self).has_session_for(owner)
  claim if succeeds {
    any session in @sessions { session.owner == owner and session.key == key }
  }

  // **The old key stops working.**
  claim if succeeds {
    every session in old @sessions {
      if session.owner == owner { not @accepts(session.key) }
    }
  }

  claim @sessions.size == old @sessions.size
  claim every session in old @sessions { session.owner == owner or @sessions.has(session) }
  claim if fails { identical(self, old self) }

  index = @sessions.find_where(session => session.owner == owner) else fail Refusal.not_open
  @require_unused(key)
  @sessions[index] = Session { ..@sessions[index], key, last_used: @now }
}

// A new key has 128 random bits, so only a bug can repeat one.
fn Oven.require_unused(self, key: KeyHash) {
  if @has_session_with(key) { panic("a new key is already in use") }
}
