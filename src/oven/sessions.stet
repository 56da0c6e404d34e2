// Who is loading, and the pieces that they declare.
part of oven

pub fn Oven.has_session_for(self, owner: Name) -> Bool {
  claim result == any session in @sessions { session.owner == owner }

  @sessions.any(session => session.owner == owner)
}

pub fn Oven.has_session_with(self, key: KeyHash) -> Bool {
  claim result == @accepts(key)

  @find_session(key) is not none
}

fn Oven.find_session(self, key: KeyHash) -> Size? {
  @sessions.find_where(session => session.key == key)
}

pub spec fn Oven.accepts(self, key: KeyHash) -> Bool {
  any session in @sessions { session.key == key }
}

pub spec fn Oven.has_key_for(self, owner: Name, key: KeyHash) -> Bool {
  any session in @sessions { session.owner == owner and session.key == key }
}

pub spec fn Oven.has_refused_piece(self, key: KeyHash) -> Bool {
  any session in @sessions { session.key == key and session.refused is not none }
}

pub spec fn Oven.has_refused_piece_of(self, owner: Name) -> Bool {
  any session in @sessions { session.owner == owner and session.refused is not none }
}

pub fn Oven.open(edit self, owner: VisibleName, key: KeyHash) {
  claim succeeds
    == (not (old self).is_cooling()
      and not (old self).has_session_for(owner)
      and old @sessions.size < max_sessions)
  claim if succeeds {
    @sessions == old @sessions + [Session { owner, key, last_used: @now }]
  }

  claim if fails { identical(self, old self) }

  if @is_cooling() { fail Refusal.cooling }
  if @has_session_for(owner) { fail Refusal.already_open }
  if @sessions.size >= max_sessions { fail Refusal.full }
  @require_unused(key)
  @sessions.push(Session { owner, key, last_used: @now })
}

// The piece's soak starts now. If it's refused, its session remembers that.
pub fn Oven.add_piece(
  edit self,
  key: KeyHash,
  label: Name,
  thickness: Millimeters,
  soaks: SoakTable,
) {
  claim succeeds
    == ((old self).accepts(key)
      and soaks.soak_for(thickness) is not none
      and old @pieces.size < max_pieces)
  claim if succeeds {
    @pieces.size == old @pieces.size + 1
      and @pieces.last() is some(piece)
      and piece.label == label
      and piece.thickness == thickness
      and piece.entered == @now
      and soaks.soak_for(thickness) == piece.soak
      and soaks.cool_for(thickness) == piece.cool
      and any session in old @sessions { session.key == key and session.owner == piece.owner }
  }

  // Every session keeps its owner and its key, and only this key's counts as used.
  claim if succeeds {
    @sessions.size == old @sessions.size and every i, session in old @sessions {
      @sessions[i]
        == if session.key == key { Session { ..session, last_used: @now } } else { session }
    }
  }

  claim if fails {
    identical(self, Oven { ..old self, sessions: @sessions })
      and adds_refusal(old @sessions, @sessions, key, :well_formed(label, thickness))
  }

  if @is_cooling() { fail Refusal.cooling }
  index = @find_session(key) else fail Refusal.no_session
  Row { soak, cool, .. } = soaks.row_for(thickness) else {
    @sessions[index].remember_refusal(:well_formed(label, thickness))
    fail Refusal.too_thick
  }

  if @pieces.size >= max_pieces {
    @sessions[index].remember_refusal(:well_formed(label, thickness))
    fail Refusal.full
  }

  owner = @sessions[index].owner
  @pieces.push(Piece { owner, label, thickness, entered: @now, soak, cool })
  @sessions[index].last_used = @now
}

// Counts a mistyped piece as refused. Does nothing if the key opens no session.
pub fn Oven.refuse_mistyped_piece(edit self, key: KeyHash) {
  claim adds_refusal(old @sessions, @sessions, key, :mistyped)

  index = @find_session(key) else return
  @sessions[index].remember_refusal(:mistyped)
}

fn Session.remember_refusal(edit self, take piece: RefusedPiece) {
  var count = @refused?.count else 0
  count += 1
  @refused = RefusedPieces(count, piece)
}

// True if the key's session, when there is one, has gained this refusal, and nothing else differs.
pub spec fn adds_refusal(
  before: [Session],
  after: [Session],
  key: KeyHash,
  piece: RefusedPiece,
) -> Bool {
  after.size == before.size and every i, was in before {
    if was.key == key {
      after[i] == Session { ..was, refused: after[i].refused }
        and after[i].refused is some(refused)
        and refused.count == (was.refused?.count else 0) + 1
        and refused.latest() == piece
    } else {
      after[i] == was
    }
  }
}

// The key's holder says that each refused piece has been taken out or declared again.
pub fn Oven.clear_refusals(edit self, key: KeyHash) {
  claim succeeds == (old self).accepts(key)
  claim @sessions.size == old @sessions.size and every i, session in old @sessions {
    @sessions[i] == if session.key == key { Session { ..session, refused: none } } else { session }
  }

  claim if fails { identical(self, old self) }

  index = @find_session(key) else fail Refusal.no_session
  @sessions[index].refused = none
}

pub fn Oven.close(edit self, key: KeyHash) {
  claim succeeds == ((old self).accepts(key) and not (old self).has_refused_piece(key))
  claim if succeeds {
    @sessions.size == old @sessions.size - 1 and not @accepts(key)
  }

  claim if fails { identical(self, old self) }

  // A key can't close anyone else's session.
  claim every session in old @sessions { session.key == key or @sessions.has(session) }
  claim every session in @sessions { (old @sessions).has(session) }

  index = @find_session(key) else fail Refusal.no_session
  if @sessions[index].refused is not none { fail Refusal.refused_piece }
  _ = @sessions.remove(index)
}

// Gives an abandoned session a new key. It stays open, since its owner may have put in a piece
// without declaring it. Whoever holds the new key can look, declare that piece, and then close.
pub fn Oven.take_over(edit self, owner: Name, key: KeyHash) {
  claim succeeds == (old self).has_session_for(owner)
  claim if succeeds {
    any session in @sessions { session.owner == owner and session.key == key }
  }

  // **The old key stops working.**
  claim if succeeds {
    every session in old @sessions {
      if session.owner == owner { not @accepts(session.key) }
    }
  }

  claim @sessions.size == old @sessions.size
  claim every session in old @sessions { session.owner == owner or @sessions.has(session) }
  claim if fails { identical(self, old self) }

  index = @sessions.find_where(session => session.owner == owner) else fail Refusal.not_open
  @require_unused(key)
  @sessions[index] = Session { ..@sessions[index], key, last_used: @now }
}

// A new key has 128 random bits, so only a bug can repeat one.
fn Oven.require_unused(self, key: KeyHash) {
  if @has_session_with(key) { panic("a new key is already in use") }
}
