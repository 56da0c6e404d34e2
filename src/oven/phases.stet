// The course of a cycle: soaking, cooling, ready to unload, and then the next cycle.
part of oven

// It's zero once the piece has finished its soak, or cooling has cut that short.
pub fn Oven.soak_left(self, piece: Piece) -> Duration {
  claim if piece.has_short_soak { result == 0s }
  claim if @pieces.has(piece) and piece.soak >= 0s and not piece.has_short_soak {
    result.micros() == max(piece.entered.micros() + piece.soak.micros() - @now.micros(), 0)
  }

  if piece.has_short_soak { return 0s }
  max(piece.soak - (@now - piece.entered), 0s)
}

pub fn Oven.longest_soak_left(self) -> Duration {
  claim every piece in @pieces { @soak_left(piece) <= result }
  claim result == 0s or any piece in @pieces { @soak_left(piece) == result }

  @pieces.map(piece => @soak_left(piece)).max() else 0s
}

pub fn Oven.has_piece_soaking(self) -> Bool { @pieces.any(piece => @soak_left(piece) > 0s) }

// The phase isn't stored, so it can't disagree with the sessions and the pieces.
pub fn Oven.is_cooling(self) -> Bool {
  // **Nobody is still loading.**
  claim if result { @sessions.size == 0 }
  claim if result { @pieces.size > 0 }

  // **Every piece has had its whole soak,** from its own entry, or is marked as short of it.
  claim if result {
    every piece in @pieces {
      piece.has_short_soak or @now.micros() >= piece.entered.micros() + piece.soak.micros()
    }
  }

  // **The oven waits for nothing else,** unless it's empty.
  claim result
    or @sessions.size > 0
    or @pieces.size == 0
    or any piece in @pieces { @now.micros() < piece.entered.micros() + piece.soak.micros() }

  @sessions.is_empty() and not @pieces.is_empty() and not @has_piece_soaking()
}

// The piece with the longest cooling time. On a tie it's the thickest, and then the first in.
pub fn Oven.slowest_piece(self) -> Piece? {
  claim (result is none) == @pieces.is_empty()
  claim if result is some(slowest) {
    any at in 0..@pieces.size {
      @pieces[at] == slowest and every i, piece in @pieces {
        piece.cool < slowest.cool
          or (piece.cool == slowest.cool and piece.thickness < slowest.thickness)
          or (piece.cool == slowest.cool and piece.thickness == slowest.thickness and i >= at)
      }
    }
  }

  @pieces.max_by(piece => (piece.cool, piece.thickness))
}

pub fn Oven.cooling_time(self) -> Duration {
  claim every piece in @pieces { piece.cool <= result }
  claim if @pieces.is_empty() {
    result == 0s
  } else {
    any piece in @pieces { piece.cool == result }
  }

  @pieces.map(piece => piece.cool).max() else 0s
}

// It's the whole cooling time until the countdown starts.
pub fn Oven.cooling_left(self) -> Duration {
  claim result.micros() == max(@cooling_time().micros() - @micros_cooled(), 0)

  max(@cooling_time() - @time_cooled(), 0s)
}

// Time counts toward the soaks up to this moment, and toward cooling after it. Until the countdown
// starts, it keeps up with the present.
fn Oven.soaked_until(self) -> Duration { @cooling_since else @now }

fn Oven.time_soaked(self, piece: Piece) -> Duration { @soaked_until() - piece.entered }

fn Oven.time_cooled(self) -> Duration { @now - @soaked_until() }

pub spec fn Oven.micros_cooled(self) -> Int {
  if @cooling_since is some(since) { @now.micros() - since.micros() } else { 0 }
}

spec fn Oven.micros_soaked(self, piece: Piece) -> Int {
  @now.micros() - piece.entered.micros() - @micros_cooled()
}

// True if the glass may come out.
pub fn Oven.is_ready(self) -> Bool {
  // **It has cooled for as long as every piece was given,** and waits for nothing else.
  claim result
    == (@is_cooling() and every piece in @pieces { @micros_cooled() >= piece.cool.micros() })

  @is_cooling() and @cooling_left() == 0s
}

// True if the oven is cooling, and its countdown hasn't started. There's one even if no piece has a
// cooling time, since its start says when the soak ended.
pub fn Oven.awaits_countdown(self) -> Bool {
  // **An oven never waits for cooling that isn't being timed,** unless this says so.
  claim result == (@is_cooling() and @cooling_since is none)

  @cooling_since is none and @is_cooling()
}

// Does nothing unless the oven awaits it.
pub fn Oven.start_countdown(edit self) {
  claim @sessions == old @sessions
  claim @cooling_since
    == if (old self).awaits_countdown() { some(@now) } else { old @cooling_since }

  if @awaits_countdown() { @cooling_since = @now }
}

pub fn Oven.advance_to(edit self, time: Duration) {
  claim identical(self, Oven { ..old self, now: max(old @now, time) })

  @now = max(@now, time)
}

// Returns the oven as it will be at that time, if nobody touches it.
pub fn Oven.at(self, time: Duration) -> Oven {
  claim identical(result, Oven { ..self, now: max(@now, time) })

  var later = copy self
  later.advance_to(time)
  later
}

// Empties the oven. The caller names the cycle that has finished, so that a repeat can't end
// another.
pub fn Oven.start_next_cycle(edit self, finished: Int) {
  claim succeeds == ((old self).is_ready() and finished == old @cycle)
  claim if succeeds {
    @cycle == finished + 1 and @pieces.size == 0 and @sessions.size == 0 and not @is_cooling()
  }

  claim if fails { identical(self, old self) }

  if finished != @cycle { fail Refusal.wrong_cycle }
  if not @is_cooling() { fail Refusal.not_cooling }
  if not @is_ready() { fail Refusal.still_hot }
  @cycle += 1
  @cooling_since = none
  @pieces.clear()
}
