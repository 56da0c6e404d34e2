// Giving an accepted piece another thickness.
part of oven

// Gives a piece another thickness, and the times that go with it.
pub fn Oven.correct(edit self, correction: Correction, soaks: SoakTable) {
  claim succeeds == (old self).can_correct(correction, soaks)
  claim if succeeds { corrects(old self, @pieces, correction, soaks) }
  claim @sessions == old @sessions
  claim if fails { identical(self, old self) }

  // **Until the glass may come out, a steward can always make the oven wait** for the cooling that
  // a piece really needs.
  claim if correction.cycle == @cycle
      and 1 <= correction.number <= @pieces.size
      and not (old self).is_ready() {
    if soaks.cool_for(correction.thickness) is some(needed) { @cooling_time() >= needed }
  }

  // **Repeating a correction is harmless,** even if it started the cooling.
  claim if succeeds { @can_correct(correction, soaks) }

  Correction { cycle, number, thickness } = correction
  if cycle != @cycle { fail Refusal.wrong_cycle }
  if not (1 <= number <= @pieces.size) { fail Refusal.no_piece }
  row = soaks.row_for(thickness) else fail Refusal.too_thick
  corrected = @with_thickness(@pieces[number - 1], thickness, row)
  if @is_too_late_for(corrected) { fail Refusal.already_ready }
  @pieces[number - 1] = corrected
}

// A correction may itself be wrong, so it never shortens cooling that's under way. Time spent
// cooling doesn't count toward a soak.
fn Oven.with_thickness(self, piece: Piece, thickness: Millimeters, row: Row) -> Piece {
  has_short_soak = @is_cooling() and @time_soaked(piece) < row.soak
  cool = if @is_cooling() { max(piece.cool, row.cool) } else { row.cool }
  Piece { ..piece, thickness, soak: row.soak, cool, has_short_soak }
}

// True if this piece's cooling time would take back that the glass may come out.
fn Oven.is_too_late_for(self, piece: Piece) -> Bool { @is_ready() and @time_cooled() < piece.cool }

pub spec fn Oven.can_correct(self, correction: Correction, soaks: SoakTable) -> Bool {
  cool = soaks.cool_for(correction.thickness) else return false
  correction.cycle == @cycle
    and 1 <= correction.number <= @pieces.size
    and (not @is_ready() or @micros_cooled() >= cool.micros())
}

// True if that piece has this thickness and the times that go with it, and no other piece differs.
pub spec fn corrects(
  before: Oven,
  after: [Piece],
  correction: Correction,
  soaks: SoakTable,
) -> Bool {
  Correction { number, thickness, .. } = correction
  1 <= number <= after.size and after.size == before.pieces.size and every i, was in before.pieces {
    if i + 1 == number {
      is_same_entry(was, after[i])
        and after[i].thickness == thickness
        and soaks.soak_for(thickness) == after[i].soak
        and soaks.cool_for(thickness) is some(cool)
        and after[i].cool == (if before.is_cooling() { max(was.cool, cool) } else { cool })
        and after[i].has_short_soak
          == (before.is_cooling() and before.micros_soaked(was) < after[i].soak.micros())
    } else {
      after[i] == was
    }
  }
}

// True if each piece still has its number, its owner, its label and its time of entry.
pub spec fn keeps_entries(before: [Piece], after: [Piece]) -> Bool {
  after.size >= before.size and every i, was in before { is_same_entry(was, after[i]) }
}

spec fn is_same_entry(one: Piece, other: Piece) -> Bool {
  one.owner == other.owner and one.label == other.label and one.entered == other.entered
}
