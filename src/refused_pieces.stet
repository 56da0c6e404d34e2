// What a session remembers of its refused pieces. A piece is declared after it has gone in, so one
// that's refused is in the oven with no soak.
must only panic explicitly

import server/store
import ./names { Name }
import ./soak_table { Millimeters }

pub type RefusedPiece =
  | well_formed(label: Name, thickness: Millimeters)  // It was too thick, or the oven was full.
  | mistyped  // Its line couldn't be read, so its label and its thickness aren't known.

// The latest piece is saved as two options, which only this module sees. Saving it as a
// RefusedPiece would need a new version of the data, which no earlier build could go back to.
pub type RefusedPieces { pub readonly count: Int, label: Name?, thickness: Millimeters? }
  claim (@label is none) == (@thickness is none)

pub RefusedPieces is store.Row

pub fn RefusedPieces.new(count: Int, take latest: RefusedPiece) -> RefusedPieces {
  claim result.count == count and result.latest() == latest

  match take latest {
    :well_formed(label, thickness) => RefusedPieces { count, label, thickness }
    :mistyped => RefusedPieces { count, label: none, thickness: none }
  }
}

pub fn RefusedPieces.latest(self) -> RefusedPiece {
  if @label is some(label) and @thickness is some(thickness) {
    :well_formed(label, thickness)
  } else {
    :mistyped
  }
}
