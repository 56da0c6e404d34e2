// Lists what's in the oven, and says when it may come out.
import ./names { Name }
import ./oven { Oven, Piece }
import ./status { differ_only_in_keys, seconds_up }

// The first line is about the whole oven, and says how many follow it. With an owner, only that
// person's pieces do.
//
// `ready` comes from the saved oven, so that a restart can't take it back.
pub fn report(saved: Oven, now: Duration, owner: Name?) -> Text {
  current = saved.at(now)
  lines = piece_lines(current, owner)
  ready = if saved.is_ready() { "yes" } else { "no" }
  ready_in = seconds_up(current.longest_soak_left() + current.cooling_left())
  (["OK cycle={saved.cycle} ready={ready} ready_in={ready_in} pieces={lines.size}"] + lines).join(
    "\n"
  )
}

fn piece_lines(oven: Oven, owner: Name?) -> List<Text> {
  // **Every piece that was asked for has a line,** numbered by its entry, and there are no others.
  claim every index, piece in oven.pieces {
    if owner is none or owner == piece.owner {
      result.has(piece_line(index + 1, piece, oven.soak_left(piece)))
    }
  }

  claim result.size == oven.pieces.count(piece => owner is none or owner == piece.owner)

  var lines = List<Text>()
  for index, piece in oven.pieces {
    if owner is none or owner == piece.owner {
      lines.push(piece_line(index + 1, piece, oven.soak_left(piece)))
    }
  }

  lines
}

fn piece_line(number: Int, piece: Piece, soak_left: Duration) -> Text {
  times = "soak_left={seconds_up(soak_left)} cool={piece.cool.seconds()}{short_soak_mark(piece)}"
  "piece number={number} owner={piece.owner} label={piece.label} mm={piece.thickness} {times}"
}

// It ends a line about a piece that has to be annealed again.
pub fn short_soak_mark(piece: Piece) -> Str {
  if piece.has_short_soak { " short_soak=yes" } else { "" }
}

// ## Proofs

// **A list says that the glass may come out exactly when that has been saved.**
pub proof fn ready_is_true(saved: Oven, now: Duration, owner: Name?) {
  claim if saved.is_ready() {
    report(saved, now, owner).starts_with("OK cycle={saved.cycle} ready=yes ")
  }

  claim if not saved.is_ready() {
    report(saved, now, owner).starts_with("OK cycle={saved.cycle} ready=no ")
  }
}

// **A list says nothing about anyone's key.**
pub proof fn keys_are_hidden(one: Oven, other: Oven, now: Duration, owner: Name?) {
  require differ_only_in_keys(one, other)

  claim report(one, now, owner) == report(other, now, owner)
}
