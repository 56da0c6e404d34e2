import sim
import tasks

fn soaks() -> SoakTable { soak_table.parse("6 30 120\n12 60 240\n25 120 600") }

fn key_of(owner: Str) -> KeyHash { session_key.hash(owner) }

// Opens a session, puts one piece in, and closes it.
fn Oven.load(edit self, owner: Name, thickness: Millimeters) {
  @open(owner, key_of(owner))
  @add_piece(key_of(owner), "cup", thickness, soaks())
  @close(key_of(owner))
}

fn Oven.correct_first_piece(edit self, thickness: Millimeters) {
  @correct(Correction { cycle: 1, number: 1, thickness }, soaks())
}

// One piece of 6 mm went in at time zero, and its session was closed at that time.
fn cooling_from(closed: Duration) -> Oven {
  var oven = Oven()
  oven.open("ann", key_of("ann"))
  oven.add_piece(key_of("ann"), "cup", 6, soaks())
  oven.advance_to(closed)
  oven.close(key_of("ann"))
  oven.start_countdown()
  oven
}

test "cooling starts at the moment that the thickest piece has soaked" {
  var oven = Oven()
  oven.load("ann", 25)
  oven.load("bo", 6)
  oven.advance_to(2h - 1us)
  expect not oven.is_cooling()
  oven.advance_to(2h)
  expect oven.is_cooling()
}

test "a thin latecomer holds up a thick piece that has finished" {
  var oven = Oven()
  oven.load("ann", 25)
  oven.advance_to(119m)
  oven.load("bo", 1)
  oven.advance_to(149m - 1us)
  expect not oven.is_cooling()
  oven.advance_to(149m)
  expect oven.is_cooling()
}

test "an open session holds up the oven for as long as it's open" {
  var oven = Oven()
  oven.load("ann", 6)
  oven.open("bo", key_of("bo"))
  oven.advance_to(24h * 3650)
  expect not oven.is_cooling()
  expect oven.close(key_of("ann")) fails :no_session
  oven.close(key_of("bo"))
  expect oven.is_cooling()
}

test "an empty oven doesn't cool" {
  var oven = Oven()
  oven.open("ann", key_of("ann"))
  oven.close(key_of("ann"))
  oven.advance_to(24h)
  expect not oven.is_cooling()
}

test "a cooling oven refuses sessions and pieces, even if it's given an earlier time" {
  var oven = Oven()
  oven.load("ann", 6)
  oven.advance_to(30m)
  oven.advance_to(0s)
  expect oven.open("bo", key_of("bo")) fails :cooling
  expect oven.add_piece(key_of("ann"), "cup", 6, soaks()) fails :cooling
}

test "the oven's cooling time is its slowest piece's, which on a tie is the thickest and the first" {
  var oven = Oven()
  expect oven.cooling_time() == 0s and oven.slowest_piece() is none
  oven.load("ann", 6)
  oven.load("bo", 20)
  oven.load("cy", 24)
  oven.load("di", 24)
  expect oven.cooling_time() == 10h and oven.slowest_piece()?.owner == "cy"

  // A thinner piece may be slower, if it went in under another table.
  oven.open("ed", key_of("ed"))
  oven.add_piece(key_of("ed"), "bead", 3, soak_table.parse("6 30 601"))
  expect oven.cooling_time() == 601m and oven.slowest_piece()?.owner == "ed"
}

test "the start of cooling is recorded even if no piece has a cooling time" {
  var oven = Oven()
  oven.open("ann", key_of("ann"))
  oven.add_piece(key_of("ann"), "cup", 6, soak_table.parse("6 30"))
  oven.advance_to(1h)
  oven.close(key_of("ann"))
  expect oven.is_ready()
  oven.start_countdown()
  expect oven.is_ready() and oven.cooling_since == 1h
}

test "a corrected piece counts the time that it has already soaked" {
  var oven = Oven()
  oven.advance_to(5m)
  oven.load("ann", 6)
  oven.advance_to(20m)
  oven.correct_first_piece(thickness: 12)
  expect oven.pieces
    == [Piece { owner: "ann", label: "cup", thickness: 12, entered: 5m, soak: 1h, cool: 4h }]
  expect oven.longest_soak_left() == 45m
}

test "a correction needs a piece's number, and a thickness that's in the table" {
  var oven = Oven()
  oven.load("ann", 6)
  number = each(Int.min_value(), -1, 0, 2, Int.max_value())
  expect oven.correct(Correction { cycle: 1, number, thickness: 6 }, soaks()) fails :no_piece
  expect oven.correct_first_piece(thickness: 26) fails :too_thick
}

test "a corrected piece is marked unless it had had its new soak when cooling started" {
  (closed, is_short) = each((1h - 1us, true), (1h, false))
  var oven = cooling_from(closed)
  oven.advance_to(closed + 1h)
  oven.correct_first_piece(thickness: 12)
  expect oven.pieces[0].has_short_soak == is_short
  expect oven.is_cooling() and oven.cooling_left() == 3h
}

test "a short soak doesn't end cooling whose countdown is yet to start" {
  var oven = Oven()
  oven.load("ann", 6)
  oven.advance_to(30m)
  oven.correct_first_piece(thickness: 25)
  expect oven.pieces[0].has_short_soak
  expect oven.awaits_countdown() and oven.longest_soak_left() == 0s and oven.cooling_left() == 10h
}

test "a correction can make the glass wait longer, but only until it may come out" {
  var oven = cooling_from(1h)
  var still_hot = oven.at(3h - 1us)
  still_hot.correct_first_piece(thickness: 12)
  expect still_hot.cooling_left() == 2h + 1us

  oven.advance_to(each(3h, 5h - 1us))
  expect oven.correct_first_piece(thickness: 12) fails :already_ready
  oven.advance_to(5h)
  oven.correct_first_piece(thickness: 12)
  expect oven.is_ready()
}

test "a key that's in use is never given out again" {
  var oven = Oven()
  oven.open("ann", key_of("ann"))
  oven.open("bo", key_of("bo"))

  sim.allow_panics(1)
  owner: Name = each("ann", "bo", "cy")
  expect tasks.isolated(() => {
    var draft = copy oven
    if owner == "cy" {
      draft.open(owner, key_of("ann"))
    } else {
      draft.take_over(owner, key_of("ann"))
    }
  }) fails tasks.StopReport { .. }
}

test "a full oven refuses more" {
  var oven = Oven()
  for i in 0..200 { oven.open("p{i}", key_of("p{i}")) }
  expect oven.open("late", key_of("late")) fails :full

  key = key_of("p0")
  table = soaks()
  for _ in 0..2_000 { oven.add_piece(key, "bead", 3, table) }
  expect oven.add_piece(key, "bead", 3, table) fails :full
}
