import ./session_key
import ./soak_table

// Ann's vase entered at 0 and needs an hour. Bo's bead entered at 40 minutes, and needs 30.
fn loaded_oven(rows: Str = "6 30\n12 60") -> Oven {
  soaks = soak_table.parse(rows)
  var oven = Oven()
  oven.open("ann", session_key.hash("ann"))
  oven.add_piece(session_key.hash("ann"), "vase", 12, soaks)
  oven.open("bo", session_key.hash("bo"))
  oven.advance_to(40m)
  oven.add_piece(session_key.hash("bo"), "bead", 3, soaks)
  oven
}

test "an empty oven waits for its first piece" {
  expect report(Oven(), 5h)
    == "OK cycle=1 phase=soaking pieces=0 soak_left=0 waiting=1\nfirst_piece"
}

test "every open session and every unfinished soak is listed" {
  expect report(loaded_oven(), 45m) == """
    OK cycle=1 phase=soaking pieces=2 soak_left=1500 waiting=4
    session owner=ann quiet=2700
    session owner=bo quiet=300
    piece owner=ann label=vase mm=12 left=900
    piece owner=bo label=bead mm=3 left=1500
    """
}

test "cooling is reported only once it has been saved" {
  var oven = loaded_oven()
  for owner in ["ann", "bo"] { oven.close(session_key.hash(owner)) }
  expect report(oven, 70m - 1us)
    == "OK cycle=1 phase=soaking pieces=2 soak_left=1 waiting=1\npiece owner=bo label=bead mm=3 left=1"
  expect report(oven, 70m) == "OK cycle=1 phase=soaking pieces=2 soak_left=0 waiting=1\nsaving"

  oven.advance_to(70m)
  expect report(oven, 70m) == "OK cycle=1 phase=cooling pieces=2 soak_left=0 waiting=1\nunloading"
}

test "the time left rounds up, and unloading is reported only once it has been saved" {
  var oven = loaded_oven("6 30 5\n12 60 10")
  for owner in ["ann", "bo"] { oven.close(session_key.hash(owner)) }
  oven.advance_to(2h)
  summary = "OK cycle=1 phase=cooling pieces=2 soak_left=0 waiting=1"
  expect report(oven, 3h) == "{summary}\ncooling owner=ann label=vase mm=12 total=600 left=600"

  oven.start_countdown()
  expect report(oven, 130m - 1us)
    == "{summary}\ncooling owner=ann label=vase mm=12 total=600 left=1"
  expect report(oven, 130m) == "{summary}\nsaving"

  oven.advance_to(130m)
  expect report(oven, 130m) == "{summary}\nunloading"
}
