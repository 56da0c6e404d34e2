// A piece that's refused is already in the oven, so its session remembers it until a CLEAR.
import tasks
import server/scenarios { set_disk_fault, write_bytes }
import ./helpers {
  advance, example_table, key_in, load, open, outcome, refusal, restart_after, send, status, token,
  with_example_table,
}

with scenarios

test "the oven waits for a piece that's too thick, until its session is cleared" {
  with_example_table(() => {
    load("bo", 3)
    key = open("ann")
    advance(1_800)
    expect refusal("ann", "PIECE {key} 60 slab") == "too_thick"
    expect refusal("ann", "CLOSE {key}") == "refused_piece"
    expect send("bo", "STATUS") == """
      OK cycle=1 phase=soaking pieces=1 soak_left=0 waiting=2
      session owner=ann quiet=1800
      refused owner=ann count=1 label=slab mm=60
      """

    expect send("ann", "CLEAR {key}") == "OK"
    expect send("bo", "STATUS") == """
      OK cycle=1 phase=soaking pieces=1 soak_left=0 waiting=1
      session owner=ann quiet=1800
      """
    expect send("ann", "CLOSE {key}") == "OK"
    expect status("phase") == "cooling"
  })
}

test "refusals are counted, and neither an accepted piece nor someone else's CLEAR forgets them" {
  with_example_table(() => {
    ann = open("ann")
    bo = open("bo")
    expect refusal("ann", "PIECE {ann} 70 block") == "too_thick"
    expect refusal("ann", "PIECE {ann} 51 slab") == "too_thick"
    expect send("ann", "PIECE {ann} 50 slab") == "OK soak=14400"
    expect send("bo", "CLEAR {bo}") == "OK"
    expect send("bo", "STATUS") == """
      OK cycle=1 phase=soaking pieces=1 soak_left=14400 waiting=4
      session owner=ann quiet=0
      refused owner=ann count=2 label=slab mm=51
      session owner=bo quiet=0
      piece owner=ann label=slab mm=50 left=14400
      """
    expect send("bo", "CLOSE {bo}") == "OK"
    expect send("ann", "CLOSE {ann}")
      == "ERR refused_piece take out each piece that was refused or declare it again, then send CLEAR with your key, and then CLOSE"
  })
}

test "a refusal outlasts a restart with another table, and a takeover" {
  with_example_table(() => {
    old_key = open("ann")
    expect refusal("ann", "PIECE {old_key} 60 slab") == "too_thick"
    restart_after(each(:kill, :power_cut), soak_table: "{example_table}75 480 4320\n")

    key = key_in(send("sam", "TAKEOVER {token} ann"))
    expect refusal("ann", "CLEAR {old_key}") == "no_session"
    expect refusal("sam", "CLOSE {key}") == "refused_piece"
    expect send("sam", "PIECE {key} 60 slab") == "OK soak=28800"
    for verb in ["CLEAR", "CLEAR", "CLOSE"] { expect send("sam", "{verb} {key}") == "OK" }
    advance(28_799)
    expect status("phase") == "soaking"
    advance(1)
    expect status("phase") == "cooling"
  })
}

test "a mistyped piece is saved, counted and cleared like any other refusal" {
  with_example_table(() => {
    key = open("ann")
    expect send("ann", "PIECE {key} 3 bead") == "OK soak=1800"
    advance(1_800)
    expect refusal("ann", "PIECE {key} 25 big vase") == "usage"
    expect refusal("ann", "PIECE {key} 25.5 vase") == "bad_thickness"
    expect refusal("ann", "PIECE {key} 25 {"a".repeat(41)}") == "bad_name"
    expect refusal("ann", "PIECE {key} 10001 vase") == "too_thick"
    restart_after(:kill)
    expect send("bo", "STATUS") == """
      OK cycle=1 phase=soaking pieces=1 soak_left=0 waiting=2
      session owner=ann quiet=1800
      refused owner=ann count=4 label=? mm=0
      """

    expect refusal("ann", "CLOSE {key}") == "refused_piece"
    expect refusal("ann", "PIECE {key} 60 slab") == "too_thick"
    expect send("bo", "STATUS").ends_with("\nrefused owner=ann count=5 label=slab mm=60")
    expect send("ann", "PIECE {key} 25 vase") == "OK soak=7200"
    for verb in ["CLEAR", "CLOSE"] { expect send("ann", "{verb} {key}") == "OK" }
  })
}

test "the status names the latest refused piece, unless it was mistyped" {
  with_example_table(() => {
    key = open("ann")
    long_label = "a".repeat(41)
    attempts: List<(Text, Str, Str)> = [
      ("60 ?", "too_thick", "count=1 label=? mm=60"),
      ("10000 slab", "too_thick", "count=2 label=slab mm=10000"),
      ("10001 slab", "too_thick", "count=3 label=? mm=0"),
      ("60 {long_label}", "bad_name", "count=4 label=? mm=0"),
      ("6.5 {long_label}", "bad_thickness", "count=5 label=? mm=0"),
    ]
    for (piece, reason, shown) in attempts {
      expect refusal("ann", "PIECE {key} {piece}") == reason
      expect send("bo", "STATUS").lines().has("refused owner=ann {shown}")
    }
  })
}

test "only a PIECE that can be read, and has an open session's key, records a refusal" {
  with_example_table(() => {
    key = open("ann")
    expect send("ann", "PIECE {key} 3 bead") == "OK soak=1800"
    expect refusal("ann", "SOAK 60") == "too_thick"
    expect refusal("ann", "PIECE guess 60 slab") == "no_session"
    expect refusal("ann", "PIECE nokey 25.5 vase") == "bad_thickness"
    for line in ["PIECE", "PIECE 25 vase", "CLOSE {key} now"] {
      expect refusal("ann", line) == "usage"
    }

    expect refusal("ann", "PIECE {key} 25 {"a".repeat(1_024)}") == "too_long"
    garbled = write_bytes("garbled", concat(["PIECE {key} 25 ", [0xff], "\n"]), 1s)
    expect garbled.bytes().starts_with("ERR unknown ")
    expect send("bo", "STATUS").lines()[1..]
      == ["session owner=ann quiet=0", "piece owner=ann label=bead mm=3 left=1800"]
    expect send("ann", "CLOSE {key}") == "OK"
  })
}

test "a refusal or a CLEAR that can't be saved gets ERR down" {
  with_example_table(() => {
    key = open("ann")
    expect refusal("ann", "PIECE {key} 60 slab") == "too_thick"
    set_disk_fault(:full)
    expect refusal("ann", each("PIECE {key} 70 block", "PIECE {key} 6.5 cup", "CLEAR {key}"))
      == "down"
    expect refusal("ann", "PIECE guess 6.5 cup") == "bad_thickness"
    expect send("bo", "STATUS").lines().has("refused owner=ann count=1 label=slab mm=60")
  })
}

test "a refused piece that races with its session's CLOSE is either turned away or waited for" {
  with_example_table(() => {
    load("bo", 3)
    key = open("ann")
    advance(1_800)
    (closed, added) = simulate(
      only: [],
      () => tasks.all(
        () => outcome("ann", "CLOSE {key}"),
        () => outcome("helper", "PIECE {key} 60 slab"),
      ),
    )
    expect (closed, added, status("phase")) is ("refused_piece", "too_thick", "soaking")
      | ("OK", "cooling", "cooling")
  })
}

test "a mistyped piece that races with its session's CLOSE holds the oven, unless that got OK" {
  with_example_table(() => {
    load("bo", 3)
    key = open("ann")
    advance(1_800)
    (closed, added) = simulate(
      only: [],
      () => tasks.all(
        () => outcome("ann", "CLOSE {key}"),
        () => outcome("helper", "PIECE {key} 25 big vase"),
      ),
    )
    expect added == "usage"
    expect (closed, status("phase")) is ("refused_piece", "soaking") | ("OK", "cooling")
  })
}
