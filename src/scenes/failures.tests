// Each of these runs many times, with a crash, a power loss, a full disk or a failed sync at each
// write in turn.
import server/scenarios { checkpoint, wait }
import ./helpers {
  advance, bead_cooling_left, first_wait, key_in, load, open, outcome, refusal, restart_after, send,
  status, token, with_bead_in, with_example_table, with_server, with_test_clock,
}

with scenarios

test "whatever fails, a piece that was accepted holds up the oven" {
  with_test_clock(() => {
    load("bo", 6)
    key = open("ann")
    reply = simulate(() => send("ann", "PIECE {key} 25 vase"))

    expect send("ann again", "CLOSE {key}") == "OK"
    restart_after(:power_cut)
    left = status("soak_left")
    expect left == "300" or (left == "60" and reply != "OK soak=300")
  })
}

test "whatever fails, a piece that was refused holds up the oven" {
  with_example_table(() => {
    key = open("ann")
    (piece, reason) = each(("60 slab", "too_thick"), ("25 big vase", "usage"))
    reply = simulate(() => outcome("ann", "PIECE {key} {piece}"))

    restart_after(:power_cut)
    closed = outcome("ann again", "CLOSE {key}")
    expect closed == "refused_piece" or (closed == "OK" and reply != reason)
  })
}

test "whatever fails, a CLEAR leaves its session open, and a confirmed one lets it close" {
  with_example_table(() => {
    key = open("ann")
    expect refusal("ann", "PIECE {key} 60 slab") == "too_thick"
    reply = simulate(() => send("ann", "CLEAR {key}"))

    restart_after(:power_cut)
    closed = outcome("ann again", "CLOSE {key}")
    expect closed == "OK" or (closed == "refused_piece" and reply != "OK")
  })
}

test "whatever fails, a session that was opened holds up the oven" {
  with_test_clock(() => {
    load("bo", 6)
    reply = simulate(() => send("ann", "OPEN ann"))

    advance(60)
    if reply.starts_with("OK") {
      expect status("phase") == "soaking"
      expect send("ann again", "CLOSE {key_in(reply)}") == "OK"
    } else if status("phase") == "soaking" {
      // It was saved, but Ann never got her key.
      key = key_in(send("sam", "TAKEOVER {token} ann"))
      expect send("sam", "CLOSE {key}") == "OK"
    }

    expect status("phase") == "cooling"
  })
}

test "whatever fails, a CLOSE ends no other session, and loses no piece" {
  with_test_clock(() => {
    _ = open("bo")
    key = open("ann")
    expect send("ann", "PIECE {key} 6 cup") == "OK soak=60"
    reply = simulate(() => send("ann", "CLOSE {key}"))

    restart_after(:power_cut)
    repeat = outcome("ann again", "CLOSE {key}")
    expect repeat == "no_session" or (repeat == "OK" and reply != "OK")
    expect send("onlooker", "STATUS") == """
      OK cycle=1 phase=soaking pieces=1 soak_left=60 waiting=2
      session owner=bo quiet=0
      piece owner=ann label=cup mm=6 left=60
      """
  })
}

test "whatever fails, a TAKEOVER leaves one session, and a confirmed one has retired the old key" {
  with_test_clock(() => {
    old_key = open("ann")
    reply = simulate(() => send("sam", "TAKEOVER {token} ann"))

    restart_after(:power_cut)
    expect send("onlooker", "STATUS").lines()[1..] == ["session owner=ann quiet=0", "first_piece"]
    if reply.starts_with("OK") {
      expect refusal("ann again", "CLOSE {old_key}") == "no_session"
      expect send("sam again", "CLOSE {key_in(reply)}") == "OK"
    }
  })
}

test "whatever fails, a correction is made whole or not at all, and a confirmed one is kept" {
  with_example_table(() => {
    load("ann", 50, "bead")
    load("bo", 12)
    advance(10_000)
    reply = simulate(() => send("sam", "CORRECT {token} 1 1 5"))

    restart_after(:power_cut)
    advance(400)
    corrected = """
      OK cycle=1 ready=no ready_in=14000 pieces=2
      piece number=1 owner=ann label=bead mm=5 soak_left=0 cool=7200
      piece number=2 owner=bo label=cup mm=12 soak_left=0 cool=14400
      """
    as_declared = """
      OK cycle=1 ready=no ready_in=133600 pieces=2
      piece number=1 owner=ann label=bead mm=50 soak_left=4000 cool=129600
      piece number=2 owner=bo label=cup mm=12 soak_left=0 cool=14400
      """
    list = send("onlooker", "LIST")
    expect list == corrected or (list == as_declared and not reply.starts_with("OK"))
  })
}

test "whatever fails, NEXT either starts an empty cycle or leaves the glass ready to come out" {
  with_test_clock(() => {
    load("ann", 6)
    advance(60)
    reply = simulate(() => send("sam", "NEXT {token} 1"))

    restart_after(:power_cut)
    report = send("onlooker", "STATUS")
    expect report == "OK cycle=2 phase=soaking pieces=0 soak_left=0 waiting=1\nfirst_piece"
      or (report == "OK cycle=1 phase=cooling pieces=1 soak_left=0 waiting=1\nunloading"
        and reply != "OK cycle=2")
  })
}

test "whatever fails, cooling does start, and isn't taken back once it has been reported" {
  with_server(() => {
    load("ann", 6)
    wait(59s)
    report = simulate(() => {
      wait(2s)
      send("bo", "STATUS")
    })

    restart_after(:power_cut)
    if report.contains("phase=cooling") { expect status("phase") == "cooling" }
    wait(12s)
    expect status("phase") == "cooling"
  })
}

test "whatever fails as cooling starts, it takes its whole time, and then ends" {
  with_bead_in(() => {
    key = open("bo")
    wait(5m, jumps: 10)
    before_close = checkpoint()
    _ = simulate(() => send("bo", "CLOSE {key}"))

    // The CLOSE may not have been saved, and recovering from the fault may have taken a while.
    if status("phase") == "soaking" { expect send("bo again", "CLOSE {key}") == "OK" }
    left = bead_cooling_left()
    expect (120 - left) * 1_000 <= checkpoint().at - before_close.at
    wait(1s * (left - 2))
    expect first_wait().starts_with("cooling ")
    wait(5s)
    expect first_wait() == "unloading"
  })
}

test "whatever fails, cooling does end, and that isn't taken back once it has been reported" {
  with_bead_in(() => {
    wait(179s)
    report = simulate(() => {
      wait(3s)
      send("bo", "STATUS")
    })

    restart_after(:power_cut)
    if report.contains("unloading") { expect first_wait() == "unloading" }
    wait(12s)
    expect first_wait() == "unloading"
  })
}
