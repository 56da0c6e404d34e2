// These tests run the real main on a simulated network, disk and clock.
import net
import tasks
import server/scenarios { checkpoint, close, set_disk_fault, wait, write_bytes }
import ./scenes/helpers {
  advance, bead_cooling_left, correct, example_table, first_wait, key_in, load, open, outcome,
  refusal, restart_after, send, status, token, with_bead_in, with_example_table, with_server,
  with_test_clock,
}

with scenarios

// ## Stewards

test "a steward takes over an abandoned session, declares what was left in it, and closes it" {
  with_server(() => {
    since = checkpoint()
    load("bo", 6)
    old_key = open("ann")
    close("ann")
    wait(3h, jumps: 10)

    new_key = key_in(send("sam", "TAKEOVER {token} ann"))
    expect status("phase") == "soaking"
    expect refusal("ann", "CLOSE {old_key}") == "no_session"
    expect send("sam", "PIECE {new_key} 12 undeclared") == "OK soak=120"
    expect send("sam", "CLOSE {new_key}") == "OK"
    expect status("soak_left") == "120"
    expect refusal("sam", "TAKEOVER {token} ann") == "not_open"

    expect since.places_reached("steward sam took over the session of ann") == [:log]
    for secret in [token, old_key, new_key] { expect since.places_reached(secret) == [] }
  })
}

test "only a steward can take over a session" {
  with_server(() => {
    key = open("ann")
    reply = write_bytes("bo", "TAKEOVER {each("guess", key)} ann\nSTATUS\n", 1s)
    expect reply.bytes() == "ERR denied that isn't a steward's token\n" and reply.is_closed()
    expect send("ann", "CLOSE {key}") == "OK"
  })
}

// A scene's clients are all on this machine, and only a public address is throttled. The library
// asks for the address three times, for a connection that sends one token.
fn outcome_from_afar(request: Str) -> Text {
  address = net.PeerKey { network: 7, subnet: 7, is_public: true }
  for _ in 0..3 { Net.peer_key.answer_next(some(address)) }
  answer = outcome("afar", request)
  if answer.starts_with("OK") { close("afar") }  // After an error, the server closes it.
  answer
}

test "a public address is throttled after 30 wrong tokens, which doesn't lock out a steward" {
  with_test_clock(() => {
    _ = open("ann")
    for _ in 0..30 { expect outcome_from_afar("TAKEOVER guess ann") == "denied" }
    expect outcome_from_afar("TAKEOVER guess ann") == "throttled"
    expect outcome_from_afar("CORRECT guess 1 1 6") == "throttled"
    expect outcome_from_afar("NEXT guess 1") == "throttled"
    expect outcome_from_afar("TAKEOVER {token} ann").starts_with("OK key=")

    wait(2s)
    expect outcome_from_afar("TAKEOVER guess ann") == "denied"
  })
}

test "wrong tokens from the studio's own network aren't throttled" {
  with_server(() => {
    for _ in 0..40 { expect refusal("bo", "NEXT guess 1") == "denied" }
  })
}

// The replies are exact, so none can depend on the token or on Ann's key, which differ in each run.
test "a near miss at a key or a token is told no more than a wild guess" {
  secret = each(token, "00000000000000000000000000000000")
  with_test_clock(stewards: "sam:{secret}", () => {
    key = open("ann")
    for guess in ["guess", key[..31], "{key}0", "{key[..31]}x", secret] {
      expect send("bo", "CLOSE {guess}") == "ERR no_session no open session has that key"
      expect send("bo", "CLEAR {guess}") == "ERR no_session no open session has that key"
      expect send("bo", "PIECE {guess} 26 slab") == "ERR no_session no open session has that key"
    }

    for guess in ["guess", secret[..31], "{secret}0", "{secret[..31]}x", "sam", key] {
      expect send("bo", "TAKEOVER {guess} ann") == "ERR denied that isn't a steward's token"
      expect send("bo", "CORRECT {guess} 1 1 6") == "ERR denied that isn't a steward's token"
      expect send("bo", "NEXT {guess} 1") == "ERR denied that isn't a steward's token"
    }

    expect send("bo", "OPEN ann") == "ERR already_open that name already has an open session"
    expect send("bo", "STATUS") == """
      OK cycle=1 phase=soaking pieces=0 soak_left=0 waiting=2
      session owner=ann quiet=0
      first_piece
      """
  })
}

test "when a session is closed and taken over at once, only one of those happens" {
  with_server(() => {
    key = open("ann")
    (closed, taken) = simulate(
      only: [],
      () => tasks.all(
        () => outcome("ann", "CLOSE {key}"),
        () => outcome("sam", "TAKEOVER {token} ann"),
      ),
    )
    expect (closed == "OK" and taken == "not_open")
      or (closed == "no_session" and taken.starts_with("OK key="))
  })
}

test "a steward starts the next cycle, and a repeat of that doesn't end it" {
  with_server(() => {
    load("ann", 6)
    expect refusal("sam", "NEXT {token} 1") == "not_cooling"
    wait(61s)
    expect refusal("bo", "NEXT guess 1") == "denied"
    expect refusal("sam", "NEXT {token} one") == "wrong_cycle"
    expect send("sam", "NEXT {token} 1") == "OK cycle=2"
    expect send("sam", "STATUS")
      == "OK cycle=2 phase=soaking pieces=0 soak_left=0 waiting=1\nfirst_piece"

    load("ann", 6)
    wait(61s)
    expect refusal("sam", "NEXT {token} 1") == "wrong_cycle"
    expect status("phase") == "cooling"
  })
}

test "when two stewards start the next cycle as someone opens, it starts once and keeps her session" {
  with_test_clock(() => {
    load("ann", 6)
    advance(60)
    requests = ["NEXT {token} 1", "NEXT {token} 1", "OPEN bo"]
    replies = simulate(only: [], () => tasks.map_index(3, i => outcome("client-{i}", requests[i])))
    expect replies[..2].sorted() == ["OK cycle=2", "wrong_cycle"]
    expect replies[2] == "cooling" or replies[2].starts_with("OK key=")
    expect status("cycle") == "2"
    expect send("onlooker", "STATUS").contains("owner=bo") == (replies[2] != "cooling")
  })
}

// ## Corrections

test "a steward corrects a piece whose owner has gone, and that outlasts a restart" {
  with_example_table(() => {
    load("ann", 50, "bead")
    advance(600)
    expect correct(1, mm: 5) == "OK soak=1800 cool=7200"
    restart_after(each(:kill, :power_cut))
    expect send("bo", "LIST") == """
      OK cycle=1 ready=no ready_in=8400 pieces=1
      piece number=1 owner=ann label=bead mm=5 soak_left=1200 cool=7200
      """

    advance(1_200)
    expect first_wait() == "cooling owner=ann label=bead mm=5 total=7200 left=7200"
  })
}

test "a correction keeps the time already soaked, changes no session, and can be repeated" {
  with_example_table(() => {
    key = open("ann")
    expect send("ann", "PIECE {key} 2 vase") == "OK soak=1800"
    advance(3_000)
    for _ in 0..2 { expect correct(1, mm: 25) == "OK soak=7200 cool=36000" }
    expect send("bo", "STATUS") == """
      OK cycle=1 phase=soaking pieces=1 soak_left=4200 waiting=2
      session owner=ann quiet=3000
      piece owner=ann label=vase mm=25 left=4200
      """
  })
}

test "a correction that leaves nothing to wait for starts the cooling, which counts from then" {
  with_example_table(() => {
    key = open("ann")
    expect send("ann", "PIECE {key} 50 bead") == "OK soak=14400"
    expect send("ann", "PIECE {key} 12 cup") == "OK soak=3600"
    expect send("ann", "CLOSE {key}") == "OK"
    advance(10_000)
    expect correct(1, mm: 5) == "OK soak=1800 cool=7200"
    expect send("bo", "STATUS") == """
      OK cycle=1 phase=cooling pieces=2 soak_left=0 waiting=1
      cooling owner=ann label=cup mm=12 total=14400 left=14400
      """

    // A repeat doesn't start it again.
    advance(400)
    expect correct(1, mm: 5) == "OK soak=1800 cool=7200"
    expect first_wait() == "cooling owner=ann label=cup mm=12 total=14400 left=14000"
  })
}

test "a correction that's refused changes no piece, and isn't a refused piece" {
  with_example_table(() => {
    key = open("ann")
    expect send("ann", "PIECE {key} 6 cup") == "OK soak=1800"
    for number in ["0", "2", "cup"] {
      expect refusal("sam", "CORRECT {token} 1 {number} 12") == "no_piece"
    }

    expect correct(1, mm: 51) == "too_thick"
    expect correct(1, mm: 0) == "bad_thickness"
    expect refusal("sam", "CORRECT {token} 1 1") == "usage"
    expect refusal("ann", "CORRECT {key} 1 1 12") == "denied"
    expect send("bo", "LIST").lines()[1..]
      == ["piece number=1 owner=ann label=cup mm=6 soak_left=1800 cool=7200"]
    expect send("ann", "CLOSE {key}") == "OK"
  })
}

test "a correction uses the running server's table, for that piece alone" {
  with_example_table(() => {
    key = open("ann")
    for label in ["vase", "jug"] {
      expect send("ann", "PIECE {key} 25 {label}") == "OK soak=7200"
    }

    restart_after(:kill, soak_table: "50 60 60\n")
    expect correct(2, mm: 25) == "OK soak=3600 cool=3600"
    expect send("bo", "LIST") == """
      OK cycle=1 ready=no ready_in=43200 pieces=2
      piece number=1 owner=ann label=vase mm=25 soak_left=7200 cool=36000
      piece number=2 owner=ann label=jug mm=25 soak_left=3600 cool=3600
      """
  })
}

test "a refused piece has no number to correct, and a correction doesn't clear it" {
  with_example_table(() => {
    key = open("ann")
    expect send("ann", "PIECE {key} 6 cup") == "OK soak=1800"
    expect refusal("ann", "PIECE {key} 60 slab") == "too_thick"
    expect correct(2, mm: 6) == "no_piece"
    expect correct(1, mm: 7) == "OK soak=3600 cool=14400"
    expect refusal("ann", "CLOSE {key}") == "refused_piece"
  })
}

test "the log has each correction that was made, and never the token" {
  with_example_table(() => {
    since = checkpoint()
    load("ann", 50)
    expect correct(1, mm: 5) == "OK soak=1800 cool=7200"
    expect correct(2, mm: 5) == "no_piece"
    expect since.places_reached("steward sam corrected piece 1 to 5 mm") == [:log]
    expect not since.was_logged("corrected piece 2")
    expect since.places_reached(token) == []
  })
}

test "a thinner piece keeps its own cooling time, once the oven is cooling" {
  with_example_table(() => {
    load("ann", 50, "block")
    load("bo", 12)
    advance(14_400 + 10_000)
    expect correct(1, mm: 12) == "OK soak=3600 cool=129600"
    expect first_wait() == "cooling owner=ann label=block mm=12 total=129600 left=119600"
    for _ in 0..2 { expect correct(2, mm: 5) == "OK soak=1800 cool=14400" }

    advance(119_600)
    expect first_wait() == "unloading"
    expect send("sam", "NEXT {token} 1") == "OK cycle=2"
    expect refusal("sam", "CORRECT {token} 2 1 5") == "no_piece"
  })
}

test "neither a slip nor another table lets a correction release hot glass" {
  with_example_table(() => {
    load("ann", 50, "block")
    advance(22_000)
    expect correct(1, mm: 4) == "OK soak=1800 cool=129600"
    expect first_wait() == "cooling owner=ann label=block mm=4 total=129600 left=122000"
    expect refusal("sam", "NEXT {token} 1") == "still_hot"
    expect correct(1, mm: 45) == "OK soak=14400 cool=129600"

    close("sam")
    restart_after(:kill, soak_table: "50 240\n")
    expect correct(1, mm: 50) == "OK soak=14400 cool=129600"
    expect send("bo", "LIST").lines()[0] == "OK cycle=1 ready=no ready_in=122000 pieces=1"
  })
}

test "a cooling oven waits for a piece that's found to be thicker, and marks its short soak" {
  with_example_table(() => {
    load("ann", 2, "vase")
    advance(1_860)
    for _ in 0..2 {
      expect correct(1, mm: 25) == "OK soak=7200 cool=36000 short_soak=yes"
    }

    expect refusal("bo", "OPEN bo") == "cooling"

    close("sam")
    restart_after(each(:kill, :power_cut))
    expect send("bo", "STATUS") == """
      OK cycle=1 phase=cooling pieces=1 soak_left=0 waiting=1
      cooling owner=ann label=vase mm=25 total=36000 left=35940
      """
    vase = "piece number=1 owner=ann label=vase mm=25 soak_left=0 cool=36000 short_soak=yes"
    expect send("bo", "LIST") == "OK cycle=1 ready=no ready_in=35940 pieces=1\n{vase}"
    advance(35_940)
    expect send("bo", "LIST") == "OK cycle=1 ready=yes ready_in=0 pieces=1\n{vase}"

    // Each correction decides the mark afresh.
    expect correct(1, mm: 12) == "OK soak=3600 cool=36000 short_soak=yes"
    expect correct(1, mm: 6) == "OK soak=1800 cool=36000"
    expect send("bo", "LIST").ends_with(" mm=6 soak_left=0 cool=36000")
  })
}

test "two swapped thicknesses can be put right, even if the first correction starts the cooling" {
  with_example_table(() => {
    load("ann", 50, "bead")
    load("ann", 5, "block")
    advance(2_000)
    expect correct(1, mm: 5) == "OK soak=1800 cool=7200"
    expect correct(2, mm: 50) == "OK soak=14400 cool=129600 short_soak=yes"
    expect send("bo", "LIST") == """
      OK cycle=1 ready=no ready_in=129600 pieces=2
      piece number=1 owner=ann label=bead mm=5 soak_left=0 cool=7200
      piece number=2 owner=ann label=block mm=50 soak_left=0 cool=129600 short_soak=yes
      """
  })
}

test "a correction can't send a cooling oven back to the soak, or count its cooling as a soak" {
  (rows, cool) = each((example_table, 14_400), ("6 30\n12 60\n", 0))
  with_test_clock(soak_table: rows, () => {
    load("ann", 6)
    advance(each(1_800, 3_600, 100_000))
    expect correct(1, mm: 12) == "OK soak=3600 cool={cool} short_soak=yes"
    expect status("phase") == "cooling" and status("soak_left") == "0"
    expect send("bo", "OPEN bo") == "ERR cooling the oven is cooling, so wait for the next cycle"
  })
}

test "a correction that's too late to hold the glass says to keep the oven shut" {
  with_example_table(() => {
    load("ann", 2, "vase")
    advance(16_199)
    expect first_wait() == "unloading"
    before = send("bo", "STATUS\nLIST")
    expect send("sam", "CORRECT {token} 1 1 12")
      == "ERR cooling the glass was called ready but hasn't cooled long enough for that thickness, so keep the oven shut"
    expect send("bo", "STATUS\nLIST") == before

    advance(1)
    expect correct(1, mm: 12) == "OK soak=3600 cool=14400 short_soak=yes"
    expect first_wait() == "unloading"
  })
}

test "a correction can't take back that the glass may come out" {
  with_example_table(() => {
    key = open("ann")
    expect send("ann", "PIECE {key} 6 cup") == "OK soak=1800"
    advance(3_600)
    expect send("ann", "CLOSE {key}") == "OK"
    advance(7_200)
    expect correct(1, mm: 12) == "cooling"
    expect first_wait() == "unloading"

    advance(7_200)
    expect correct(1, mm: 12) == "OK soak=3600 cool=14400"
    expect first_wait() == "unloading"
  })
}

test "on the real clock, a correction starts the cooling, and a longer soak holds it up" {
  with_server(soak_table: "6 1 2\n12 5 9\n", () => {
    load("ann", 3, "bead")
    wait(50s)
    expect correct(1, mm: 12) == "OK soak=300 cool=540"
    wait(200s)
    expect status("phase") == "soaking"
    expect correct(1, mm: 3) == "OK soak=60 cool=120"
    expect bead_cooling_left() == 120
    wait(122s)
    expect first_wait() == "unloading"
  })
}

test "a restart doesn't forget the cooling since the glass became ready" {
  with_server(soak_table: "6 1 1\n12 1 2\n20 2 3\n", () => {
    load("ann", 6)
    wait(220s)
    restart_after(:kill)
    expect correct(1, mm: 12) == "OK soak=60 cool=120"
    expect correct(1, mm: 20) == "cooling"
  })
}

test "a restart loses about 10 seconds at most, even of glass that had no cooling time" {
  with_server(soak_table: "6 1\n", () => {
    load("ann", 6)
    wait(60s + 120s + 12s)
    restart_after(each(:power_cut, :shutdown), soak_table: "6 1 2\n")
    expect correct(1, mm: 6) == "OK soak=60 cool=120"
  })
}

test "a correction that's sent again in the next cycle changes nobody else's piece" {
  with_example_table(() => {
    load("ann", 50, "bead")
    request = "CORRECT {token} 1 1 5"
    expect send("sam", request) == "OK soak=1800 cool=7200"
    advance(9_000)
    expect send("sam", "NEXT {token} 1") == "OK cycle=2"
    load("bo", 50, "block")

    expect refusal("sam", request) == "wrong_cycle"
    for cycle in ["3", "two"] {
      expect refusal("sam", "CORRECT {token} {cycle} 1 5") == "wrong_cycle"
    }

    expect refusal("sam", "CORRECT {token} 1 5") == "usage"
    expect send("bo", "LIST").lines()[1..]
      == ["piece number=1 owner=bo label=block mm=50 soak_left=14400 cool=129600"]
    expect send("sam", "CORRECT {token} 2 1 25") == "OK soak=7200 cool=36000"
  })
}

test "a correction that can't be saved gets ERR down" {
  with_example_table(() => {
    load("ann", 50)
    set_disk_fault(:full)
    expect correct(1, mm: 5) == "down"
    expect status("mm") == "50"
  })
}

test "a longer soak that races with the last CLOSE is either marked or waited for" {
  with_example_table(() => {
    key = open("ann")
    expect send("ann", "PIECE {key} 6 cup") == "OK soak=1800"
    advance(1_800)
    (closed, corrected) = simulate(
      only: [],
      () => tasks.all(() => send("ann", "CLOSE {key}"), () => correct(1, mm: 12)),
    )
    expect closed == "OK"
    expect (corrected, status("phase"), status("mm")) is (
      "OK soak=3600 cool=14400 short_soak=yes",
      "cooling",
      "12",
    ) | ("OK soak=3600 cool=14400", "soaking", "12")
  })
}

test "corrections at the same time take turns" {
  with_example_table(() => {
    for label in ["cup", "jug"] { load("ann", 6, label) }
    requests = ["CORRECT {token} 1 1 12", "CORRECT {token} 1 1 25", "CORRECT {token} 1 2 19"]
    replies = simulate(only: [], () => tasks.map_index(3, i => send("client-{i}", requests[i])))
    expect replies
      == ["OK soak=3600 cool=14400", "OK soak=7200 cool=36000", "OK soak=5400 cool=25200"]

    lines = send("bo", "LIST").lines().map(line => copy line)
    expect lines[1] is "piece number=1 owner=ann label=cup mm=12 soak_left=3600 cool=14400"
      | "piece number=1 owner=ann label=cup mm=25 soak_left=7200 cool=36000"
    expect lines[2] == "piece number=2 owner=ann label=jug mm=19 soak_left=5400 cool=25200"
  })
}

test "a correction that races with NEXT replies with its own piece's times, or is refused" {
  with_example_table(() => {
    load("ann", 50)
    advance(144_000)
    (next, corrected) = simulate(
      only: [],
      () => tasks.all(() => send("kit", "NEXT {token} 1"), () => correct(1, mm: 5)),
    )
    expect next == "OK cycle=2"
    expect corrected is "OK soak=1800 cool=129600" | "wrong_cycle"
  })
}

test "when a cooling piece is corrected twice at once, each reply has the time that it gave" {
  with_example_table(() => {
    load("ann", 12)
    load("bo", 50)
    advance(14_400)
    (thinner, thicker) = simulate(
      only: [],
      () => tasks.all(() => send("kit", "CORRECT {token} 1 1 5"), () => correct(1, mm: 25)),
    )
    expect thicker == "OK soak=7200 cool=36000"
    expect (thinner, send("cy", "LIST").contains(" mm=5 ")) is ("OK soak=1800 cool=14400", false)
      | ("OK soak=1800 cool=36000", true)
  })
}

// ## Failures
// Each of these runs many times, with a crash, a power loss, a full disk or a failed sync at each
// write in turn.

test "whatever fails, a piece that was accepted holds up the oven" {
  with_test_clock(() => {
    load("bo", 6)
    key = open("ann")
    reply = simulate(() => send("ann", "PIECE {key} 25 vase"))

    expect send("ann again", "CLOSE {key}") == "OK"
    restart_after(:power_cut)
    left = status("soak_left")
    expect left == "300" or (left == "60" and reply != "OK soak=300")
  })
}

test "whatever fails, a piece that was refused holds up the oven" {
  with_example_table(() => {
    key = open("ann")
    (piece, reason) = each(("60 slab", "too_thick"), ("25 big vase", "usage"))
    reply = simulate(() => outcome("ann", "PIECE {key} {piece}"))

    restart_after(:power_cut)
    closed = outcome("ann again", "CLOSE {key}")
    expect closed == "refused_piece" or (closed == "OK" and reply != reason)
  })
}

test "whatever fails, a CLEAR leaves its session open, and a confirmed one lets it close" {
  with_example_table(() => {
    key = open("ann")
    expect refusal("ann", "PIECE {key} 60 slab") == "too_thick"
    reply = simulate(() => send("ann", "CLEAR {key}"))

    restart_after(:power_cut)
    closed = outcome("ann again", "CLOSE {key}")
    expect closed == "OK" or (closed == "refused_piece" and reply != "OK")
  })
}

test "whatever fails, a session that was opened holds up the oven" {
  with_test_clock(() => {
    load("bo", 6)
    reply = simulate(() => send("ann", "OPEN ann"))

    advance(60)
    if reply.starts_with("OK") {
      expect status("phase") == "soaking"
      expect send("ann again", "CLOSE {key_in(reply)}") == "OK"
    } else if status("phase") == "soaking" {
      // It was saved, but Ann never got her key.
      key = key_in(send("sam", "TAKEOVER {token} ann"))
      expect send("sam", "CLOSE {key}") == "OK"
    }

    expect status("phase") == "cooling"
  })
}

test "whatever fails, a CLOSE ends no other session, and loses no piece" {
  with_test_clock(() => {
    _ = open("bo")
    key = open("ann")
    expect send("ann", "PIECE {key} 6 cup") == "OK soak=60"
    reply = simulate(() => send("ann", "CLOSE {key}"))

    restart_after(:power_cut)
    repeat = outcome("ann again", "CLOSE {key}")
    expect repeat == "no_session" or (repeat == "OK" and reply != "OK")
    expect send("onlooker", "STATUS") == """
      OK cycle=1 phase=soaking pieces=1 soak_left=60 waiting=2
      session owner=bo quiet=0
      piece owner=ann label=cup mm=6 left=60
      """
  })
}

test "whatever fails, a TAKEOVER leaves one session, and a confirmed one has retired the old key" {
  with_test_clock(() => {
    old_key = open("ann")
    reply = simulate(() => send("sam", "TAKEOVER {token} ann"))

    restart_after(:power_cut)
    expect send("onlooker", "STATUS").lines()[1..] == ["session owner=ann quiet=0", "first_piece"]
    if reply.starts_with("OK") {
      expect refusal("ann again", "CLOSE {old_key}") == "no_session"
      expect send("sam again", "CLOSE {key_in(reply)}") == "OK"
    }
  })
}

test "whatever fails, a correction is made whole or not at all, and a confirmed one is kept" {
  with_example_table(() => {
    load("ann", 50, "bead")
    load("bo", 12)
    advance(10_000)
    reply = simulate(() => send("sam", "CORRECT {token} 1 1 5"))

    restart_after(:power_cut)
    advance(400)
    corrected = """
      OK cycle=1 ready=no ready_in=14000 pieces=2
      piece number=1 owner=ann label=bead mm=5 soak_left=0 cool=7200
      piece number=2 owner=bo label=cup mm=12 soak_left=0 cool=14400
      """
    as_declared = """
      OK cycle=1 ready=no ready_in=133600 pieces=2
      piece number=1 owner=ann label=bead mm=50 soak_left=4000 cool=129600
      piece number=2 owner=bo label=cup mm=12 soak_left=0 cool=14400
      """
    list = send("onlooker", "LIST")
    expect list == corrected or (list == as_declared and not reply.starts_with("OK"))
  })
}

test "whatever fails, NEXT either starts an empty cycle or leaves the oven cooling" {
  with_test_clock(() => {
    load("ann", 6)
    advance(60)
    reply = simulate(() => send("sam", "NEXT {token} 1"))

    restart_after(:power_cut)
    report = send("onlooker", "STATUS")
    expect report == "OK cycle=2 phase=soaking pieces=0 soak_left=0 waiting=1\nfirst_piece"
      or (report == "OK cycle=1 phase=cooling pieces=1 soak_left=0 waiting=1\nunloading"
        and reply != "OK cycle=2")
  })
}

test "whatever fails, cooling does start, and isn't taken back once it has been reported" {
  with_server(() => {
    load("ann", 6)
    wait(59s)
    report = simulate(() => {
      wait(2s)
      send("bo", "STATUS")
    })

    restart_after(:power_cut)
    if report.contains("phase=cooling") { expect status("phase") == "cooling" }
    wait(12s)
    expect status("phase") == "cooling"
  })
}

test "whatever fails as cooling starts, it takes its whole time, and then ends" {
  with_bead_in(() => {
    key = open("bo")
    wait(5m, jumps: 10)
    before_close = checkpoint()
    _ = simulate(() => send("bo", "CLOSE {key}"))

    // The CLOSE may not have been saved, and recovering from the fault may have taken a while.
    if status("phase") == "soaking" { expect send("bo again", "CLOSE {key}") == "OK" }
    left = bead_cooling_left()
    expect (120 - left) * 1_000 <= checkpoint().at - before_close.at
    wait(1s * (left - 2))
    expect first_wait().starts_with("cooling ")
    wait(5s)
    expect first_wait() == "unloading"
  })
}

test "whatever fails, cooling does end, and that isn't taken back once it has been reported" {
  with_bead_in(() => {
    wait(179s)
    report = simulate(() => {
      wait(3s)
      send("bo", "STATUS")
    })

    restart_after(:power_cut)
    if report.contains("unloading") { expect first_wait() == "unloading" }
    wait(12s)
    expect first_wait() == "unloading"
  })
}
