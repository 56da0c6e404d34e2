// Correcting a thickness before the oven is cooling.
import tasks
import server/scenarios { checkpoint, set_disk_fault, wait }
import ./helpers {
  advance, bead_cooling_left, correct, first_wait, load, open, refusal, restart_after, send, status,
  token, with_example_table, with_server,
}

with scenarios

test "a steward corrects a piece whose owner has gone, and that outlasts a restart" {
  with_example_table(() => {
    load("ann", 50, "bead")
    advance(600)
    expect correct(1, mm: 5) == "OK soak=1800 cool=7200"
    restart_after(each(:kill, :power_cut))
    expect send("bo", "LIST") == """
      OK cycle=1 ready=no ready_in=8400 pieces=1
      piece number=1 owner=ann label=bead mm=5 soak_left=1200 cool=7200
      """

    advance(1_200)
    expect first_wait() == "cooling owner=ann label=bead mm=5 total=7200 left=7200"
  })
}

test "a correction keeps the time already soaked, changes no session, and can be repeated" {
  with_example_table(() => {
    key = open("ann")
    expect send("ann", "PIECE {key} 2 vase") == "OK soak=1800"
    advance(3_000)
    for _ in 0..2 { expect correct(1, mm: 25) == "OK soak=7200 cool=36000" }
    expect send("bo", "STATUS") == """
      OK cycle=1 phase=soaking pieces=1 soak_left=4200 waiting=2
      session owner=ann quiet=3000
      piece owner=ann label=vase mm=25 left=4200
      """
  })
}

test "a correction that leaves nothing to wait for starts the cooling, which counts from then" {
  with_example_table(() => {
    key = open("ann")
    expect send("ann", "PIECE {key} 50 bead") == "OK soak=14400"
    expect send("ann", "PIECE {key} 12 cup") == "OK soak=3600"
    expect send("ann", "CLOSE {key}") == "OK"
    advance(10_000)
    expect correct(1, mm: 5) == "OK soak=1800 cool=7200"
    expect send("bo", "STATUS") == """
      OK cycle=1 phase=cooling pieces=2 soak_left=0 waiting=1
      cooling owner=ann label=cup mm=12 total=14400 left=14400
      """

    // A repeat doesn't start it again.
    advance(400)
    expect correct(1, mm: 5) == "OK soak=1800 cool=7200"
    expect first_wait() == "cooling owner=ann label=cup mm=12 total=14400 left=14000"
  })
}

test "a session holds the oven at the soak, so that a wrong correction can be taken back" {
  with_example_table(() => {
    load("ann", 6)
    advance(1_799)
    key = open("sam")
    advance(2_000)
    expect correct(1, mm: 50) == "OK soak=14400 cool=129600"
    expect correct(1, mm: 12) == "OK soak=3600 cool=14400"
    expect send("sam", "CLOSE {key}") == "OK"
    expect first_wait() == "cooling owner=ann label=cup mm=12 total=14400 left=14400"
  })
}

test "a correction that's refused changes no piece, and isn't a refused piece" {
  with_example_table(() => {
    key = open("ann")
    expect send("ann", "PIECE {key} 6 cup") == "OK soak=1800"
    for number in ["0", "2", "cup"] {
      expect refusal("sam", "CORRECT {token} 1 {number} 12") == "no_piece"
    }

    expect correct(1, mm: 51) == "too_thick"
    expect correct(1, mm: 0) == "bad_thickness"
    expect refusal("sam", "CORRECT {token} 1 1") == "usage"
    expect refusal("ann", "CORRECT {key} 1 1 12") == "denied"
    expect send("bo", "LIST").lines()[1..]
      == ["piece number=1 owner=ann label=cup mm=6 soak_left=1800 cool=7200"]
    expect send("ann", "CLOSE {key}") == "OK"
  })
}

test "a correction uses the running server's table, for that piece alone" {
  with_example_table(() => {
    key = open("ann")
    for label in ["vase", "jug"] {
      expect send("ann", "PIECE {key} 25 {label}") == "OK soak=7200"
    }

    restart_after(:kill, soak_table: "50 60 60\n")
    expect correct(2, mm: 25) == "OK soak=3600 cool=3600"
    expect send("bo", "LIST") == """
      OK cycle=1 ready=no ready_in=43200 pieces=2
      piece number=1 owner=ann label=vase mm=25 soak_left=7200 cool=36000
      piece number=2 owner=ann label=jug mm=25 soak_left=3600 cool=3600
      """
  })
}

test "a refused piece has no number to correct, and a correction doesn't clear it" {
  with_example_table(() => {
    key = open("ann")
    expect send("ann", "PIECE {key} 6 cup") == "OK soak=1800"
    expect refusal("ann", "PIECE {key} 60 slab") == "too_thick"
    expect correct(2, mm: 6) == "no_piece"
    expect correct(1, mm: 7) == "OK soak=3600 cool=14400"
    expect refusal("ann", "CLOSE {key}") == "refused_piece"
  })
}

test "the log has each correction that was made, and never the token" {
  with_example_table(() => {
    since = checkpoint()
    load("ann", 50)
    expect correct(1, mm: 5) == "OK soak=1800 cool=7200"
    expect correct(2, mm: 5) == "no_piece"
    expect since.places_reached("steward sam corrected piece 1 to 5 mm") == [:log]
    expect not since.was_logged("corrected piece 2")
    expect since.places_reached(token) == []
  })
}

test "on the real clock, a thicker correction holds up the cooling, and a thinner one starts it" {
  with_server(soak_table: "6 1 2\n12 5 9\n", () => {
    load("ann", 3, "bead")
    wait(50s)
    expect correct(1, mm: 12) == "OK soak=300 cool=540"
    wait(200s)
    expect status("phase") == "soaking"
    expect correct(1, mm: 3) == "OK soak=60 cool=120"
    expect bead_cooling_left() == 120
    wait(122s)
    expect first_wait() == "unloading"
  })
}

test "a correction that can't be saved gets ERR down" {
  with_example_table(() => {
    load("ann", 50)
    set_disk_fault(:full)
    expect correct(1, mm: 5) == "down"
    expect status("mm") == "50"
  })
}

test "a longer soak that races with the last CLOSE is either marked or waited for" {
  with_example_table(() => {
    key = open("ann")
    expect send("ann", "PIECE {key} 6 cup") == "OK soak=1800"
    advance(1_800)
    (closed, corrected) = simulate(
      only: [],
      () => tasks.all(() => send("ann", "CLOSE {key}"), () => correct(1, mm: 12)),
    )
    expect closed == "OK"
    expect (corrected, status("phase"), status("mm")) is (
      "OK soak=3600 cool=14400 short_soak=yes",
      "cooling",
      "12",
    ) | ("OK soak=3600 cool=14400", "soaking", "12")
  })
}

test "corrections at the same time take turns" {
  with_example_table(() => {
    for label in ["cup", "jug"] { load("ann", 6, label) }
    requests = ["CORRECT {token} 1 1 12", "CORRECT {token} 1 1 25", "CORRECT {token} 1 2 19"]
    replies = simulate(only: [], () => tasks.map_index(3, i => send("client-{i}", requests[i])))
    expect replies
      == ["OK soak=3600 cool=14400", "OK soak=7200 cool=36000", "OK soak=5400 cool=25200"]

    lines = send("bo", "LIST").lines().map(line => copy line)
    expect lines[1] is "piece number=1 owner=ann label=cup mm=12 soak_left=3600 cool=14400"
      | "piece number=1 owner=ann label=cup mm=25 soak_left=7200 cool=36000"
    expect lines[2] == "piece number=2 owner=ann label=jug mm=19 soak_left=5400 cool=25200"
  })
}
