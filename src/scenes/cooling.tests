// From the start of cooling until the glass may come out.
import tasks
import server/scenarios { becomes_true, close, kill, move_clock, set_disk_fault, start, wait }
import ./helpers {
  advance, bead_cooling_left, first_wait, list_summary, load, open, outcome, refusal, restart_after,
  send, status, token, with_bead_in, with_example_table, with_test_clock,
}

with scenarios

test "the glass may come out once the slowest piece has cooled, and not a second before" {
  with_example_table(() => {
    load("ann", 25, "vase")
    advance(7_000)
    load("bo", 3, "bead")
    expect send("cy", "LIST") == """
      OK cycle=1 ready=no ready_in=37800 pieces=2
      piece number=1 owner=ann label=vase mm=25 soak_left=200 cool=36000
      piece number=2 owner=bo label=bead mm=3 soak_left=1800 cool=7200
      """

    advance(2_000)
    summary = "OK cycle=1 phase=cooling pieces=2 soak_left=0 waiting=1"
    expect send("bo", "STATUS")
      == "{summary}\ncooling owner=ann label=vase mm=25 total=36000 left=35800"
    advance(35_799)
    expect refusal("sam", "NEXT {token} 1") == "still_hot"

    advance(1)
    expect send("bo", "STATUS") == "{summary}\nunloading"
    expect list_summary() == "OK cycle=1 ready=yes ready_in=0 pieces=2"
    expect refusal("cy", "OPEN cy") == "cooling"
    expect send("sam", "NEXT {token} 1") == "OK cycle=2"
    expect send("cy", "LIST") == "OK cycle=2 ready=no ready_in=0 pieces=0"
  })
}

test "cooling counts from its start, however long ago the soaks ended" {
  with_example_table(() => {
    key = open("ann")
    expect send("ann", "PIECE {key} 3 bead") == "OK soak=1800"
    expect refusal("ann", "PIECE {key} 60 slab") == "too_thick"
    advance(100_000)
    expect list_summary() == "OK cycle=1 ready=no ready_in=7200 pieces=1"
    expect refusal("sam", "NEXT {token} 1") == "not_cooling"

    for verb in ["CLEAR", "CLOSE"] { expect send("ann", "{verb} {key}") == "OK" }
    expect first_wait() == "cooling owner=ann label=bead mm=3 total=7200 left=7200"
    expect refusal("sam", "NEXT {token} 2") == "wrong_cycle"
    expect refusal("sam", "NEXT guess 1") == "denied"
    expect refusal("sam", "NEXT {token} 1") == "still_hot"
  })
}

test "of pieces that cool equally long, the status names the thickest, and then the first in" {
  with_example_table(() => {
    ann = open("ann")
    bo = open("bo")
    for piece in ["{ann} 20 cup", "{bo} 24 bowl", "{ann} 24 jug"] {
      expect send("ann", "PIECE {piece}") == "OK soak=7200"
    }

    for key in [ann, bo] { expect send("ann", "CLOSE {key}") == "OK" }
    advance(7_200)
    expect first_wait() == "cooling owner=bo label=bowl mm=24 total=36000 left=36000"

    // One person's list keeps the whole oven's numbers and times.
    expect send("ann", "LIST ann") == """
      OK cycle=1 ready=no ready_in=36000 pieces=2
      piece number=1 owner=ann label=cup mm=20 soak_left=0 cool=36000
      piece number=3 owner=ann label=jug mm=24 soak_left=0 cool=36000
      """
    expect send("ann", "LIST Ann") == "OK cycle=1 ready=no ready_in=36000 pieces=0"
    expect refusal("ann", "LIST ann bo") == "usage"
    expect refusal("ann", "LIST {"a".repeat(41)}") == "bad_name"
  })
}

test "a piece keeps its cooling time when the server restarts with another table" {
  with_example_table(() => {
    key = open("ann")
    expect send("ann", "PIECE {key} 25 vase") == "OK soak=7200"
    restart_after(:kill, soak_table: "50 60 60\n")
    expect send("ann again", "COOL 25") == "OK cool=3600"
    expect send("ann again", "PIECE {key} 50 slab") == "OK soak=3600"
    expect send("ann again", "CLOSE {key}") == "OK"
    advance(8_200)
    report = send("bo", "STATUS")
    expect report.lines()[1] == "cooling owner=ann label=vase mm=25 total=36000 left=35000"

    restart_after(:kill, soak_table: "50 60\n")
    expect send("cy", "STATUS") == report
    expect refusal("sam", "NEXT {token} 1") == "still_hot"
  })
}

test "with a table of two columns, the glass may come out as soon as cooling starts" {
  with_test_clock(soak_table: "25 120\n", () => {
    expect send("ann", "COOL 25") == "OK cool=0"
    load("ann", 25, "vase")
    advance(7_200)
    expect first_wait() == "unloading"
    expect send("sam", "NEXT {token} 1") == "OK cycle=2"
  })
}

test "neither a full disk nor an outage counts toward cooling, which ends without a request" {
  with_bead_in(() => {
    wait(50s)
    set_disk_fault(:full)
    for _ in 0..25 {
      wait(10s)
      expect status("phase") == "soaking"
    }

    set_disk_fault(:ok)
    while status("phase") == "soaking" { wait(900ms) }
    expect bead_cooling_left() is 119 | 120

    while bead_cooling_left() > 60 { wait(500ms) }
    close("onlooker")
    kill()
    wait(1h, jumps: 10)
    start([])
    expect 60 <= bead_cooling_left() <= 72

    close("onlooker")
    wait(80s)
    restart_after(:kill)
    expect first_wait() == "unloading"
  })
}

test "a write that stalls doesn't count toward cooling" {
  with_bead_in(() => {
    wait(55s)
    set_disk_fault(:slow(20s))
    wait(15s)
    set_disk_fault(:ok)
    expect first_wait() == "saving"

    while status("phase") == "soaking" { wait(900ms) }
    expect bead_cooling_left() is 119 | 120
    wait(118s)
    expect refusal("sam", "NEXT {token} 1") == "still_hot"
    wait(3s)
    expect first_wait() == "unloading"
  })
}

test "a real oven cools from the last CLOSE, whatever the machine's date does" {
  with_bead_in(() => {
    key = open("bo")
    wait(5m)
    expect send("bo", "CLOSE {key}") == "OK"
    move_clock(each(24h, -24h))
    wait(119s)
    expect bead_cooling_left() == 1
    wait(2s)
    expect first_wait() == "unloading"
  })
}

test "the glass isn't said to be ready until that's on disk" {
  with_bead_in(() => {
    wait(170s)
    set_disk_fault(:full)
    wait(30s)
    expect first_wait() == "saving"
    expect list_summary() == "OK cycle=1 ready=no ready_in=0 pieces=1"
    expect refusal("sam", "NEXT {token} 1") == "down"
    set_disk_fault(:ok)
    expect becomes_true(5s, () => first_wait() == "unloading")
    expect list_summary() == "OK cycle=1 ready=yes ready_in=0 pieces=1"
  })
}

test "a list's times round up, and count no cooling until its start has been saved" {
  with_bead_in(() => {
    set_disk_fault(:full)
    wait(20s)
    expect send("bo", "LIST") == """
      OK cycle=1 ready=no ready_in=160 pieces=1
      piece number=1 owner=ann label=bead mm=3 soak_left=40 cool=120
      """
    wait(3m)
    expect list_summary() == "OK cycle=1 ready=no ready_in=120 pieces=1"
  })
}

test "a NEXT that races with the end of cooling is accepted only after it" {
  with_example_table(() => {
    load("ann", 3)
    advance(1_800 + 7_199)
    (_, reply) =
      simulate(only: [], () => tasks.all(() => advance(1), () => outcome("sam", "NEXT {token} 1")))
    expect (reply, first_wait()) is ("still_hot", "unloading") | ("OK cycle=2", "first_piece")
  })
}
