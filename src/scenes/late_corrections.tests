// Correcting a thickness after cooling has started.
import tasks
import server/scenarios { close, wait }
import ./helpers {
  advance, correct, example_table, first_wait, load, open, refusal, restart_after, send, status,
  token, with_example_table, with_server, with_test_clock,
}

with scenarios

test "a cooling piece that's found to be thinner keeps the cooling time that it had" {
  with_example_table(() => {
    load("ann", 50, "block")
    load("bo", 12)
    advance(14_400 + 10_000)
    expect correct(1, mm: 12) == "OK soak=3600 cool=129600"
    expect first_wait() == "cooling owner=ann label=block mm=12 total=129600 left=119600"
    for _ in 0..2 { expect correct(2, mm: 5) == "OK soak=1800 cool=14400" }

    advance(119_600)
    expect first_wait() == "unloading"
    expect send("sam", "NEXT {token} 1") == "OK cycle=2"
    expect refusal("sam", "CORRECT {token} 2 1 5") == "no_piece"
  })
}

test "neither a wrong thickness nor another table lets a correction release hot glass" {
  with_example_table(() => {
    load("ann", 50, "block")
    advance(22_000)
    expect correct(1, mm: 4) == "OK soak=1800 cool=129600"
    expect first_wait() == "cooling owner=ann label=block mm=4 total=129600 left=122000"
    expect refusal("sam", "NEXT {token} 1") == "still_hot"
    expect correct(1, mm: 45) == "OK soak=14400 cool=129600"

    close("sam")
    restart_after(:kill, soak_table: "50 240\n")
    expect correct(1, mm: 50) == "OK soak=14400 cool=129600"
    expect send("bo", "LIST").lines()[0] == "OK cycle=1 ready=no ready_in=122000 pieces=1"
  })
}

test "a cooling oven waits for a piece that's found to be thicker, and marks its short soak" {
  with_example_table(() => {
    load("ann", 2, "vase")
    advance(1_860)
    for _ in 0..2 {
      expect correct(1, mm: 25) == "OK soak=7200 cool=36000 short_soak=yes"
    }

    expect refusal("bo", "OPEN bo") == "cooling"

    close("sam")
    restart_after(each(:kill, :power_cut))
    expect send("bo", "STATUS") == """
      OK cycle=1 phase=cooling pieces=1 soak_left=0 waiting=1
      cooling owner=ann label=vase mm=25 total=36000 left=35940
      """
    vase = "piece number=1 owner=ann label=vase mm=25 soak_left=0 cool=36000 short_soak=yes"
    expect send("bo", "LIST") == "OK cycle=1 ready=no ready_in=35940 pieces=1\n{vase}"
    advance(35_940)
    expect send("bo", "LIST") == "OK cycle=1 ready=yes ready_in=0 pieces=1\n{vase}"

    // Each correction decides the mark afresh.
    expect correct(1, mm: 12) == "OK soak=3600 cool=36000 short_soak=yes"
    expect correct(1, mm: 6) == "OK soak=1800 cool=36000"
    expect send("bo", "LIST").ends_with(" mm=6 soak_left=0 cool=36000")
  })
}

test "a cooling piece that's too thick for the table can be corrected once a row covers it" {
  with_example_table(() => {
    load("ann", 6, "slab")
    advance(2_000)
    expect correct(1, mm: 60) == "too_thick"
    expect correct(1, mm: 50) == "OK soak=14400 cool=129600 short_soak=yes"

    close("sam")
    restart_after(:kill, soak_table: "{example_table}75 480 4320\n")
    expect correct(1, mm: 60) == "OK soak=28800 cool=259200 short_soak=yes"
    expect first_wait() == "cooling owner=ann label=slab mm=60 total=259200 left=259000"
  })
}

test "two swapped thicknesses can be put right, even if the first correction starts the cooling" {
  with_example_table(() => {
    load("ann", 50, "bead")
    load("ann", 5, "block")
    advance(2_000)
    expect correct(1, mm: 5) == "OK soak=1800 cool=7200"
    expect correct(2, mm: 50) == "OK soak=14400 cool=129600 short_soak=yes"
    expect send("bo", "LIST") == """
      OK cycle=1 ready=no ready_in=129600 pieces=2
      piece number=1 owner=ann label=bead mm=5 soak_left=0 cool=7200
      piece number=2 owner=ann label=block mm=50 soak_left=0 cool=129600 short_soak=yes
      """
  })
}

test "a correction can't send a cooling oven back to the soak, or count its cooling as a soak" {
  (rows, cool) = each((example_table, 14_400), ("6 30\n12 60\n", 0))
  with_test_clock(soak_table: rows, () => {
    load("ann", 6)
    advance(each(1_800, 3_600, 100_000))
    expect correct(1, mm: 12) == "OK soak=3600 cool={cool} short_soak=yes"
    expect status("phase") == "cooling" and status("soak_left") == "0"
    expect send("bo", "OPEN bo") == "ERR cooling the oven is cooling, so wait for the next cycle"
  })
}

test "a correction that's too late to hold the glass says to keep the oven shut" {
  with_example_table(() => {
    load("ann", 2, "vase")
    advance(16_199)
    expect first_wait() == "unloading"
    before = send("bo", "STATUS\nLIST")
    expect send("sam", "CORRECT {token} 1 1 12")
      == "ERR cooling the glass was called ready but hasn't cooled long enough for that thickness, so keep the oven shut"
    expect send("bo", "STATUS\nLIST") == before

    advance(1)
    expect correct(1, mm: 12) == "OK soak=3600 cool=14400 short_soak=yes"
    expect first_wait() == "unloading"
  })
}

test "a correction can't take back that the glass may come out" {
  with_example_table(() => {
    key = open("ann")
    expect send("ann", "PIECE {key} 6 cup") == "OK soak=1800"
    advance(3_600)
    expect send("ann", "CLOSE {key}") == "OK"
    advance(7_200)
    expect correct(1, mm: 12) == "cooling"
    expect first_wait() == "unloading"

    advance(7_200)
    expect correct(1, mm: 12) == "OK soak=3600 cool=14400"
    expect first_wait() == "unloading"
  })
}

test "a restart doesn't forget the cooling since the glass became ready" {
  with_server(soak_table: "6 1 1\n12 1 2\n20 2 3\n", () => {
    load("ann", 6)
    wait(220s)
    restart_after(:kill)
    expect correct(1, mm: 12) == "OK soak=60 cool=120"
    expect correct(1, mm: 20) == "cooling"
  })
}

test "a restart loses about 10 seconds at most, even of glass that had no cooling time" {
  with_server(soak_table: "6 1\n", () => {
    load("ann", 6)
    wait(60s + 120s + 12s)
    restart_after(each(:power_cut, :shutdown), soak_table: "6 1 2\n")
    expect correct(1, mm: 6) == "OK soak=60 cool=120"
  })
}

test "a correction that's sent again in the next cycle changes nobody else's piece" {
  with_example_table(() => {
    load("ann", 50, "bead")
    request = "CORRECT {token} 1 1 5"
    expect send("sam", request) == "OK soak=1800 cool=7200"
    advance(9_000)
    expect send("sam", "NEXT {token} 1") == "OK cycle=2"
    load("bo", 50, "block")

    expect refusal("sam", request) == "wrong_cycle"
    for cycle in ["3", "two"] {
      expect refusal("sam", "CORRECT {token} {cycle} 1 5") == "wrong_cycle"
    }

    expect refusal("sam", "CORRECT {token} 1 5") == "usage"
    expect send("bo", "LIST").lines()[1..]
      == ["piece number=1 owner=bo label=block mm=50 soak_left=14400 cool=129600"]
    expect send("sam", "CORRECT {token} 2 1 25") == "OK soak=7200 cool=36000"
  })
}

test "a correction that races with NEXT replies with its own piece's times, or is refused" {
  with_example_table(() => {
    load("ann", 50)
    advance(144_000)
    (next, corrected) = simulate(
      only: [],
      () => tasks.all(() => send("kit", "NEXT {token} 1"), () => correct(1, mm: 5)),
    )
    expect next == "OK cycle=2"
    expect corrected is "OK soak=1800 cool=129600" | "wrong_cycle"
  })
}

test "when a cooling piece is corrected twice at once, each reply has the time that it gave" {
  with_example_table(() => {
    load("ann", 12)
    load("bo", 50)
    advance(14_400)
    (thinner, thicker) = simulate(
      only: [],
      () => tasks.all(() => send("kit", "CORRECT {token} 1 1 5"), () => correct(1, mm: 25)),
    )
    expect thicker == "OK soak=7200 cool=36000"
    expect (thinner, send("cy", "LIST").contains(" mm=5 ")) is ("OK soak=1800 cool=14400", false)
      | ("OK soak=1800 cool=36000", true)
  })
}
