// Opening a session, declaring pieces and closing it.
import tasks
import server/scenarios { close, count_writes_containing, wait, write_bytes }
import ./helpers {
  advance, load, open, outcome, refusal, restart_after, send, status, with_server, with_test_clock,
}

with scenarios

test "only a session's key closes it, and that key then stops working, and never reaches the disk" {
  with_server(() => {
    key = open("ann")
    expect refusal("bo", "OPEN ann") == "already_open"
    expect refusal("bo", "CLOSE ann") == "no_session"
    expect send("ann", "PIECE {key} 7 vase") == "OK soak=120"
    expect refusal("ann", "PIECE {key} 26 slab") == "too_thick"
    expect send("ann", "CLEAR {key}") == "OK"
    expect send("ann", "CLOSE {key}") == "OK"
    expect refusal("ann", "PIECE {key} 7 vase") == "no_session"

    // A late repeat of the CLOSE doesn't end her next session.
    expect open("ann") != key
    expect refusal("ann", "CLOSE {key}") == "no_session"
    expect count_writes_containing(key) == 0
  })
}

test "once cooling has started, sessions and pieces are refused, even after a power cut" {
  with_server(() => {
    load("ann", 6)
    wait(60s)
    expect refusal("bo", "OPEN bo") == "cooling"
    restart_after(:power_cut)
    expect refusal("cy", "OPEN cy") == "cooling"
    expect refusal("cy", "PIECE key 6 cup") == "cooling"
  })
}

test "a session outlasts a dropped connection, half a CLOSE, a long silence and a power cut" {
  with_server(() => {
    key = open("ann")
    expect send("ann", "PIECE {key} 6 cup") == "OK soak=60"
    _ = write_bytes("ann", "CLOSE {key}", 1s)
    close("ann")
    wait(48h, jumps: 10)
    restart_after(:power_cut)
    expect send("ann again", "PIECE {key} 6 saucer") == "OK soak=60"
  })
}

test "when several people open the same name at once, one of them gets it" {
  with_server(() => {
    replies = simulate(only: [], () => tasks.map_index(3, i => outcome("client-{i}", "OPEN ann")))
    expect replies.count(reply => reply.starts_with("OK key=")) == 1
    expect replies.count(reply => reply == "already_open") == 2
  })
}

test "a piece that races with its session's CLOSE is either refused or waited for" {
  with_test_clock(() => {
    key = open("ann")
    expect send("ann", "PIECE {key} 6 cup") == "OK soak=60"
    advance(60)
    (closed, added) = simulate(
      only: [],
      () => tasks.all(
        () => send("ann", "CLOSE {key}"),
        () => outcome("helper", "PIECE {key} 25 vase"),
      ),
    )
    expect closed == "OK"
    expect (added, status("phase"), status("soak_left")) is ("OK soak=300", "soaking", "300")
      | ("cooling", "cooling", "0")
  })
}

test "names that differ in case are different people" {
  with_server(() => {
    key = open("ann")
    _ = open("Ann")
    expect send("ann", "CLOSE {key}") == "OK"
    expect refusal("bo", "OPEN Ann") == "already_open"
  })
}

test "a session can't have a name that a steward couldn't read from the status" {
  with_server(() => {
    _ = open("ann")
    name = each("ann\u{200b}", "\u{feff}ann", "a\u{ad}nn", "\u{3164}", "\u{2800}")
    expect refusal("bo", "OPEN {name}") == "bad_name"
  })
}

test "a piece keeps its soak when the server restarts with another table" {
  with_test_clock(() => {
    load("ann", 25)
    restart_after(:shutdown, soak_table: "25 1\n")
    expect send("bo", "SOAK 25") == "OK soak=60"
    expect status("soak_left") == "300"
  })
}
