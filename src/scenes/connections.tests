// How lines are read, and when a connection ends.
import server/scenarios { checkpoint, send_sigterm, set_disk_fault, wait, write_bytes }
import ./helpers {
  list_summary, open, refusal, send, with_example_table, with_server, with_test_clock,
}

with scenarios

test "a line that isn't a command closes the connection, and the lines after it aren't run" {
  with_server(() => {
    reply = write_bytes("stranger", "HELLO\nSOAK 1\n", 1s)
    expect reply.bytes() == "ERR unknown that isn't a command\n" and reply.is_closed()
    expect refusal("flood", "a".repeat(1_025)) == "too_long"
  })
}

test "a line may have 1,024 bytes before its ending, and a longer one leaves no trace" {
  with_example_table(() => {
    key = open("ann")
    request = "PIECE {key} 6 cup"
    expect send("ann", "{request.pad_end(1_024)}\r") == "OK soak=1800"
    expect refusal("ann", "{request.pad_end(1_025)}\r") == "too_long"
    expect list_summary().ends_with(" pieces=1")
    expect send("ann", "CLOSE {key}") == "OK"
  })
}

test "a shutdown doesn't wait for an idle client" {
  with_server(() => {
    expect send("ann", "SOAK 1") == "OK soak=60"
    since = checkpoint()
    send_sigterm()
    expect since.exit_codes() == [0]
    expect checkpoint().at - since.at < 1000
  })
}

test "a connection is closed after a silent hour, and its session stays open" {
  with_test_clock(() => {
    key = open("ann")
    unfinished = each("", "CLOSE {key}")
    _ = write_bytes("ann", unfinished, 1s)
    wait(1h - 10s, jumps: 10)
    expect not write_bytes("ann", "", 1s).is_closed()

    goodbye = write_bytes("ann", "", 20s)
    expect goodbye.is_closed() and goodbye.bytes().is_empty()
    expect send("ann again", "CLOSE {key}") == "OK"
  })
}

test "a request starts the silent hour again" {
  with_test_clock(() => {
    for _ in 0..3 {
      expect send("ann", "SOAK 1") == "OK soak=60"
      wait(50m, jumps: 10)
    }
  })
}

// A CLOSE by itself would be refused if it ran, so only one behind a CLEAR could end the session.
test "neither a CLEAR nor a CLOSE runs behind a PIECE that was refused" {
  with_server(() => {
    key = open("ann")
    piece = each("26 slab", "6.5 cup", "25 blue vase")
    behind = each("CLOSE {key}", "CLEAR {key}\nCLOSE {key}")
    reply = write_bytes("ann", "PIECE {key} {piece}\n{behind}\n", 10s)
    expect reply.bytes().starts_with("ERR ") and reply.is_closed()
    expect reply.bytes().utf8_lossy().lines().size == 1
    expect send("ann again", "PIECE {key} 25 vase") == "OK soak=300"
  })
}

test "a CLOSE doesn't run behind a PIECE that couldn't be saved" {
  with_server(() => {
    key = open("ann")
    set_disk_fault(:full)
    reply = write_bytes("ann", "PIECE {key} 25 vase\nCLOSE {key}\n", 10s)
    expect reply.bytes() == "ERR down that may not have been saved, so check the status\n"
    expect reply.is_closed()

    set_disk_fault(:ok)
    expect send("ann again", "PIECE {key} 25 vase") == "OK soak=300"
  })
}
