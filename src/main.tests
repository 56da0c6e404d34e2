// These tests run the real main on a simulated network, disk and clock.
import server/scenarios { checkpoint, run_command, send_sigterm, write_bytes }

with scenarios

const arguments: List<Text> = ["--listen", "127.0.0.1:8090", "--soak-table", "soak.txt"]

fn with_server(scene: fn()) {
  scenarios.run(
    main,
    settings: arguments.map(argument => argument[..]),
    files: [("soak.txt", "6 1\n12 2\n25 5\n")],
    scene,
  )
}

// Sends a request on the named connection, which stays open. Returns the reply, which is empty if
// there wasn't one.
fn send(connection: Str, request: Str) -> Text {
  write_bytes(connection, "{request}\n", 10s).bytes().utf8_lossy().trim_end()
}

// Returns the word that says why a request was refused, or else the whole reply.
fn refusal(connection: Str, request: Str) -> Text {
  reply = send(connection, request)
  ["ERR", reason, ..] = reply.words().list() else return reply
  reason
}

// ## Starting, stopping and connections

test "anyone can look up a soak" {
  with_server(() => {
    expect send("ann", "SOAK 7") == "OK soak=120"
    expect refusal("ann", "SOAK 26") == "too_thick"
    expect send("ann", "soak 25\r") == "OK soak=300"
  })
}

test "a line that isn't a command closes the connection, and the lines after it aren't run" {
  with_server(() => {
    reply = write_bytes("stranger", "HELLO\nSOAK 1\n", 1s)
    expect reply.bytes() == "ERR unknown that isn't a command\n" and reply.is_closed()
    expect refusal("flood", "a".repeat(1_025)) == "too_long"
  })
}

test "the server doesn't start without a good soak table" {
  scenarios.run(main, autostart: false, files: [("slip.txt", "6 30\n12 6\n")], () => {
    slip = run_command("--listen 127.0.0.1:8090 --soak-table slip.txt")
    expect slip.exit_code == 2 and slip.stderr.contains("line 2 has a shorter soak")
    expect run_command("--listen 127.0.0.1:8090 --soak-table missing.txt").exit_code == 2
  })
}

test "a shutdown doesn't wait for an idle client" {
  with_server(() => {
    expect send("ann", "SOAK 1") == "OK soak=60"
    since = checkpoint()
    send_sigterm()
    expect since.exit_codes() == [0]
    expect checkpoint().at - since.at < 1000
  })
}
