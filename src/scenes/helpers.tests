// What the scenes share. A scene runs the real main on a simulated network, disk and clock.
import server/scenarios { close, kill, power_loss, send_sigterm, start, write_bytes, write_file }
import ../main

// ## Starting the server

pub const token = "6f1c0d7e94b2a3588c07d1e2f3a4b5c6"  // Sam's, who is a steward.

// Soaks of a few minutes, and no cooling times.
const quick_table = "6 1\n12 2\n25 5\n"

// The rows of soak-table.example.
pub const example_table = "6 30 120\n12 60 240\n19 90 420\n25 120 600\n50 240 2160\n"

pub const table_file = "soak.txt"
pub const command_line: Text = "--listen 127.0.0.1:8090 --soak-table {table_file}"

pub fn with_server(
  flags: List<Str> = [],
  stewards: Str = "sam:{token}",
  soak_table: [u8] = quick_table,
  scene: fn(),
) {
  variable = "STEWARDS={stewards}"
  scenarios.run(
    main.main,
    settings: [variable[..]] + command_line.words().list() + flags,
    files: [(table_file, soak_table)],
    scene,
  )
}

pub fn with_test_clock(stewards: Str = "sam:{token}", soak_table: [u8] = quick_table, scene: fn()) {
  with_server(["--test-clock"], stewards, soak_table, scene)
}

// It has the test clock too.
pub fn with_example_table(scene: fn()) { with_test_clock(soak_table: example_table, scene) }

// Ann's bead soaks for a minute and cools for two, on the real clock.
pub fn with_bead_in(scene: fn()) {
  with_server(soak_table: "6 1 2\n", () => {
    load("ann", 3, "bead")
    scene()
  })
}

// For a scene that starts the server itself, with `command_line`.
pub fn with_stopped_server(soak_table: [u8] = quick_table, scene: fn()) {
  scenarios.run(main.main, autostart: false, files: [(table_file, soak_table)], scene)
}

pub type Stop = shutdown | kill | power_cut

// The server comes back with the same settings, and the same table unless it's given another.
pub fn restart_after(stop: Stop, soak_table: Str? = none) {
  match stop {
    :shutdown => send_sigterm()
    :kill => kill()
    :power_cut => power_loss()
  }

  if soak_table is some(rows) { write_file(table_file, rows) }
  start([])
}

// ## Requests and replies

// Sends a request on the named connection, and opens that if it has to. Returns the reply, which is
// empty if there wasn't one.
pub fn send(connection: Str, request: Str) -> Text {
  reply = write_bytes(connection, "{request}\n", 10s)
  if reply.is_closed() { close(connection) }
  reply.bytes().utf8_lossy().trim_end()
}

// Sends a request that has to be refused, and returns the error's word.
pub fn refusal(connection: Str, request: Str) -> Text {
  reply = send(connection, request)
  error_in(reply) else panic("no error in {reply}")
}

// Sends a request that may go either way. Returns the error's word, or else the whole reply.
pub fn outcome(connection: Str, request: Str) -> Text {
  reply = send(connection, request)
  error_in(reply) else reply
}

// Returns the word after ERR, or none if the reply isn't an error.
pub fn error_in(reply: Str) -> Text? {
  ["ERR", word, ..] = reply.words().list() else return none
  word
}

pub fn key_in(reply: Str) -> Text {
  reply.strip_prefix("OK key=") else panic("no key in {reply}")
}

// ## What people do

// The connection is named after the person. Returns the session's key.
pub fn open(owner: Str) -> Text { key_in(send(owner, "OPEN {owner}")) }

// Opens a session, puts one piece in, and closes it.
pub fn load(owner: Str, thickness: Int, label: Str = "cup") {
  key = open(owner)
  expect send(owner, "PIECE {key} {thickness} {label}").starts_with("OK soak=")
  expect send(owner, "CLOSE {key}") == "OK"
}

// Sam corrects a piece of cycle 1. Returns the outcome.
pub fn correct(number: Int, mm: Int) -> Text { outcome("sam", "CORRECT {token} 1 {number} {mm}") }

// It connects afresh each time, so it works after a restart too.
pub fn advance(seconds: Int) {
  expect send("clock", "ADVANCE {seconds}") == "OK"
  close("clock")
}

// ## What an onlooker sees

// Returns the first number or word of that name in the status.
pub fn status(field: Str) -> Text {
  reply = send("onlooker", "STATUS")
  reply.words().filter_map(word => word.strip_prefix("{field}=")).first() else panic("got {reply}")
}

// Returns the first thing that the oven is waiting for.
pub fn first_wait() -> Text { send("onlooker", "STATUS").lines()[1] }

pub fn list_summary() -> Text { send("onlooker", "LIST").lines()[0] }

// Returns the seconds that are left of the two minutes that Ann's bead has to cool.
pub fn bead_cooling_left() -> Int {
  line = first_wait()
  left = line.strip_prefix("cooling owner=ann label=bead mm=3 total=120 left=")
  left?.to_int() else panic("got {line}")
}
