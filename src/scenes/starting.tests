// What the server needs in order to start. ../stewards.tests has the checks of STEWARDS.
import server/scenarios { remove_file, run_command }
import ./helpers {
  command_line, send, table_file, with_server, with_stopped_server, with_test_clock,
}

with scenarios

test "the server doesn't start without a good soak table" {
  with_stopped_server(soak_table: "6 30\n12 6\n", () => {
    out_of_order = run_command(command_line)
    expect out_of_order.exit_code == 2 and out_of_order.stderr.contains("line 2 has a shorter soak")

    remove_file(table_file)
    missing = run_command(command_line)
    expect missing.exit_code == 2 and missing.stderr.contains("can't read the soak table")
  })
}

test "the server doesn't start with a bad cooling time in the table, and names its line" {
  (rows, line) = each(
    ("6 30 120\n12 60", 2),
    ("6 30 120\n12 60 119", 2),
    ("6 30 120\n12 60 1000001", 2),
    ("6 30 120\n12 60 240 5", 2),
    ("6 30\n12 60 240", 2),
    ("6 30 0", 1),
  )
  with_stopped_server(soak_table: rows, () => {
    attempt = run_command(command_line)
    expect attempt.exit_code == 2 and attempt.stderr.contains("line {line} ")
  })
}

test "two rows may have the same cooling time" {
  with_server(soak_table: "6 30 120\n12 60 120\n", () => {
    expect send("ann", "COOL 12") == "OK cool=7200"
  })
}

test "a table may have a byte order mark, a comment that isn't UTF-8, and no last line ending" {
  file = concat(["\u{feff}6 30 120 # caf", [0xe9], "\r\n12 60 240"])
  with_test_clock(soak_table: file, () => {
    expect send("ann", "SOAK 6") == "OK soak=1800"
    expect send("ann", "COOL 12") == "OK cool=14400"
  })
}
