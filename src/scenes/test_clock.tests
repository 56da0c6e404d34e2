// The clock that only ADVANCE moves.
import server/scenarios { run_command, send_sigterm, wait }
import ./helpers {
  advance, command_line, load, refusal, restart_after, status, with_server, with_test_clock,
}

with scenarios

test "the test clock moves only when it's told to, and is saved" {
  with_test_clock(() => {
    load("ann", 6)
    wait(2m)
    advance(59)
    restart_after(:power_cut)
    expect status("soak_left") == "1"
    advance(1)
    expect status("phase") == "cooling"
  })
}

test "the test clock doesn't go back or run out" {
  with_test_clock(() => {
    for time in ["-1", "1.5", "31536000001", "9223372036854775807"] {
      expect refusal("test", "ADVANCE {time}") == "bad_time"
    }

    advance(31_536_000_000)
    expect refusal("test", "ADVANCE 1") == "bad_time"
  })
}

test "a real oven can't be hurried, even by starting it again with the test clock" {
  with_server(() => {
    load("ann", 6)
    expect refusal("bo", "ADVANCE 60") == "real_clock"
    expect status("phase") == "soaking"

    send_sigterm()
    attempt = run_command("{command_line} --test-clock")
    expect attempt.exit_code == 2 and attempt.stderr.contains("always with --test-clock, or never")
  })
}
