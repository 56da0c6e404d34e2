// Taking over a session, starting the next cycle, and what a wrong token is told.
import net
import tasks
import server/scenarios { checkpoint, close, wait, write_bytes }
import ./helpers {
  advance, correct, example_table, key_in, load, open, outcome, refusal, send, status, token,
  with_server, with_test_clock,
}

with scenarios

// A scene's clients are all on this machine, and only a public address is throttled. The library
// asks for the address three times, for a connection that sends one token.
fn outcome_from_afar(request: Str) -> Text {
  address = net.PeerKey { network: 7, subnet: 7, is_public: true }
  for _ in 0..3 { Net.peer_key.answer_next(some(address)) }
  answer = outcome("afar", request)
  if answer.starts_with("OK") { close("afar") }  // After an error, the server closes it.
  answer
}

test "a steward takes over an abandoned session, declares what was left in it, and closes it" {
  with_server(() => {
    since = checkpoint()
    load("bo", 6)
    old_key = open("ann")
    close("ann")
    wait(3h, jumps: 10)

    new_key = key_in(send("sam", "TAKEOVER {token} ann"))
    expect status("phase") == "soaking"
    expect refusal("ann", "CLOSE {old_key}") == "no_session"
    expect send("sam", "PIECE {new_key} 12 undeclared") == "OK soak=120"
    expect send("sam", "CLOSE {new_key}") == "OK"
    expect status("soak_left") == "120"
    expect refusal("sam", "TAKEOVER {token} ann") == "not_open"

    expect since.places_reached("steward sam took over the session of ann") == [:log]
    for secret in [token, old_key, new_key] { expect since.places_reached(secret) == [] }
  })
}

test "only a steward can take over a session" {
  with_server(() => {
    key = open("ann")
    reply = write_bytes("bo", "TAKEOVER {each("guess", key)} ann\nSTATUS\n", 1s)
    expect reply.bytes() == "ERR denied that isn't a steward's token\n" and reply.is_closed()
    expect send("ann", "CLOSE {key}") == "OK"
  })
}

test "a public address is throttled after 30 wrong tokens, which doesn't lock out a steward" {
  with_test_clock(() => {
    _ = open("ann")
    for _ in 0..30 { expect outcome_from_afar("TAKEOVER guess ann") == "denied" }
    expect outcome_from_afar("TAKEOVER guess ann") == "throttled"
    expect outcome_from_afar("CORRECT guess 1 1 6") == "throttled"
    expect outcome_from_afar("NEXT guess 1") == "throttled"
    expect outcome_from_afar("TAKEOVER {token} ann").starts_with("OK key=")

    wait(2s)
    expect outcome_from_afar("TAKEOVER guess ann") == "denied"
  })
}

test "wrong tokens from the server's own machine aren't throttled" {
  with_server(() => {
    for _ in 0..40 { expect refusal("bo", "NEXT guess 1") == "denied" }
  })
}

// The replies are exact, so none can depend on the token or on Ann's key, which differ in each run.
test "a near miss at a key or a token is told no more than a wild guess" {
  secret = each(token, "00000000000000000000000000000000")
  with_test_clock(stewards: "sam:{secret}", () => {
    key = open("ann")
    for guess in ["guess", key[..31], "{key}0", "{key[..31]}x", secret] {
      expect send("bo", "CLOSE {guess}") == "ERR no_session no open session has that key"
      expect send("bo", "CLEAR {guess}") == "ERR no_session no open session has that key"
      expect send("bo", "PIECE {guess} 26 slab") == "ERR no_session no open session has that key"
    }

    for guess in ["guess", secret[..31], "{secret}0", "{secret[..31]}x", "sam", key] {
      expect send("bo", "TAKEOVER {guess} ann") == "ERR denied that isn't a steward's token"
      expect send("bo", "CORRECT {guess} 1 1 6") == "ERR denied that isn't a steward's token"
      expect send("bo", "NEXT {guess} 1") == "ERR denied that isn't a steward's token"
    }

    expect send("bo", "OPEN ann") == "ERR already_open that name already has an open session"
    expect send("bo", "STATUS") == """
      OK cycle=1 phase=soaking pieces=0 soak_left=0 waiting=2
      session owner=ann quiet=0
      first_piece
      """
  })
}

test "when a session is closed and taken over at once, only one of those happens" {
  with_server(() => {
    key = open("ann")
    (closed, taken) = simulate(
      only: [],
      () => tasks.all(
        () => outcome("ann", "CLOSE {key}"),
        () => outcome("sam", "TAKEOVER {token} ann"),
      ),
    )
    expect (closed == "OK" and taken == "not_open")
      or (closed == "no_session" and taken.starts_with("OK key="))
  })
}

test "a steward starts the next cycle, and a repeat of that doesn't end it" {
  with_server(() => {
    load("ann", 6)
    expect refusal("sam", "NEXT {token} 1") == "not_cooling"
    wait(61s)
    expect refusal("bo", "NEXT guess 1") == "denied"
    expect refusal("sam", "NEXT {token} one") == "wrong_cycle"
    expect send("sam", "NEXT {token} 1") == "OK cycle=2"
    expect send("sam", "STATUS")
      == "OK cycle=2 phase=soaking pieces=0 soak_left=0 waiting=1\nfirst_piece"

    load("ann", 6)
    wait(61s)
    expect refusal("sam", "NEXT {token} 1") == "wrong_cycle"
    expect status("phase") == "cooling"
  })
}

test "two NEXTs that race with an OPEN start one cycle, and lose no session that was opened" {
  with_test_clock(() => {
    load("ann", 6)
    advance(60)
    requests = ["NEXT {token} 1", "NEXT {token} 1", "OPEN bo"]
    replies = simulate(only: [], () => tasks.map_index(3, i => outcome("client-{i}", requests[i])))
    expect replies[..2].sorted() == ["OK cycle=2", "wrong_cycle"]
    expect replies[2] == "cooling" or replies[2].starts_with("OK key=")
    expect status("cycle") == "2"
    expect send("onlooker", "STATUS").contains("owner=bo") == (replies[2] != "cooling")
  })
}

test "the log says once, and in order, which steward did what" {
  kits_token = "0a1b2c3d4e5f60718293a4b5c6d7e8f9"
  with_test_clock(stewards: "sam:{token},kit:{kits_token}", soak_table: example_table, () => {
    since = checkpoint()
    load("ann", 6)
    advance(1_800)
    expect correct(1, mm: 12) == "OK soak=3600 cool=14400 short_soak=yes"
    expect refusal("sam", "NEXT {token} 1") == "still_hot"
    advance(14_400)
    expect send("kit", "NEXT {kits_token} 1") == "OK cycle=2"
    expect refusal("kit", "NEXT {kits_token} 1") == "wrong_cycle"

    lines = since.log_lines().filter(line => line.contains("cooling") or line.contains("steward"))
    expect lines.join("\n") == """
      cooling has started
      steward sam corrected piece 1 to 12 mm
      steward kit started cycle 2
      """
  })
}
