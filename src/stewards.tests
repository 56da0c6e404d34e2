// Starts the real main with good and bad lists of stewards, in each form that STEWARDS can have.
import json
import shlex
import server/scenarios { count_writes_containing, start, start_command, write_bytes }
import ./scenes/helpers {
  command_line, example_table, open, refusal, send, token, with_server, with_stopped_server,
}

with scenarios

table Length | bytes: Int {
  tiny       | 8
  too_short  | 15
  shortest   | 16
  usual      | 32
  longest    | 256
  too_long   | 257
  huge       | 2_000
}

// Something in the middle of a token. One parser or another might treat each of these specially.
table Oddity | text: Str   | splits_word: Bool | needs_json: Bool {
  plain      | ""          | false             | false
  colon      | ":"         | false             | false
  braces     | `{}`        | false             | false
  backslash  | `\u0020`    | false             | false
  accent     | "é"         | false             | false
  wide_space | "\u{a0}"    | false             | false
  emoji      | "\u{1f525}" | false             | false
  comma      | ","         | false             | true
  quote      | `"`         | false             | true
  space      | " "         | true              | false
  tab        | "\t"        | true              | false
}

data Steward { length: Length, oddity: Oddity }
type Stewards = List<Steward> where it.size <= 3

type Form = pairs | json | spaced_json | escaped_json

fn token_of(index: Int, steward: Steward) -> Text {
  start = "{index}{steward.oddity.text}"
  start + "z".repeat(steward.length.bytes - start.size)
}

// The name is long, so that it could pass for a token.
fn setting(stewards: [Steward], form: Form) -> Text {
  name = "a_steward_of_the_studio"
  var pairs = List<Text>(), members = List<Text>()
  for index, steward in stewards {
    pairs.push("{name}:{token_of(index, steward)}")
    members.push("{json.quote(token_of(index, steward))}:{json.quote(name)}")
  }

  fits_pairs = not stewards.is_empty() and not stewards.any(steward => steward.oddity.needs_json)
  match form {
    :pairs if fits_pairs => pairs.join(",")
    :pairs | :json => "\{{members.join(",")}}"
    :spaced_json => "\n \{ {members.join(" , ")} }\n"
    :escaped_json => "\{{members.join(",").replace("z", `\u007a`).replace(" ", `\u0020`)}}"
  }
}

fn expect_start_only_with_good_tokens(stewards: [Steward], form: Form) {
  with_stopped_server(() => {
    variable = shlex.quote("STEWARDS={setting(stewards, form)}")
    server = start_command("{variable} DATA=data {command_line}")
    if stewards.is_empty() {
      expect server.wait_for_exit(1s) == 2 and count_writes_containing("") == 0
      expect server.stderr().contains("at least one steward")
      return
    }

    if stewards.any(one => one.oddity.splits_word or not (16 <= one.length.bytes <= 256)) {
      expect server.wait_for_exit(1s) == 2 and count_writes_containing("") == 0
      expect server.stderr().contains("16 to 256 bytes") and not server.stderr().contains("zz")
      return
    }

    expect server.wait_for_exit(1s) is none
    name = "a".repeat(40)
    expect write_bytes("ann", "OPEN {name}\n", 10s).bytes().starts_with("OK key=")
    for index, steward in stewards {
      reply = write_bytes("steward", "TAKEOVER {token_of(index, steward)} {name}\n", 10s)
      expect reply.bytes().starts_with("OK key=")
    }
  })
}

test "the server starts only if every token is long enough and can be sent" (
  stewards: Stewards,
  form: Form,
) {
  expect_start_only_with_good_tokens(stewards, form)
}

test "a token's size is its bytes, whatever it holds and however it's written" {
  length: Length = each(:too_short, :shortest, :longest, :too_long)
  expect_start_only_with_good_tokens([Steward { length, oddity: each(Oddity.all) }], each(Form.all))
}

test "the server doesn't start without a steward, and no message suggests that" {
  secret = "z".repeat(16)
  stewards: Text = each(`{}`, ` { } `, "", " ", "sam", ":{secret}", "sam:{secret},kit:{secret}")
  variable = each(shlex.quote("STEWARDS={stewards}"), "")
  with_stopped_server(() => {
    server = start_command("{variable} DATA=data {command_line}")
    expect server.wait_for_exit(1s) == 2 and count_writes_containing("") == 0

    message = server.stderr()
    expect message.starts_with("error: STEWARDS: it has to list at least one steward")
    expect not message.contains(`{}`) and not message.contains("zz")
  })
}

test "the server doesn't start with a token that's short or can't be sent" {
  stewards: Text = each(
    "sam:1234",
    "sam:{token[..15]}",
    "sam:{"z".repeat(257)}",
    "sam:0123456789 abcdefghij",
    "sam:{token},kit:1234",
    `{"1234":"sam"}`,
  )
  with_stopped_server(soak_table: example_table, () => {
    attempt = start_command("'STEWARDS={stewards}' DATA=data {command_line}")
    expect attempt.wait_for_exit(5s) == 2 and attempt.stdout() == ""
    expect count_writes_containing("") == 0

    // The message is exact, so it has no part of any token.
    expect attempt.stderr() == "error: STEWARDS: each token has to be one word of 16 to 256 bytes\n"
  })
}

test "a steward with the shortest or the longest token can take over the longest name" {
  secret = "z".repeat(each(16, 256))
  with_server(stewards: "sam:{secret}", () => {
    name = "a".repeat(40)
    _ = open(name)
    expect send("sam", "TAKEOVER {secret} {name}").starts_with("OK key=")
  })
}

test "a token in JSON may have half a surrogate pair, which is read as U+FFFD" {
  with_server(() => {
    start([`STEWARDS={"0123456789abc\ud800":"sam"}`])
    expect refusal("sam", "NEXT 0123456789abc\u{fffd} 1") == "not_cooling"
  })
}
