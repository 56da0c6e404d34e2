// Reads the stewards from STEWARDS.
//
// The library takes tokens that can be guessed or can't be sent, and keeps only their hashes. So
// this finds the tokens in the setting too, in order to check them.
import error
import json
import settings
import server/config
import ./protocol

const min_token_size = 16
const max_token_size = 256  // This leaves room on a request's line for the rest of a TAKEOVER.

pub fn load() -> config.Tokens {
  // **Every token that was found is long enough, and can be sent.**
  claim if succeeds {
    any find_tokens returned found {
      found is some(tokens)
        and every token in tokens { 16 <= token.size <= 256 and protocol.is_one_word(token) }
    }
  }

  // **There's a steward,** or nobody could start the next cycle.
  claim if succeeds {
    any config.Tokens.names(listed) returned names { identical(listed, result) and names.size > 0 }
  }

  found = find_tokens()
  if found is some(tokens) and not tokens.all(token => is_usable(token)) {
    fail config.invalid(
      "STEWARDS",
      "each token has to be one word of {min_token_size} to {max_token_size} bytes",
    )
  }

  // The library's own messages suggest a setting with no stewards.
  stewards = config.tokens_from_env("STEWARDS") catch _ { fail unusable_setting() }
  if stewards.names().is_empty() { fail unusable_setting() }
  if found is none {
    fail config.invalid("STEWARDS", "its tokens couldn't be checked")
  }

  stewards
}

fn unusable_setting() -> error.Error {
  config.invalid(
    "STEWARDS",
    "it has to list at least one steward, as name:token pairs separated by commas, in UTF-8. A name has 1 to 255 bytes, with no line breaks and no spaces around it, and no token can be repeated. For a token with a quote or a comma, use the JSON form, \{\"TOKEN\":\"name\"}, and write any } as \\u007d",
  )
}

fn is_usable(token: Str) -> Bool {
  min_token_size <= token.size <= max_token_size and protocol.is_one_word(token)
}

// The setting is a JSON object that maps each token to a name, or else name:token pairs. Returns
// none if it's neither.
fn find_tokens() -> List<Text>? {
  secret = try settings.secret("STEWARDS")
  listed = secret.expose()
  if listed.trim().starts_with("\{") {
    document = json.parse(listed) catch _ { return none }
    members = try document.root().as_object()
    return members.map(member => copy member.name)
  }

  var tokens = List<Text>()
  for pair in listed.split(',') { tokens.push(try pair.cut(':').1) }
  tokens
}
