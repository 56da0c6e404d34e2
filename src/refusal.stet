// Why a request was refused. The client gets "ERR", its word and its message.
pub table Refusal | message: Str {
  unknown         | "that isn't a command"
  usage           | "that command takes other arguments"
  bad_thickness   | "a thickness is a whole number of millimeters, rounded up"
  bad_name        | "a name or a label is one printable word of at most 40 bytes, with nothing invisible in a name"
  too_thick       | "the soak table has no row for glass that thick"
  cooling         | "the oven is cooling, so wait for the next cycle"
  already_open    | "that name already has an open session"
  no_session      | "no open session has that key"
  full            | "the oven has as many of those as the server can track"
  refused_piece   | "take out each piece that was refused or declare it again, then send CLEAR with your key, and then CLOSE"
  denied          | "that isn't a steward's token"
  throttled       | "too many wrong tokens came from your address, so try later"
  not_open        | "that name has no open session"
  not_cooling     | "the oven hasn't started cooling"
  still_hot       | "the glass hasn't finished cooling"
  wrong_cycle     | "that isn't the current cycle's number"
  no_piece        | "no piece in this cycle has that number"
  already_ready   | "the glass was called ready but hasn't cooled long enough for that thickness, so keep the oven shut"
  real_clock      | "the server wasn't started with --test-clock"
  bad_time        | "that takes whole seconds, up to 1,000 years in all"
}

// The protocol has one word for all that comes too late, though the advice differs.
pub fn Refusal.word(self) -> Str {
  if self is :already_ready { "cooling" } else { @name }
}
