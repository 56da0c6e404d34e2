// A rule that allows too much is proved too, so these show that each one refuses a bad change.
import ./correction { Correction }
import ./names { Name }
import ./session_key
import ./soak_table { Millimeters }

fn broken_rule(before: State, after: State) -> Text? {
  var tx = saved_state.fake_tx("", Moment.epoch())
  saved_state.run_rules(before, after, edit tx)
  (tx.broken_rule?.text()).map(line => copy Str(line))
}

// Each person opens a session, and each label goes in at time zero for a soak of 30 minutes.
fn saved(loading: [Name] = [], labels: [Name] = [], now: Duration = 0s, cycle: Int = 1) -> State {
  var oven = Oven()
  while oven.cycle < cycle {
    oven.load(["earlier"])
    oven.advance_to(oven.now + 30m)
    oven.start_next_cycle(oven.cycle)
  }

  oven.load(labels)
  for owner in loading { oven.open(owner, session_key.hash(owner)) }
  oven.advance_to(now)
  State { oven }
}

fn Oven.load(edit self, labels: [Name], rows: Str = "6 30") {
  key = session_key.hash("loader")
  @open("loader", key)
  for label in labels { @add_piece(key, label, 6, soak_table.parse(rows)) }
  @close(key)
}

fn Oven.correct_piece(edit self, number: Int, thickness: Millimeters, rows: Str) {
  @correct(Correction { cycle: 1, number, thickness }, soak_table.parse(rows))
}

test "time can't go back" {
  expect broken_rule(saved(now: 2us), saved(now: 1us)) == "the oven's time never goes back"
}

test "a piece can't be dropped, swapped or reordered" {
  labels: List<Name> = each([], ["cup"], ["vase"], ["cup", "bowl"], ["vase", "cup"])
  expect broken_rule(saved(labels: ["cup", "vase"]), saved(labels: labels))
    == "no piece is forgotten during its cycle"
}

test "a piece can't be given another owner or time of entry" {
  (owner, entered): (Name, Duration) = each(("ann", 0s), ("loader", 1us))
  var after = saved(now: entered)
  after.oven.open(owner, session_key.hash(owner))
  after.oven.add_piece(session_key.hash(owner), "cup", 6, soak_table.parse("6 30"))
  expect broken_rule(saved(labels: ["cup"]), after) == "no piece is forgotten during its cycle"
}

test "one piece may be corrected, but nothing else may change with it" {
  before = saved(["ann"], ["cup", "vase", "jug"])
  rows = "12 60 240"
  var after = copy before
  after.oven.correct_piece(2, thickness: 12, rows: rows)
  expect broken_rule(before, after) is none

  match each("earlier piece", "later piece", "new piece", "session") {
    "earlier piece" => after.oven.correct_piece(1, thickness: 12, rows: rows)
    "later piece" => after.oven.correct_piece(3, thickness: 12, rows: rows)
    "new piece" => after.oven.load(["bowl"])
    else => after.oven.close(session_key.hash("ann"))
  }

  expect broken_rule(before, after) == "a correction changes one piece and no session"
}

test "a piece can't be given a head start" {
  expect broken_rule(saved(labels: ["cup"]), saved(labels: ["cup", "vase"])) is none
  expect broken_rule(saved(labels: ["cup"]), saved(labels: ["cup", "vase"], now: 1us))
    == "a soak starts as its piece is saved"
}

test "a session can't open once the last soak has ended, even if that hadn't been saved" {
  before = saved(labels: ["cup"])
  expect broken_rule(before, saved(["ann"], ["cup"], now: 30m - 1us)) is none
  expect broken_rule(before, saved(["ann"], ["cup"], now: 30m))
    == "nothing gets into a cooling oven"
}

test "a piece can't get into a cooling oven" {
  var after = saved(["ann"], ["cup"], now: 30m)
  after.oven.add_piece(session_key.hash("ann"), "late", 6, soak_table.parse("6 30"))
  after.oven.close(session_key.hash("ann"))
  expect broken_rule(saved(labels: ["cup"], now: 30m), after) == "nothing gets into a cooling oven"
}

test "a correction can't send a cooling oven back to the soak" {
  before = saved(labels: ["cup"])
  var after = copy before
  after.oven.correct_piece(1, thickness: 12, rows: "12 60")
  expect broken_rule(before, State { oven: after.oven.at(30m - 1us) }) is none
  expect broken_rule(before, State { oven: after.oven.at(30m) })
    == "a cooling oven doesn't go back to the soak"
}

test "a piece can't be let off its soak before cooling has started" {
  var after = saved(labels: ["cup"], now: 30m)
  after.oven.correct_piece(1, thickness: 12, rows: "12 60")
  var before = saved(labels: ["cup"])
  expect broken_rule(before, after) is none

  before.oven.correct_piece(1, thickness: 12, rows: "12 60")
  expect broken_rule(before, after) == "only a cooling oven has a piece with a short soak"
}

test "the next cycle can't start early, or be skipped" {
  next = saved(now: 30m, cycle: 2)
  expect broken_rule(saved(labels: ["cup"]), next) is none

  var unsoaked = saved(now: 1us)
  unsoaked.oven.load(["cup"])
  rule = "the next cycle starts empty, and only from cooling"
  for before in [saved(), saved(["ann"], ["cup"]), unsoaked] {
    expect broken_rule(before, next) == rule
  }

  expect broken_rule(saved(labels: ["cup"]), saved(cycle: 3)) == rule
  expect broken_rule(saved(labels: ["cup"]), saved(labels: ["cup"], cycle: 2)) == rule
}

// A piece went in at time zero, to soak for 30 minutes and cool for an hour.
fn cooling(since: Duration?, now: Duration) -> State {
  var oven = Oven()
  oven.load(["cup"], "6 30 60")
  if since is some(time) {
    oven.advance_to(time)
    oven.start_countdown()
  }

  oven.advance_to(now)
  State { oven }
}

test "the next cycle can't start while the glass is hot" {
  expect broken_rule(cooling(40m, 40m), saved(now: 100m, cycle: 2)) is none

  rule = "the next cycle waits until every piece has cooled"
  expect broken_rule(cooling(40m, 40m), saved(now: 100m - 1us, cycle: 2)) == rule
  expect broken_rule(cooling(none, 40m), saved(now: 24h, cycle: 2)) == rule
}

test "a cooling time can be shortened only before cooling starts, even if that hadn't been saved" {
  before = cooling(none, 0s)
  var after = copy before
  after.oven.correct_piece(1, thickness: 6, rows: "6 30 59")
  expect broken_rule(before, State { oven: after.oven.at(30m - 1us) }) is none
  expect broken_rule(before, State { oven: after.oven.at(30m) })
    == "no cooling time is shortened once the oven is cooling"
}

test "a correction can't take back that the glass may come out" {
  before = cooling(40m, 40m)
  var after = copy before
  after.oven.correct_piece(1, thickness: 12, rows: "12 30 120")
  expect broken_rule(before, State { oven: after.oven.at(each(100m - 1us, 160m)) }) is none
  expect broken_rule(before, State { oven: after.oven.at(each(100m, 160m - 1us)) })
    == "glass that may come out stays that way"
}

test "the countdown can't be moved, dropped or given a head start" {
  expect broken_rule(cooling(each(none, some(40m)), 40m), cooling(40m, 50m)) is none

  rule = "the countdown is never moved or backdated"
  expect broken_rule(cooling(none, 40m), cooling(40m - 1us, 50m)) == rule
  expect broken_rule(cooling(40m, 40m), cooling(each(none, some(39m), some(41m)), 50m)) == rule
}

test "one session may end, but not two" {
  before = saved(["ann", "bo", "cy"])
  expect broken_rule(before, saved(each(["bo", "cy"], ["ann", "cy"], ["ann", "bo"]))) is none

  rest: List<Name> = each([], ["ann"], ["bo"], ["cy"], ["ann", "di", "ed"], ["di", "bo", "ed"])
  expect broken_rule(before, saved(rest)) == "a change ends or edits one session at most"
}

test "one session may get a new key, but not two" {
  before = saved(["ann", "bo", "cy"])
  var after = copy before
  after.oven.take_over("ann", session_key.hash("first"))
  expect broken_rule(before, after) is none
  after.oven.take_over(each("bo", "cy"), session_key.hash("second"))
  expect broken_rule(before, after) == "a change ends or edits one session at most"
}

test "a session can't end while it has a refused piece" {
  var before = saved(["ann"])
  key = session_key.hash("ann")
  expect before.oven.add_piece(key, "slab", 7, soak_table.parse("6 30")) fails :too_thick
  expect broken_rule(before, saved(["ann"])) is none
  expect broken_rule(before, saved()) == "a session with a refused piece stays open"
}

test "a real oven's data can't be given to the test clock" {
  expect broken_rule(State {}, State { clock_kind: :real }) is none
  expect broken_rule(State { clock_kind: :real }, each(State {}, State { clock_kind: :manual }))
    == "the kind of clock never changes"
}
