// Carries out a request, and words its reply. A change gets its reply only once it's on disk.
import net
import server/auth_throttle
import server/config
import server/saved_state
import ./change { Change }
import ./contents
import ./oven_clock { OvenClock }
import ./protocol { Request, StewardCommand }
import ./refusal { Refusal }
import ./session_key
import ./soak_table { Millimeters, SoakTable }
import ./state { State, database }
import ./status

// What the server was started with.
pub data Studio { soaks: SoakTable, clock: OvenClock, stewards: config.Tokens }

pub fn run(request: Request, studio: Studio, socket: net.Conn) -> Text {
  // **It saves only the change that was asked for,** and at most once.
  claim before state.save_and_read(change, clock, _) {
    asks_for(request, change, studio.soaks) and clock == studio.clock
  }

  claim state.save_and_read.calls.size <= 1

  // **Only a steward takes over a session, corrects a piece or starts the next cycle.**
  claim before state.save_and_read(change, _, _) {
    if change is :take_over(_, _) | :correct(_, _) | :next_cycle(_) {
      request is :steward(token, _)
        and auth_throttle.verify_token_text(socket, token, studio.stewards) returned :valid(_)
    }
  }

  // **A session gets a newly made key,** and the reply has that key.
  claim before state.save_and_read(change, _, _) {
    if change is :open(_, hash) | :take_over(_, hash) {
      any session_key.generate returned key { session_key.hash(key) == hash }
    }
  }

  claim if succeeds and request is :open(_) | :steward(_, :take_over(_)) {
    session_key.generate.calls.size == 1
      and any session_key.generate returned key { result == "OK key={key}" }
  }

  // **A status is of the oven that's on disk.**
  claim before status.report(oven, _) {
    any saved_state.Database<State>.state(_) returned saved { identical(saved.oven, oven) }
  }

  claim if succeeds and request is :status { status.report returned result }

  // So is a list.
  claim before contents.report(oven, _, owner) {
    request == :list(owner)
      and any saved_state.Database<State>.state(_) returned saved { identical(saved.oven, oven) }
  }

  claim if succeeds and request is :list(_) { contents.report returned result }

  // **A change gets OK only once it has been saved.**
  claim if succeeds and request is not :status | :list(_) | :soak(_) | :cool(_) {
    state.save_and_read returned _
  }

  // **A mistyped piece gets its error only once that has been saved,** if its key opens a session.
  claim if request is :mistyped_piece(_, _) { fails }
  claim if request is :mistyped_piece(key, reason) and fails Refusal(given) {
    given == reason
      and (state.save_and_read returned _
        or any saved_state.Database<State>.state(_) returned saved { not saved.oven.accepts(key) })
  }

  match request {
    :status => {
      saved = database.state()
      status.report(saved.oven, studio.clock.now(saved.oven))
    }
    :list(owner) => {
      saved = database.state()
      contents.report(saved.oven, studio.clock.now(saved.oven), owner)
    }
    :soak(thickness) => {
      soak = studio.soaks.soak_for(thickness) else fail Refusal.too_thick
      "OK soak={soak.seconds()}"
    }
    :cool(thickness) => {
      cool = studio.soaks.cool_for(thickness) else fail Refusal.too_thick
      "OK cool={cool.seconds()}"
    }
    :open(owner) => {
      key = session_key.generate()
      state.save(:open(owner, session_key.hash(key)), studio.clock)
      "OK key={key}"
    }
    :piece(key, thickness, label) => {
      change = Change.add_piece(key, label, thickness, studio.soaks)
      soak = state.save_and_read(change, studio.clock, oven => oven.newest_piece().soak)
      "OK soak={soak.seconds()}"
    }
    :mistyped_piece(key, reason) => {
      // Any other key has nothing to save, so it gets its error even if the disk is failing.
      if database.state().oven.has_session_with(key) {
        state.save(:refuse_mistyped_piece(key), studio.clock)
      }

      fail reason
    }
    :clear(key) => {
      state.save(:clear_refusals(key), studio.clock)
      "OK"
    }
    :close(key) => {
      state.save(:close(key), studio.clock)
      "OK"
    }
    :advance(time) => {
      state.save(:skip(time), studio.clock)
      "OK"
    }
    :steward(token, command) => match auth_throttle.verify_token_text(
      socket, token, studio.stewards,
    ) {
      :valid(steward) => run_as_steward(steward, command, studio)
      :invalid => fail Refusal.denied
      :try_later => fail Refusal.throttled
    }
  }
}

spec fn asks_for(request: Request, change: Change, table: SoakTable) -> Bool {
  match request {
    :status | :list(_) | :soak(_) | :cool(_) => false
    :open(owner) => change is :open(name, _) and name == owner
    :piece(key, thickness, label) => change == :add_piece(key, label, thickness, table)
    :mistyped_piece(key, _) => change == :refuse_mistyped_piece(key)
    :clear(key) => change == :clear_refusals(key)
    :close(key) => change == :close(key)
    :advance(time) => change == :skip(time)
    :steward(_, :take_over(owner)) => change is :take_over(name, _) and name == owner
    :steward(_, :correct(correction)) => change == :correct(correction, table)
    :steward(_, :next_cycle(finished)) => change == :next_cycle(finished)
  }
}

fn run_as_steward(steward: Str, command: StewardCommand, studio: Studio) -> Text {
  match command {
    :take_over(owner) => {
      key = session_key.generate()
      state.save(:take_over(owner, session_key.hash(key)), studio.clock)
      Log.line("steward {steward} took over the session of {owner}")
      "OK key={key}"
    }
    :correct(correction) => {
      change = Change.correct(correction, studio.soaks)
      piece = state.save_and_read(change, studio.clock, oven => copy oven.piece(correction.number))
      Log.line("steward {steward} corrected piece {correction.number} to {correction.thickness} mm")
      mark = contents.short_soak_mark(piece)
      "OK soak={piece.soak.seconds()} cool={piece.cool.seconds()}{mark}"
    }
    :next_cycle(finished) => {
      state.save(:next_cycle(finished), studio.clock)
      cycle = finished + 1
      Log.line("steward {steward} started cycle {cycle}")
      "OK cycle={cycle}"
    }
  }
}
