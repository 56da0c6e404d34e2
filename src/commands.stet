// Carries out a request, and words its reply. A change gets its reply only once it's on disk.
import net
import server/auth_throttle
import server/config
import ./oven_clock { OvenClock }
import ./protocol { Request, StewardCommand }
import ./refusal { Refusal }
import ./session_key
import ./soak_table { Millimeters, SoakTable }
import ./state { database }
import ./status

// What the server was started with.
pub data Studio { soaks: SoakTable, clock: OvenClock, stewards: config.Tokens }

pub fn run(request: Request, studio: Studio, socket: net.Conn) -> Text {
  match request {
    :status => {
      saved = database.state()
      status.report(saved.oven, studio.clock.now(saved.oven))
    }
    :soak(thickness) => soak_reply(studio.soaks, thickness)
    :open(owner) => {
      key = session_key.generate()
      state.save(:open(owner, session_key.hash(key)), studio.clock)
      "OK key={key}"
    }
    :piece(key, thickness, label) => {
      state.save(:add_piece(key, label, thickness, studio.soaks), studio.clock)
      soak_reply(studio.soaks, thickness)
    }
    :close(key) => {
      state.save(:close(key), studio.clock)
      "OK"
    }
    :advance(time) => {
      state.save(:skip(time), studio.clock)
      "OK"
    }
    :steward(token, command) => match auth_throttle.verify_token_text(
      socket, token, studio.stewards,
    ) {
      :valid(steward) => run_as_steward(steward, command, studio.clock)
      :invalid => fail Refusal.denied
      :try_later => fail Refusal.throttled
    }
  }
}

fn soak_reply(soaks: SoakTable, thickness: Millimeters) -> Text {
  soak = soaks.soak_for(thickness) else fail Refusal.too_thick
  "OK soak={soak.seconds()}"
}

fn run_as_steward(steward: Str, command: StewardCommand, clock: OvenClock) -> Text {
  match command {
    :take_over(owner) => {
      key = session_key.generate()
      state.save(:take_over(owner, session_key.hash(key)), clock)
      Log.line("steward {steward} took over the session of {owner}")
      "OK key={key}"
    }
    :next_cycle(finished) => {
      state.save(:next_cycle(finished), clock)
      cycle = finished + 1
      Log.line("steward {steward} started cycle {cycle}")
      "OK cycle={cycle}"
    }
  }
}
