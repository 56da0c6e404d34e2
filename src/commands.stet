// Carries out a request, and words its reply. A change gets its reply only once it's on disk.
import net
import server/auth_throttle
import server/config
import ./oven_clock { OvenClock }
import ./protocol { Request, StewardCommand }
import ./refusal { Refusal }
import ./session_key
import ./soak_table { SoakTable }
import ./state { database }
import ./status

// What the server was started with.
pub data Studio { soaks: SoakTable, clock: OvenClock, stewards: config.Tokens }

pub fn run(request: Request, studio: Studio, socket: net.Conn) -> Text {
  match request {
    :status => {
      saved = database.state()
      status.report(saved.oven, studio.clock.now(saved.oven))
    }
    :soak(thickness) => {
      soak = studio.soaks.soak_for(thickness) else fail Refusal.too_thick
      "OK soak={soak.seconds()}"
    }
    :open(owner) => {
      key = session_key.generate()
      state.change(studio.clock, oven => oven.open(owner, session_key.hash(key)))
      "OK key={key}"
    }
    :piece(key, thickness, label) => {
      soak = state.change(studio.clock, oven => oven.add_piece(key, label, thickness, studio.soaks))
      "OK soak={soak.seconds()}"
    }
    :close(key) => {
      state.change(studio.clock, oven => oven.close(key))
      "OK"
    }
    :advance(time) => {
      state.change(studio.clock, oven => studio.clock.skip(edit oven, time))
      "OK"
    }
    :steward(token, command) => match auth_throttle.verify_token_text(
      socket, token, studio.stewards,
    ) {
      :valid(steward) => run_as_steward(steward, command, studio.clock)
      :invalid => fail Refusal.denied
      :try_later => fail Refusal.throttled
    }
  }
}

fn run_as_steward(steward: Str, command: StewardCommand, clock: OvenClock) -> Text {
  match command {
    :take_over(owner) => {
      key = session_key.generate()
      state.change(clock, oven => oven.take_over(owner, session_key.hash(key)))
      Log.line("steward {steward} took over the session of {owner}")
      "OK key={key}"
    }
    :next_cycle(finished) => {
      cycle = state.change(clock, oven => {
        oven.start_next_cycle(finished)
        oven.cycle
      })

      Log.line("steward {steward} started cycle {cycle}")
      "OK cycle={cycle}"
    }
  }
}
