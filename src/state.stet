// The saved oven, and the one way to change it.
import server/rules
import server/saved_state
import server/store
import ./oven { Oven }
import ./oven_clock { OvenClock }
import ./refusal { Refusal }

pub type State { pub readonly oven: Oven = Oven() }
pub State is store.Tables

pub State is saved_state.Stored {
  // Oven's claims cover its methods. This also stops a change from swapping in an older oven.
  fn rules(before: State, after: State, edit tx: saved_state.Tx) {
    tx.guard_rule("the oven's time never goes back", after.oven.now >= before.oven.now)
  }
}

pub const database = saved_state.Database<State>.new()

type Outcome<T: Copy + Owned> = accepted(T) | refused(Refusal)

// Brings the oven up to the present, runs `apply` on it, and waits until it's on disk.
//
// The new time is saved even if `apply` is refused. Otherwise a client could be told that the oven
// is cooling, and a restart could take that back.
pub fn change<T: Copy + Owned>(
  clock: OvenClock,
  apply: pure fn(edit Oven) -> T fails Refusal uses nothing,
) -> T {
  outcome = database.change(rules.no_caller(), (state, tx) => {
    was_cooling = state.oven.is_cooling()
    state.oven.advance_to(clock.now())
    outcome = Outcome<T>.accepted(apply(edit state.oven)) catch reason {
      Outcome<T>.refused(reason)
    }

    if state.oven.is_cooling() and not was_cooling { tx.log_after_commit("cooling has started") }
    outcome
  })

  match outcome {
    :accepted(value) => value
    :refused(reason) => fail reason
  }
}
