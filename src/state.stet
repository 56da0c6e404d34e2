// The saved oven, and the one way to change it.
import server/rules
import server/saved_state
import server/store
import ./oven { Oven }
import ./oven_clock { ClockKind, OvenClock }
import ./refusal { Refusal }

pub type State {
  pub readonly oven: Oven = Oven(),
  clock_kind: ClockKind? = none,  // the kind that this data was first used with
}

pub State is store.Tables

pub State is saved_state.Stored {
  // Oven's claims cover its methods. This also stops a change from swapping in an older oven.
  fn rules(before: State, after: State, edit tx: saved_state.Tx) {
    tx.guard_rule("the oven's time never goes back", after.oven.now >= before.oven.now)
  }
}

pub const database = saved_state.Database<State>.new()

// Returns none if the data belongs to the other kind of clock, so a test can't hurry a real oven.
pub fn resume_clock(kind: ClockKind) -> OvenClock? {
  if database.state().clock_kind is none {
    database.change(rules.no_caller(), (state, _) => { state.clock_kind = kind })
  }

  saved = database.state()
  if saved.clock_kind == kind { oven_clock.resume(kind, saved.oven) } else { none }
}

type Outcome<T: Copy + Owned> = accepted(T) | refused(Refusal)

// Brings the oven up to the present, runs `apply` on it, and waits until it's on disk.
//
// The new time is saved even if `apply` is refused. Otherwise a client could be told that the oven
// is cooling, and a restart could take that back.
pub fn change<T: Copy + Owned>(
  clock: OvenClock,
  apply: pure fn(edit Oven) -> T fails Refusal uses nothing,
) -> T {
  outcome = database.change(rules.no_caller(), (state, tx) => {
    was_cooling = state.oven.is_cooling()
    state.oven.advance_to(clock.now(state.oven))
    outcome = Outcome<T>.accepted(apply(edit state.oven)) catch reason {
      Outcome<T>.refused(reason)
    }

    if state.oven.is_cooling() and not was_cooling { tx.log_after_commit("cooling has started") }
    outcome
  })

  match outcome {
    :accepted(value) => value
    :refused(reason) => fail reason
  }
}
