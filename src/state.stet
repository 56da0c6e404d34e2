// The saved oven, and the one way to change it.
import server/rules
import server/saved_state
import server/store
import ./change { Change }
import ./oven { Oven }
import ./oven_clock { ClockKind, OvenClock }
import ./refusal { Refusal }

pub type State {
  pub readonly oven: Oven = Oven(),
  clock_kind: ClockKind? = none,  // the kind that this data was first used with
}

pub State is store.Tables

pub State is saved_state.Stored {
  // Oven's claims cover its methods. This also stops a change from swapping in an older oven.
  fn rules(before: State, after: State, edit tx: saved_state.Tx) {
    tx.guard_rule("the oven's time never goes back", after.oven.now >= before.oven.now)
  }
}

pub const database = saved_state.Database<State>.new()

// Returns none if the data belongs to the other kind of clock, so a test can't hurry a real oven.
pub fn resume_clock(kind: ClockKind) -> OvenClock? {
  if database.state().clock_kind is none {
    database.change(rules.no_caller(), (state, _) => { state.clock_kind = kind })
  }

  saved = database.state()
  if saved.clock_kind == kind { oven_clock.resume(kind, saved.oven) } else { none }
}

// Brings the oven up to the present, makes the change, and waits until it's on disk.
//
// The new time is saved even if the change is refused. Otherwise a client could be told that the
// oven is cooling, and a restart could take that back.
pub fn save(change: Change, clock: OvenClock) {
  claim before Change.apply(applied, _, its_clock, now) {
    identical(applied, change) and its_clock == clock and OvenClock.now(clock, _) returned now
  }

  // It returns only once the change has been accepted and the store has saved it.
  claim if succeeds {
    saved_state.Database.change returned _ and Change.apply returned _
  }

  refusal = database.change(rules.no_caller(), (state, tx) => {
    was_cooling = state.oven.is_cooling()
    var outcome: Refusal? = none
    change.apply(edit state.oven, clock, clock.now(state.oven)) catch reason { outcome = reason }
    if state.oven.is_cooling() and not was_cooling { tx.log_after_commit("cooling has started") }
    outcome
  })

  if refusal is some(reason) { fail reason }
}
