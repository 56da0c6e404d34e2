// The saved oven, and the one way to change it.
import server/rules
import server/saved_state
import server/store
import ./change { Change }
import ./oven { Oven, corrects }
import ./oven_clock { ClockKind, OvenClock }
import ./refusal { Refusal }
import ./saved_rules

pub type State {
  pub readonly oven: Oven = Oven(),
  clock_kind: ClockKind? = none,  // the kind that this data was first used with
}

pub State is store.Tables

pub State is saved_state.Stored {
  // These are proved of every change, and the store also refuses one that breaks them.
  fn rules(before: State, after: State, edit tx: saved_state.Tx) {
    time_never_goes_back =
      tx.keeps_rule("the oven's time never goes back", after.oven.now >= before.oven.now)
    proved require time_never_goes_back

    no_piece_is_forgotten = tx.keeps_rule(
      "no piece is forgotten during its cycle",
      saved_rules.no_piece_is_forgotten(before.oven, after.oven),
    )
    proved require no_piece_is_forgotten

    correction_changes_one_piece_alone = tx.keeps_rule(
      "a correction changes one piece and no session",
      saved_rules.correction_changes_one_piece_alone(before.oven, after.oven),
    )
    proved require correction_changes_one_piece_alone

    soak_starts_as_piece_is_saved = tx.keeps_rule(
      "a soak starts as its piece is saved",
      saved_rules.soak_starts_as_piece_is_saved(before.oven, after.oven),
    )
    proved require soak_starts_as_piece_is_saved

    only_cooling_oven_has_short_soak = tx.keeps_rule(
      "only a cooling oven has a piece with a short soak",
      saved_rules.only_cooling_oven_has_short_soak(before.oven, after.oven),
    )
    proved require only_cooling_oven_has_short_soak

    nothing_gets_into_cooling_oven = tx.keeps_rule(
      "nothing gets into a cooling oven",
      saved_rules.nothing_gets_into_cooling_oven(before.oven, after.oven),
    )
    proved require nothing_gets_into_cooling_oven

    oven_never_goes_back_to_soak = tx.keeps_rule(
      "a cooling oven doesn't go back to the soak",
      saved_rules.oven_never_goes_back_to_soak(before.oven, after.oven),
    )
    proved require oven_never_goes_back_to_soak

    no_cooling_time_is_shortened = tx.keeps_rule(
      "no cooling time is shortened once the oven is cooling",
      saved_rules.no_cooling_time_is_shortened(before.oven, after.oven),
    )
    proved require no_cooling_time_is_shortened

    ready_glass_stays_ready = tx.keeps_rule(
      "glass that may come out stays that way",
      saved_rules.ready_glass_stays_ready(before.oven, after.oven),
    )
    proved require ready_glass_stays_ready

    next_cycle_starts_empty_and_in_turn = tx.keeps_rule(
      "the next cycle starts empty, and only from cooling",
      saved_rules.next_cycle_starts_empty_and_in_turn(before.oven, after.oven),
    )
    proved require next_cycle_starts_empty_and_in_turn

    next_cycle_waits_until_glass_has_cooled = tx.keeps_rule(
      "the next cycle waits until every piece has cooled",
      saved_rules.next_cycle_waits_until_glass_has_cooled(before.oven, after.oven),
    )
    proved require next_cycle_waits_until_glass_has_cooled

    countdown_is_never_moved = tx.keeps_rule(
      "the countdown is never moved or backdated",
      saved_rules.countdown_is_never_moved(before.oven, after.oven),
    )
    proved require countdown_is_never_moved

    one_session_changes_at_most = tx.keeps_rule(
      "a change ends or edits one session at most",
      saved_rules.one_session_changes_at_most(before.oven.sessions, after.oven.sessions),
    )
    proved require one_session_changes_at_most

    session_with_refused_piece_stays_open = tx.keeps_rule(
      "a session with a refused piece stays open",
      saved_rules.session_with_refused_piece_stays_open(before.oven, after.oven),
    )
    proved require session_with_refused_piece_stays_open

    kind_of_clock_never_changes = tx.keeps_rule(
      "the kind of clock never changes",
      before.clock_kind is none or after.clock_kind == before.clock_kind,
    )
    proved require kind_of_clock_never_changes
  }
}

pub const database = saved_state.Database<State>.new()

// Returns none if the data belongs to the other kind of clock, so a test can't hurry a real oven.
pub fn resume_clock(kind: ClockKind) -> OvenClock? {
  if database.state().clock_kind is none {
    database.change(rules.no_caller(), (state, _) => {
      claim identical(state.oven, old state.oven)

      state.clock_kind = state.clock_kind else kind
    })
  }

  saved = database.state()
  if saved.clock_kind == kind { oven_clock.resume(kind, saved.oven) } else { none }
}

// Brings the oven up to the present, makes the change, and waits until it's on disk.
//
// The new time is saved even if the change is refused. Otherwise a client could be told that the
// oven is cooling, and a restart could take that back.
pub fn save(change: Change, clock: OvenClock) {
  save_and_read(change, clock, _ => {})
}

type Outcome<T> = accepted(seen: T) | refused(reason: Refusal)

// Like `save`, but returns what `look` sees in the oven as this change left it. By the time that
// it's on disk, another change may have followed.
pub fn save_and_read<T: Owned + Copy>(
  change: Change,
  clock: OvenClock,
  look: pure fn(Oven) -> T,
) -> T {
  // It saves that change once, and then at most the start of the countdown.
  claim before commit(committed, its_clock, _) {
    its_clock == clock
      and if commit never called {
        identical(committed, change)
      } else {
        committed is :start_countdown
      }
  }

  // **The countdown starts only after the start of cooling is on disk.**
  claim before commit(_, _, _) {
    commit never called
      or any saved_state.Database<State>.state(_) returned saved { saved.oven.is_cooling() }
  }

  // It returns only once the change has been accepted and saved. A refusal is passed on only after
  // a save too, since a session remembers a refused piece.
  claim if succeeds { commit<T>(change, clock, _) returned :accepted(result) }
  claim if fails Refusal(reason) { commit<T>(change, clock, _) returned :refused(reason) }

  outcome = commit(change, clock, look)
  start_countdown_if_due(clock)
  match take outcome {
    :accepted(seen) => seen
    :refused(reason) => fail reason
  }
}

// A write can stall for any length of time, and until it ends the status says "soaking". So the
// countdown starts in a write of its own. If that fails, the timekeeper tries again.
fn start_countdown_if_due(clock: OvenClock) {
  if database.state().oven.awaits_countdown() {
    _ = commit(:start_countdown, clock, _ => {}) catch _ {}
  }
}

fn commit<T: Owned + Copy>(
  change: Change,
  clock: OvenClock,
  look: pure fn(Oven) -> T,
) -> Outcome<T> {
  claim before Change.apply(applied, _, its_clock, now) {
    identical(applied, change) and its_clock == clock and OvenClock.now(clock, _) returned now
  }

  claim if succeeds { saved_state.Database.change returned _ }
  claim if succeeds and result is :accepted(_) { Change.apply returned _ }

  database.change(rules.no_caller(), (state, tx) => {
    // The store's rules can't see the change or the clock, so these say what they leave open.
    claim every session in old state.oven.sessions {
      state.oven.has_session_for(session.owner) or (change is :close(key) and key == session.key)
    }

    claim every session in old state.oven.sessions {
      session.refused is none
        or (change is :clear_refusals(key) and key == session.key)
        or state.oven.has_refused_piece_of(session.owner)
    }

    claim (old state.oven.pieces).is_prefix_of(state.oven.pieces)
      or (result is :accepted(_) and change is :correct(_, _) | :next_cycle(_))

    // A change that's accepted is in what's saved, once.
    claim if result is :accepted(_) {
      match change {
        :open(owner, key) => state.oven.has_key_for(owner, key)
        :take_over(owner, key) => state.oven.has_key_for(owner, key)
        :add_piece(_, _, _, _) => state.oven.pieces.size == old state.oven.pieces.size + 1
        :refuse_mistyped_piece(key) =>
          state.oven.has_refused_piece(key) == (old state.oven).accepts(key)
        :clear_refusals(key) => not state.oven.has_refused_piece(key)
        :close(key) => not state.oven.accepts(key)
        :correct(correction, soaks) =>
          corrects((old state.oven).at(state.oven.now), state.oven.pieces, correction, soaks)
        :start_countdown => not state.oven.awaits_countdown()
        :next_cycle(finished) => state.oven.cycle == finished + 1
        :wait | :skip(_) => true
      }
    }

    // So is a piece that's refused.
    claim if result is :refused(_) and change is :add_piece(key, _, _, _) {
      state.oven.has_refused_piece(key) == (old state.oven).accepts(key)
    }

    // What's returned was seen in the oven that this change saves.
    claim if result is :accepted(seen) { identical(seen, look(state.oven)) }

    claim clock is :manual
      or any OvenClock.now returned now { state.oven.now == max(old state.oven.now, now) }

    was_cooling = state.oven.is_cooling()
    time = clock.now(state.oven)
    outcome: Outcome<T> = {
      change.apply(edit state.oven, clock, time)
      :accepted(look(state.oven))
    } catch reason {
      :refused(reason)
    }

    if state.oven.is_cooling() and not was_cooling { tx.log_after_commit("cooling has started") }
    outcome
  })
}
