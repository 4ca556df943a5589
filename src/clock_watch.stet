// Keeps dispatch going when the clock is set back. Its deadlines are stored as dates, which would
// otherwise be as far off as the clock went back.
import tasks
import server/rules
import ./dispatch { round_interval }
import ./ride { Ride }
import ./state { database, NextRound, Shift, shift_time, State }

// Other writers wait for a change.
const max_rows_per_change = 1_000

// This can't be a `jobs.every`, which goes by the date too.
pub fn run() {
  while tasks.sleep(1s) is :woke {
    var has_more = true
    while has_more {
      has_more = database.change(rules.no_caller(), (state, tx) => {
        mark_time(edit state, tx.now)
        pull_in_deadlines(edit state, tx.now)
      })
    }
  }
}

// `tx.now` stands still while the clock is up to a minute behind the last change that was saved.
// After 14 quiet seconds, it would hide a step of 74. So something is saved while any rider waits.
fn mark_time(edit state: State, now: Moment) {
  if state.rides.all_by(it => it.unanswered_since).limit(1).count() > 0 {
    state.clock_read_at = now
  }
}

// Whatever seems to have begun in the future starts over. Like each of its parts, it returns
// whether it found anything, and so whether there may be more.
fn pull_in_deadlines(edit state: State, now: Moment) -> Bool {
  restart_rides(edit state, now)
    or restart_rounds(edit state, now)
    or restart_shifts(edit state, now)
}

// An offer gets its 15 seconds again, and a wait for a batch begins again. An accepted ride is left
// alone, since its pickup is timed from then.
fn restart_rides(edit state: State, now: Moment) -> Bool {
  claim result or identical(state, old state)
  claim result or every id: Text {
    if state.rides.row(id) is some(ride) and ride.status is :waiting | :offered(_) {
      ride.since <= now
    }
  }

  claim every id: Text {
    if (old state).rides.row(id) is some(ride) and ride.since <= now {
      identical(state.rides.row(id), some(ride))
    }
  }

  ids = state.rides.all_by(it => it.unanswered_since).after(now).limit(max_rows_per_change).keys()
  for id in ids {
    invariant every other: Text {
      (state.rides.row(other) is none) == ((old state).rides.row(other) is none)
    }

    ride = state.rides.get(id) else panic("a row in an index is there")

    // This test is only for the proofs of the store's rules.
    if ride.status is not :waiting | :offered(_) { panic("the index has only unanswered rides") }
    state.save_ride(id, Ride { ..ride, since: now }, now)
  }

  not ids.is_empty()
}

fn restart_rounds(edit state: State, now: Moment) -> Bool {
  claim result or identical(state, old state)
  claim result or every zone: Text {
    if state.rounds.row(zone) is some(round) { round.at <= now + 1s }
  }

  far_off = state.rounds.all_by(it => it.due.index).after(now + round_interval)
  rounds = far_off.limit(max_rows_per_change).to_list()
  for (zone, round) in rounds { state.rounds.put(zone, NextRound { ..round, at: now }) }
  not rounds.is_empty()
}

// Each driver who has gone, but still seems available, could cost a rider 15 seconds.
fn restart_shifts(edit state: State, now: Moment) -> Bool {
  claim result or identical(state, old state)
  claim result or every driver: Text {
    if state.shifts.row(driver) is some(shift) { shift.ends_at <= now + 30s }
  }

  far_off = state.shifts.all_by(it => it.due.index).after(now + shift_time)
  shifts = far_off.limit(max_rows_per_change).to_list()
  for (driver, shift) in shifts {
    state.shifts.put(driver, Shift { ..shift, ends_at: now + shift_time })
  }

  not shifts.is_empty()
}
