// What a ride's deadline does once it has passed. `Ride.due_at` says when that is.
//
// - A ride that has run out ends as unserved, whoever comes to it first. Its record's wait stops at
//   the deadline, and it doesn't stand in a new request's way.
// - An offer whose time is up has lapsed. Its driver can't see or answer it, and has to poll again
//   to get another. Its ride goes back in line, unless that has run out too.
// - A ride that ended long enough ago is deleted.
//
// A job calls `time_out_ride` for each, but it can run late, as after an outage. So other code
// can't go by a ride's status alone, and asks these functions instead. `Record.follow_ride` then
// writes down the lapse, or the end of the wait.
import server/rules
import server/saved_state { Tx }
import ./geo { Point }
import ./ride { Ride }
import ./state { database, shift_time, State, tallies_follow_rides }

// Whether it's past saving, though it hasn't been ended yet. An offer that's out when the search
// ends still gets its full time.
pub fn has_run_out(ride: Ride, now: Moment) -> Bool {
  match ride.status {
    :waiting | :accepted(_) => ride.is_overdue(now)
    :offered(_) => ride.is_overdue(now) and ride.search_ends_at <= now
    :picked_up | :canceled | :unserved => false
  }
}

// What an open ride becomes when its driver leaves it, or when its time is up.
pub fn left_by_driver(take ride: Ride, now: Moment) -> Ride {
  if has_run_out(ride, now) { ride.with_status(:unserved, now) } else { ride.released(now) }
}

// What an open ride becomes when its rider leaves it.
pub fn left_by_rider(take ride: Ride, now: Moment) -> Ride {
  ride.with_status(if has_run_out(ride, now) { :unserved } else { :canceled }, now)
}

// The ride whose offer a driver holds, and its id, unless that offer's time is up.
pub fn ride_still_held_by(state: State, driver: Str, now: Moment) -> (Text, Ride)? {
  held = try state.ride_held_by(driver)
  if held.1.is_overdue(now) { none } else { held }
}

// A driver who let an offer lapse may be gone, so they get no more unless they've polled since.
// `State.save_ride` and `State.take_out_of_dispatch` call this, so no route or job has to.
pub fn end_lapsed_shift(edit state: State, ride: Ride, now: Moment) {
  :offered(offer) = ride.status else return
  if not ride.is_overdue(now) { return }
  shift = state.shifts.get(offer.driver) else return
  polled_at = shift.ends_at - shift_time
  if polled_at < ride.due_at() { state.shifts.remove(offer.driver) }
}

pub fn time_out_ride(edit state: State, edit tx: Tx, id: Str) {
  claim if state.rides.row(id) is some(after) { tx.now < after.due_at() }
  claim tallies_follow_rides(old state, state)

  ride = state.rides.get(id) else panic("a row that's due is there")

  // This test is only for the proofs, which don't know how a job picks its rows.
  if not ride.is_overdue(tx.now) { panic("a ride is timed out only once it's due") }
  if ride.is_open() {
    state.save_ride(id, left_by_driver(ride, tx.now), tx.now)
  } else {
    state.delete_ride(id)
  }
}

// Runs the late time-outs that a request would otherwise be refused for, each as a change of its
// own. If they can't be saved, the request goes on, since a keyed repeat can still be answered.
pub fn make_room(rider: Str, pickup: Point) {
  while ride_in_the_way(database.state(), rider, pickup, Clock.now()) is not none {
    has_ended_one = database.change(rules.no_caller(), (state, tx) => {
      id = ride_in_the_way(state, rider, pickup, tx.now) else return false
      time_out_ride(edit state, edit tx, id)
      true
    }) catch _ {
      false
    }

    if not has_ended_one { return }
  }
}

// The id of a ride that has run out, and is the rider's own or is keeping the pickup's zone full.
fn ride_in_the_way(state: State, rider: Str, pickup: Point, now: Moment) -> Text? {
  if state.open_ride_of(rider) is some((id, own)) and has_run_out(own, now) { return id }

  zone = try state.zone_at(pickup)
  if not state.is_full_of_rides(zone) { return none }
  for row in state.rides.all_by(it => it.due.index).through(now) {
    ride = row.value()
    if ride.arrival.zone == zone and has_run_out(ride, now) { return row.key() }
  }

  none
}
