// The drivers' routes. Each handler only passes on what a function of the State returns, since
// that's what privacy.stet can make claims about.
import error
import json { Json }
import server/http { Request, Response }
import server/verbs { Verbs }
import ./access { Driver }
import ./deadlines
import ./geo { Point }
import ./state { database, KeyHash, Shift, shift_time, State }
import ./views { DriverView }

const max_per_zone = 2_000

pub fn add_routes(edit router: http.Router<Text>) {
  router.write("POST /driver/poll", poll)
  router.write("DELETE /driver/shift", leave)
  router.write("POST /offers/:id/accept", accept)
  router.write("POST /offers/:id/decline", decline)
  router.write("POST /offers/:id/pickup", pick_up)
}

fn poll(driver: Driver, request: Request, position: Point) -> Response {
  key = access.key_of(request)
  database.write(request, access.without_key(driver.caller), (state, tx) => {
    access.confirm_role(tx, :driver)
    report_position(edit state, tx.user_id, key, position, tx.now)
  })
}

fn leave(driver: Driver, request: Request) -> Response {
  key = access.key_of(request)
  database.write(
    request,
    access.without_key(driver.caller),
    (state, tx) => leave_shift(edit state, tx.user_id, key, tx.now),
  )
}

fn accept(driver: Driver, request: Request, id: Str) -> Response {
  database.write(
    request,
    access.without_key(driver.caller),
    (state, tx) => accept_offer(edit state, tx.user_id, id, tx.now),
  )
}

fn decline(driver: Driver, request: Request, id: Str) -> Response {
  database.write(
    request,
    driver.caller,
    (state, tx) => decline_offer(edit state, tx.user_id, id, tx.now),
  )
}

fn pick_up(driver: Driver, request: Request, id: Str) -> Response {
  database.write(
    request,
    driver.caller,
    (state, tx) => report_pickup(edit state, tx.user_id, id, tx.now),
  )
}

data Polled { offer: DriverView? }
Polled is Json { writes_null = true }

pub fn report_position(
  edit state: State,
  driver: Str,
  key: KeyHash?,
  position: Point,
  now: Moment,
) -> Response {
  claim if (old state).is_repeat(driver, :poll, key) { succeeds and identical(state, old state) }
  claim if succeeds and key is not none { state.is_repeat(driver, :poll, key) }

  offer = current_offer(state, driver, now)
  if state.use_key(driver, :poll, key) {
    state.shifts.remove(driver)
    if state.zone_at(position) is some(zone) {
      if state.shifts.count_by(it => it.zone, zone) < max_per_zone {
        state.shifts.insert(driver, Shift { zone, position, ends_at: now + shift_time })
      } else if offer is none {
        // A poll is the only way to see an offer, so a driver who holds one isn't refused. They
        // still get no shift here, so the zone stays within its limit.
        fail error.new(429, "This zone has too many drivers.", code: "zone_full")
      }
    }
  }

  http.json_of(200, Polled { offer })
}

fn current_offer(state: State, driver: Str, now: Moment) -> DriverView? {
  (_, ride) = try deadlines.ride_still_held_by(state, driver, now)
  views.for_driver(ride)
}

pub fn leave_shift(edit state: State, driver: Str, key: KeyHash?, now: Moment) -> Response {
  claim if (old state).is_repeat(driver, :leave, key) {
    identical(state, old state)
  } else {
    state.has_given_up_rides(old state, driver, now)
  }

  claim if key is not none { state.is_repeat(driver, :leave, key) }

  if state.use_key(driver, :leave, key) { state.take_out_of_dispatch(driver, now) }
  http.empty(204)
}

// Accepting again changes nothing.
pub fn accept_offer(edit state: State, driver: Str, id: Str, now: Moment) -> Response {
  (ride_id, ride, offer) = access.own_offer(state, driver, id, now)
  accepted = if ride.status is :accepted(_) {
    ride
  } else {
    ride.with_status(:accepted(offer), now)
  }

  state.save_ride(ride_id, accepted, now)
  http.json_of(200, views.for_driver(accepted) else panic("an accepted ride has an offer"))
}

// A driver may also back out of an offer that they've accepted.
pub fn decline_offer(edit state: State, driver: Str, id: Str, now: Moment) -> Response {
  (ride_id, ride, _) = access.own_offer(state, driver, id, now)
  state.save_ride(ride_id, ride.released(now), now)
  http.empty(204)
}

pub fn report_pickup(edit state: State, driver: Str, id: Str, now: Moment) -> Response {
  (ride_id, ride, _) = access.own_offer(state, driver, id, now)
  if ride.status is not :accepted(_) {
    fail error.conflict("Accept the offer first.", code: "not_accepted")
  }

  state.save_ride(ride_id, ride.with_status(:picked_up, now), now)
  state.shifts.remove(driver)  // They have a passenger, until they poll again.
  http.empty(204)
}
