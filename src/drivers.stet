// The drivers' routes.
import error
import json { Json }
import server/http { Request, Response }
import server/verbs { Verbs }
import ./access { Driver }
import ./geo { Point }
import ./state { database, Shift }
import ./views { DriverView }

// How long a poll keeps a driver available.
const shift_time = 30s

const max_per_zone = 2_000

pub fn add_routes(edit router: http.Router<Text>) {
  router.write("POST /driver/poll", poll)
  router.write("DELETE /driver/shift", leave)
  router.write("POST /offers/:id/accept", accept)
  router.write("POST /offers/:id/decline", decline)
  router.write("POST /offers/:id/pickup", pick_up)
}

data Polled { offer: DriverView? }
Polled is Json { writes_null = true }

fn poll(driver: Driver, request: Request, position: Point) -> Response {
  database.write(request, driver.caller, (state, tx) => {
    state.shifts.remove(tx.user_id)
    held = state.ride_held_by(tx.user_id)
    if state.zone_at(position) is some(zone) {
      if state.shifts.count_by(it => it.zone, zone) < max_per_zone {
        state.shifts.insert(tx.user_id, Shift { zone, position, ends_at: tx.now + shift_time })
      } else if held is none {
        fail error.new(429, "This zone has too many drivers.", code: "zone_full")
      }
    }

    offer = if held is some((_, ride)) { views.for_driver(ride) } else { none }
    http.json_of(200, Polled { offer })
  })
}

fn leave(driver: Driver, request: Request) -> Response {
  database.write(request, driver.caller, (state, tx) => {
    state.withdraw(tx.user_id, tx.now)
    http.empty(204)
  })
}

// Accepting again changes nothing.
fn accept(driver: Driver, request: Request, id: Str) -> Response {
  database.write(request, driver.caller, (state, tx) => {
    (ride_id, ride, offer) = access.own_offer(state, tx.user_id, id, tx.now)
    accepted = if ride.status is :accepted(_) {
      ride
    } else {
      ride.with_status(:accepted(offer), tx.now)
    }

    state.save_ride(ride_id, accepted, tx.now)
    http.json_of(200, views.for_driver(accepted) else panic("an accepted ride has an offer"))
  })
}

// A driver may also back out of an offer that they've accepted.
fn decline(driver: Driver, request: Request, id: Str) -> Response {
  database.write(request, driver.caller, (state, tx) => {
    (ride_id, ride, _) = access.own_offer(state, tx.user_id, id, tx.now)
    state.save_ride(ride_id, ride.released(tx.now), tx.now)
    http.empty(204)
  })
}

fn pick_up(driver: Driver, request: Request, id: Str) -> Response {
  database.write(request, driver.caller, (state, tx) => {
    (ride_id, ride, _) = access.own_offer(state, tx.user_id, id, tx.now)
    if ride.status is not :accepted(_) {
      fail error.conflict("Accept the offer first.", code: "not_accepted")
    }

    state.save_ride(ride_id, ride.with_status(:picked_up, tx.now), tx.now)
    state.shifts.remove(tx.user_id)  // They have a passenger, until they poll again.
    http.empty(204)
  })
}
