// The drivers' routes.
import error
import json { Json }
import server/http { Request, Response }
import server/verbs { Verbs }
import ./access { Driver }
import ./geo { Point }
import ./state { database, Shift }
import ./views { DriverView }

// How long a poll keeps a driver available.
const shift_time = 30s

const max_per_zone = 2_000

pub fn add_routes(edit router: http.Router<Text>) { router.write("POST /driver/poll", poll) }

data Polled { offer: DriverView? }
Polled is Json { writes_null = true }

fn poll(driver: Driver, request: Request, position: Point) -> Response {
  database.write(request, driver.caller, (state, tx) => {
    state.shifts.remove(tx.user_id)
    held = state.ride_held_by(tx.user_id)
    if state.zone_at(position) is some(zone) {
      if state.shifts.count_by(it => it.zone, zone) < max_per_zone {
        state.shifts.insert(tx.user_id, Shift { zone, position, ends_at: tx.now + shift_time })
      } else if held is none {
        fail error.new(429, "This zone has too many drivers.", code: "zone_full")
      }
    }

    offer = if held is some((_, ride)) { views.for_driver(ride) } else { none }
    http.json_of(200, Polled { offer })
  })
}
