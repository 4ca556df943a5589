// The riders' routes.
import error
import json { Json }
import server/http { Created, Reply, Request, Response }
import server/verbs { Verbs }
import ./access { Rider }
import ./geo { Point }
import ./matching
import ./paging { Paging }
import ./ride { Arrival, Ride }
import ./state { database, State }
import ./views { RiderView }

// Any of them may go back to waiting, and a batch has to have room for them all.
const max_open_per_zone = matching.max_riders
const max_kept_per_rider = 1_000

pub fn add_routes(edit router: http.Router<Text>) {
  router.write("POST /rides", create)
  router.read("GET /rides", list)
  router.read("GET /rides/:id", show)
  router.write("POST /rides/:id/cancel", cancel)
}

data NewRide is Json { pickup: Point }

fn create(rider: Rider, request: Request, new: NewRide) -> Response {
  database.write(request, rider.caller, (state, tx) => {
    zone = state.zone_at(new.pickup)
      else fail error.new(422, "That pickup isn't in any zone.", code: "no_service")
    check_room(state, tx.user_id, zone)
    enrollment = state.enrollment(zone, tx.now)
    ride = Ride(Arrival { rider: tx.user_id, zone, pickup: new.pickup, at: tx.now, enrollment })
    id = tx.new_id()
    if state.rides.has(id) { panic("a new id isn't in use") }
    state.save_ride(id, ride, tx.now)
    Created(views.for_rider(id, ride)).respond()
  })
}

fn check_room(state: State, rider: Str, zone: Str) {
  if state.rides.count_by(it => it.open_for, rider) > 0 {
    fail error.conflict("You already have a ride under way.", code: "has_ride")
  }

  if state.rides.count_by(it => it.rider, rider) >= max_kept_per_rider {
    fail error.new(429, "You've made too many requests this month.", code: "too_many")
  }

  if state.rides.count_by(it => it.open_in, zone) >= max_open_per_zone {
    fail error.new(429, "This zone has too many rides under way.", code: "zone_full")
  }
}

data RideList is Json { rides: List<RiderView>, next: Text? }

fn list(rider: Rider, request: Request, paging: Paging) -> RideList {
  database.read(request, state => {
    own = state.rides.all_with_key(it => it.rider, rider.caller.id).reversed()
    page = own.page(paging.from, paging.limit, (id, ride) => views.for_rider(id, ride))
    RideList { rides: page.items, next: page.next }
  })
}

fn show(rider: Rider, request: Request, id: Str) -> RiderView {
  database.read(request, state => views.for_rider(id, access.own_ride(state, rider.caller.id, id)))
}

fn cancel(rider: Rider, request: Request, id: Str) -> Response {
  database.write(request, rider.caller, (state, tx) => {
    var ride = access.own_ride(state, tx.user_id, id)
    if ride.is_open() {
      ride = ride.with_status(:canceled, tx.now)
      state.save_ride(id, ride, tx.now)
    } else if ride.status is not :canceled {
      fail error.conflict("That ride has already ended.", code: "ended")
    }

    http.json_of(200, views.for_rider(id, ride))
  })
}
