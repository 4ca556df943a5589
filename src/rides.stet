// The riders' routes. Each reply is just what a function of the State returns, since that's what
// privacy.stet can make claims about. Only `create` does more: it first has deadlines.stet run any
// late time-outs that are in its way.
import error
import json { Json }
import server/http { Created, Reply, Request, Response }
import server/verbs { Verbs }
import ./access { Rider }
import ./allowance { Origin }
import ./deadlines
import ./geo { Point }
import ./paging { Listing, PageQuery, UpTo200 }
import ./query
import ./ride { Arrival, max_moves, Ride }
import ./state { database, KeyHash, State }
import ./views { RiderView }

const max_kept_per_rider = 1_000

pub fn add_routes(edit router: http.Router<Text>) {
  router.write("POST /rides", create)
  router.read("GET /rides", list)
  router.read("GET /rides/:id", show)
  router.write("POST /rides/:id/move", move)
  router.write("POST /rides/:id/cancel", cancel)
}

data PickupBody is Json { pickup: Point }

fn create(rider: Rider, request: Request, body: PickupBody) -> Response {
  deadlines.make_room(rider.caller.id, body.pickup)
  origin = allowance.origin_of(request)
  database.write(request, rider.caller, (state, tx) => {
    access.confirm_role(tx, :rider)
    id = tx.new_id()
    request_ride(edit state, tx.user_id, origin, id, body.pickup, tx.now)
  })
}

fn list(rider: Rider, request: Request, asked: PageQuery<UpTo200>) -> RideList {
  query.refuse_other_names(request, asked)
  database.read(request, state => list_rides(state, rider.caller.id, asked))
}

fn show(rider: Rider, request: Request, id: Str) -> RiderView {
  database.read(request, state => show_ride(state, rider.caller.id, id))
}

fn move(rider: Rider, request: Request, id: Str, body: PickupBody) -> Response {
  key = access.key_of(request, scope: id)
  database.write(request, access.without_key(rider.caller), (state, tx) => {
    access.confirm_role(tx, :rider)
    move_ride(edit state, tx.user_id, key, id, body.pickup, tx.now)
  })
}

fn cancel(rider: Rider, request: Request, id: Str) -> Response {
  database.write(
    request,
    access.without_key(rider.caller),
    (state, tx) => cancel_ride(edit state, tx.user_id, id, tx.now),
  )
}

pub fn request_ride(
  edit state: State,
  rider: Str,
  origin: Origin,
  id: Str,
  pickup: Point,
  now: Moment,
) -> Response {
  claim if succeeds {
    state.rides.differs_only_at((old state).rides, id)
      and state.rides.row(id) is some(new)
      and (old state).is_placed_right(new.arrival, now)
  }

  zone = state.zone_at(pickup)
    else fail error.new(422, "That pickup isn't in any zone.", code: "no_service")
  check_room(state, rider, zone)
  allowance.spend(edit state.allowances, origin, now)
  enrollment = state.enrollment(zone, now)
  ride = Ride(Arrival { rider, zone, pickup, at: now, enrollment })

  // This test is only for the proofs of the store's rules, which don't know that the id is new.
  if state.rides.has(id) { panic("a new id isn't in use") }
  state.save_ride(id, ride, now)
  Created(views.for_rider(id, ride)).respond()
}

fn check_room(state: State, rider: Str, zone: Str) {
  if state.rides.count_by(it => it.open_for, rider) > 0 {
    fail error.conflict("You already have a ride under way.", code: "has_ride")
  }

  if state.rides.count_by(it => it.rider, rider) >= max_kept_per_rider {
    fail error.new(429, "You've made too many requests this month.", code: "too_many")
  }

  if state.is_full_of_rides(zone) {
    fail error.new(429, "This zone has too many rides under way.", code: "zone_full")
  }
}

pub data RideList is Json { rides: List<RiderView>, next: Text? }

pub fn list_rides(state: State, rider: Str, asked: PageQuery<UpTo200>) -> RideList {
  // A proof can't tell which rows are on a page, so privacy.stet leaves this one out.
  claim if succeeds {
    every view in result.rides {
      any id: Text {
        state.rides.row(id) is some(ride)
          and ride.arrival.rider == rider
          and identical(view, views.for_rider(id, ride))
      }
    }
  }

  listing = Listing.rides(rider)
  own = state.rides.all_with_key(it => it.rider, rider).reversed()
  (cursor, size) = (listing.cursor(asked.from), paging.page_size(asked.limit))
  page = own.page(cursor, size, (id, ride) => views.for_rider(id, ride))
  RideList { rides: page.items, next: listing.next(page.next) }
}

pub fn show_ride(state: State, rider: Str, id: Str) -> RiderView {
  views.for_rider(id, access.own_ride(state, rider, id))
}

pub fn move_ride(
  edit state: State,
  rider: Str,
  key: KeyHash?,
  id: Str,
  pickup: Point,
  now: Moment,
) -> Response {
  claim if (old state).is_repeat(rider, :move, key) { identical(state, old state) }
  claim if succeeds and key is not none { state.is_repeat(rider, :move, key) }

  if state.use_key(rider, :move, key) { move_pickup(edit state, rider, id, pickup, now) }
  http.json_of(200, show_ride(state, rider, id))
}

fn move_pickup(edit state: State, rider: Str, id: Str, pickup: Point, now: Moment) {
  claim if fails or (old state).rides.row(id)?.arrival.pickup == pickup {
    identical(state, old state)
  }

  claim if succeeds {
    state.rides.differs_only_at((old state).rides, id)
      and (old state).rides.row(id) is some(was)
      and was.arrival.rider == rider
      and state.rides.row(id) is some(moved)
      and moved.arrival.pickup == pickup
      and moved.search_ends_at == was.search_ends_at
  }

  ride = access.own_ride(state, rider, id)
  check_move(state, ride, pickup, now)
  if pickup == ride.arrival.pickup { return }
  if ride.moves == max_moves {
    fail error.new(429, "That ride can't be moved again.", code: "too_many_moves")
  }

  state.save_ride(id, ride.moved_to(pickup, now), now)
}

fn check_move(state: State, ride: Ride, pickup: Point, now: Moment) {
  if not ride.is_open() or deadlines.has_run_out(ride, now) { fail already_ended() }
  if ride.status is :accepted(_) {
    fail error.conflict("A driver is already on the way.", code: "has_driver")
  }

  zone = state.zones.get(ride.arrival.zone) else panic("a zone outlasts its open rides")
  if not zone.area.contains(pickup) {
    fail error.new(422, "That pickup is outside the ride's zone.", code: "outside_zone")
  }
}

fn already_ended() -> error.Error {
  error.conflict("That ride has already ended.", code: "ended")
}

// Canceling again changes nothing.
pub fn cancel_ride(edit state: State, rider: Str, id: Str, now: Moment) -> Response {
  var ride = access.own_ride(state, rider, id)
  was_open = ride.is_open()
  if was_open { ride = deadlines.left_by_rider(ride, now) }
  if ride.status is not :canceled { fail already_ended() }
  if was_open { state.save_ride(id, ride, now) }
  http.json_of(200, views.for_rider(id, ride))
}
