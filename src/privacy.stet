// Proves that the riders' and drivers' routes give no policy away, in a reply or in a refusal.
// Nothing calls this code.
//
// It doesn't cover dispatch.stet, since which offers are made, and when, is what a policy decides.
// Nor does it cover the time-outs in deadlines.stet.
import error
import server/http { Response }
import ./allowance { Origin }
import ./drivers
import ./geo { Point }
import ./ride { Arrival, Ride }
import ./rides
import ./state { KeyHash, State }

// Two states that may have any trials, tallies, records and rounds, and any enrollment for one
// ride. A proof can follow the indexes through only one ride at a time, but any two states that
// look alike are joined by a chain of such twins.
pub data Twins { one: State, other: State, ride_id: Text }

spec fn without_enrollment(row: Ride?) -> Ride? {
  ride = try row
  Ride { ..ride, arrival: Arrival { ..ride.arrival, enrollment: none } }
}

spec fn Twins.look_alike(self) -> Bool {
  identical(@one.zones, @other.zones)
    and identical(@one.shifts, @other.shifts)
    and identical(@one.recent_keys, @other.recent_keys)
    and identical(@one.allowances, @other.allowances)
    and every id: Text {
      identical(without_enrollment(@one.rides.row(id)), without_enrollment(@other.rides.row(id)))
    }
}

spec fn Twins.are_valid(self) -> Bool {
  @look_alike() and @other.rides.differs_only_at(@one.rides, @ride_id)
}

type Outcome = replied(Response) | refused(error.Error)

inline fn outcome(
  edit state: State,
  route: fn(edit State) -> Response fails error.Error,
) -> Outcome {
  :replied(route(edit state) catch refusal { return :refused(refusal) })
}

// Whether a route has the same outcome in both.
inline fn Twins.agree_on(
  edit self,
  route: fn(edit State) -> Response fails error.Error,
) -> ProofOnly<Bool> {
  first = outcome(edit @one, route)
  second = outcome(edit @other, route)
  proof_only(identical(first, second))
}

// Each route has to agree, and to leave the twins looking alike, so that it can't put a policy
// where a later call would show it. Add one of these for each new route. `GET /rides` has a claim
// of its own, on `list_rides`.

pub fn Twins.agree_on_request(
  edit self,
  rider: Str,
  origin: Origin,
  id: Str,
  pickup: Point,
  now: Moment,
) -> ProofOnly<Bool> {
  proved require @are_valid()
  claim succeeds and result
  claim @look_alike()

  @agree_on(state => rides.request_ride(edit state, rider, origin, id, pickup, now))
}

pub fn Twins.agree_on_show(edit self, rider: Str, id: Str) -> ProofOnly<Bool> {
  proved require @are_valid()
  claim succeeds and result
  claim @look_alike()

  @agree_on(state => http.json_of(200, rides.show_ride(state, rider, id)))
}

pub fn Twins.agree_on_move(
  edit self,
  rider: Str,
  key: KeyHash?,
  id: Str,
  pickup: Point,
  now: Moment,
) -> ProofOnly<Bool> {
  proved require @are_valid()
  claim succeeds and result
  claim @look_alike()

  prove @one.is_repeat(rider, :move, key) == @other.is_repeat(rider, :move, key)
  prove identical(without_enrollment(@one.rides.row(id)), without_enrollment(@other.rides.row(id)))
  prove identical(@one.rides.row(id)?.status, @other.rides.row(id)?.status)

  @agree_on(state => rides.move_ride(edit state, rider, key, id, pickup, now))
}

pub fn Twins.agree_on_cancel(edit self, rider: Str, id: Str, now: Moment) -> ProofOnly<Bool> {
  proved require @are_valid()
  claim succeeds and result
  claim @look_alike()

  @agree_on(state => rides.cancel_ride(edit state, rider, id, now))
}

pub fn Twins.agree_on_poll(
  edit self,
  driver: Str,
  key: KeyHash?,
  position: Point,
  now: Moment,
) -> ProofOnly<Bool> {
  proved require @are_valid()
  claim succeeds and result
  claim @look_alike()

  prove @one.is_repeat(driver, :poll, key) == @other.is_repeat(driver, :poll, key)
  prove identical(@one.zone_at(position), @other.zone_at(position))

  @agree_on(state => drivers.report_position(edit state, driver, key, position, now))
}

pub fn Twins.agree_on_leave(edit self, driver: Str, key: KeyHash?, now: Moment) -> ProofOnly<Bool> {
  proved require @are_valid()
  claim succeeds and result
  claim @look_alike()

  prove @one.is_repeat(driver, :leave, key) == @other.is_repeat(driver, :leave, key)
  prove if @one.open_ride_of(driver) returns own and @other.open_ride_of(driver) returns twin {
    own?.0 == twin?.0 and identical(own?.1.status, twin?.1.status) and own?.1.since == twin?.1.since
  }

  @agree_on(state => drivers.leave_shift(edit state, driver, key, now))
}

pub fn Twins.agree_on_accept(edit self, driver: Str, id: Str, now: Moment) -> ProofOnly<Bool> {
  proved require @are_valid()
  claim succeeds and result
  claim @look_alike()

  @agree_on(state => drivers.accept_offer(edit state, driver, id, now))
}

pub fn Twins.agree_on_decline(edit self, driver: Str, id: Str, now: Moment) -> ProofOnly<Bool> {
  proved require @are_valid()
  claim succeeds and result
  claim @look_alike()

  @agree_on(state => drivers.decline_offer(edit state, driver, id, now))
}

pub fn Twins.agree_on_pick_up(edit self, driver: Str, id: Str, now: Moment) -> ProofOnly<Bool> {
  proved require @are_valid()
  claim succeeds and result
  claim @look_alike()

  @agree_on(state => drivers.report_pickup(edit state, driver, id, now))
}
