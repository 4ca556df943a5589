// Who may do what.
import codec
import error
import sha256
import server/http { Request, SignedIn, Staff }
import server/members
import server/rules
import server/saved_state { Tx }
import server/verbs { NoDatabase }
import ./deadlines
import ./ride { Offer, Ride }
import ./state { KeyHash, State }

// The position of a role in this list is the number that's saved with a member, so add only at the
// end. Economists and admins are the staff.
pub type Role = rider | driver | economist | admin

pub fn require_admin(caller: Staff<Text>) {
  if caller.role != Int(Role.admin) { fail error.forbidden("Only an admin may do that.") }
}

// An admin may set anyone's role but their own, so there's always one left. `members.as_staff`
// wouldn't do, since it doesn't let one admin dismiss another.
pub fn may_appoint(caller: Staff<Text>, member: Str) -> members.Permission {
  require_admin(caller)
  if member == caller.id {
    fail error.forbidden("Only another admin may change your role.")
  }

  members.allowed_by_app()
}

// The role has to match exactly. Staff can see the policies, so they can't ride or drive.
pub check Rider { pub readonly caller: SignedIn<Text> }

pub Rider is verbs.Caller<Text> {
  checks = ["rider"]
  fn admit(take by: SignedIn<Text>, _given: (), edit _tx: NoDatabase) -> Rider {
    if by.role != Int(Role.rider) { fail error.forbidden("Only a rider may do that.") }
    Rider { caller: by }
  }
}

pub check Driver { pub readonly caller: SignedIn<Text> }

pub Driver is verbs.Caller<Text> {
  checks = ["driver"]
  fn admit(take by: SignedIn<Text>, _given: (), edit _tx: NoDatabase) -> Driver {
    if by.role != Int(Role.driver) { fail error.forbidden("Only a driver may do that.") }
    Driver { caller: by }
  }
}

// The caller of a write that no quota limits. The library keeps each idempotency key for a day, so
// theirs would fill the memory. If a late repeat could undo another call, the write has to use
// `State.use_key` instead.
pub fn without_key(caller: SignedIn<Text>) -> rules.Actor<Text> {
  rules.caller(caller).ignore_idempotency_key()
}

// The key for `State.use_key`. The same header is another key in another `scope`. An empty header
// is no key, or an app that always sent one would be heard only once.
pub fn key_of(request: Request, scope: Str = "") -> KeyHash? {
  key = try request.header_bytes("idempotency-key")
  if key.is_empty() { none } else { KeyHash(codec.hex(sha256.sha256(concat([scope, key])))) }
}

// A caller is admitted before their change has its turn, and the library only stops the change if
// their role was lowered in between. So one that puts them into dispatch has to ask again, or it
// could undo `State.take_out_of_dispatch`.
pub fn confirm_role(tx: Tx, role: Role) {
  if tx.members.get(tx.user_id)?.role != Int(role) {
    fail error.forbidden("Your role has just changed.")
  }
}

// Someone else's ride gets 404, as if it didn't exist.
pub fn own_ride(state: State, rider: Str, id: Str) -> Ride {
  claim if succeeds { result.arrival.rider == rider }

  ride = error.found(state.rides.get(id))
  if ride.arrival.rider != rider { fail error.not_found() }
  ride
}

// Returns the ride's id too. An offer that has run out gets 404, as someone else's does.
pub fn own_offer(state: State, driver: Str, id: Str, now: Moment) -> (Text, Ride, Offer) {
  (ride_id, ride) = error.found(deadlines.ride_still_held_by(state, driver, now))
  offer = ride.offer() else panic("a ride that a driver holds has an offer")
  if offer.id != id { fail error.not_found() }
  (ride_id, ride, offer)
}
