// All that a rider or a driver is told about a ride. Nothing here may depend on its policy.
import json { Json }
import ./geo { Point }
import ./ride { Arrival, Enrollment, Offer, Ride }

// Records store this too.
pub type RiderStatus = waiting | accepted | picked_up | canceled | unserved

pub data RiderView is Json {
  id: Text,
  status: RiderStatus,
  pickup: Point,
  requested_at: Moment,
  driver_due_at: Moment?,
}

pub fn rider_status(ride: Ride) -> RiderStatus {
  match ride.status {
    // The wait for a first offer would give the policy away.
    :waiting | :offered(_) => :waiting
    :accepted(_) => :accepted
    :picked_up => :picked_up
    :canceled => :canceled
    :unserved => :unserved
  }
}

pub fn for_rider(id: Str, ride: Ride) -> RiderView {
  driver_due_at = if ride.status is :accepted(offer) {
    some(ride.since + 1s * Int(offer.pickup_seconds))
  } else {
    none
  }

  RiderView {
    id,
    status: rider_status(ride),
    pickup: ride.arrival.pickup,
    requested_at: ride.arrival.at,
    driver_due_at,
  }
}

pub type OfferStatus = offered | accepted

// This leaves out the ride's id and its time of arrival, which would show how long it was held.
pub data DriverView is Json {
  id: Text,
  status: OfferStatus,
  pickup: Point,
  pickup_seconds: Int,
  expires_at: Moment,
}

pub fn for_driver(ride: Ride) -> DriverView? {
  Offer { id, pickup_seconds, .. } = try ride.offer()
  DriverView {
    id,
    status: if ride.status is :accepted(_) { :accepted } else { :offered },
    pickup: ride.arrival.pickup,
    pickup_seconds,
    expires_at: ride.due_at(),
  }
}

pub proof fn views_ignore_the_policy(id: Str, ride: Ride, enrollment: Enrollment?) {
  spec twin = Ride { ..ride, arrival: Arrival { ..ride.arrival, enrollment } }
  claim identical(for_rider(id, ride), for_rider(id, twin))
  claim identical(for_driver(ride), for_driver(twin))
}

pub proof fn riders_never_see_offers(id: Str, ride: Ride, offer: Offer, now: Moment) {
  require ride.status is :waiting

  spec offered = ride.with_status(:offered(offer), now)
  claim identical(for_rider(id, offered), for_rider(id, ride))
  claim if offered.released(now) returns declined {
    identical(for_rider(id, declined), for_rider(id, ride))
  }
}
