// All that a rider is told about a ride. Nothing here may depend on its policy.
import json { Json }
import ./geo { Point }
import ./ride { Arrival, Enrollment, Ride }

pub type RiderStatus = waiting | canceled | unserved

pub data RiderView is Json { id: Text, status: RiderStatus, pickup: Point, requested_at: Moment }

pub fn for_rider(id: Str, ride: Ride) -> RiderView {
  status: RiderStatus = match ride.status {
    :waiting => :waiting
    :canceled => :canceled
    :unserved => :unserved
  }

  RiderView { id, status, pickup: ride.arrival.pickup, requested_at: ride.arrival.at }
}

pub proof fn views_ignore_the_policy(id: Str, ride: Ride, enrollment: Enrollment?) {
  spec twin = Ride { ..ride, arrival: Arrival { ..ride.arrival, enrollment } }
  claim identical(for_rider(id, ride), for_rider(id, twin))
}
