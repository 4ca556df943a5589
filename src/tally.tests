import ./geo { Point }
import ./ride { Arrival, Offer, Status }

const offer = Offer { id: "o", driver: "dan", pickup_seconds: 40 }

// Follows one ride through these statuses, each at so many seconds after its arrival.
fn tally_of(steps: [(Status, Int)], is_settling: Bool) -> Tally {
  (pickup, at) = (Point { lat: 0.0, lon: 0.0 }, Moment.epoch())
  var tally = Tally {}
  var ride = Ride(Arrival { rider: "ann", zone: "town", pickup, at, enrollment: none })
  tally.follow_ride(none, ride, is_settling)
  for (status, seconds) in steps {
    next = ride.with_status(status, at + 1s * seconds)
    tally.follow_ride(ride, next, is_settling)
    ride = next
  }

  tally
}

test "a wait runs from the request, and a pickup from the last acceptance" {
  steps: List<(Status, Int)> = [
    (:accepted(offer), 5),
    (:waiting, 9),
    (:accepted(offer), 20),
    (:picked_up, 70),
  ]
  expect tally_of(steps, false) == Tally { picked_up: 1, wait_ms: 70_000, pickup_ms: 50_000 }
  expect tally_of(steps, true) == Tally { left_out: 1 }
}

test "a wait and a pickup time each count as zero if they'd be below it" {
  expect tally_of([(:accepted(offer), -300), (:picked_up, -260)], false)
    == Tally { picked_up: 1, pickup_ms: 40_000 }
  expect tally_of([(:accepted(offer), 400), (:picked_up, 140)], false)
    == Tally { picked_up: 1, wait_ms: 140_000 }
}

test "a ride is open until it ends, and ends once" {
  expect tally_of([(:offered(offer), 1)], false) == Tally { open: 1 }
  expect tally_of([(:canceled, 1), (:canceled, 2)], false) == Tally { canceled: 1 }
  expect tally_of([(:unserved, 600)], false) == Tally { unserved: 1 }
}
