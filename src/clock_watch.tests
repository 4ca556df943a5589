import ./geo { Point }
import ./ride { Arrival, Offer, Status }
import ./state { empty_state }

test "a backlog takes several changes, which alter only its times, and no accepted ride" {
  (now, here) = (Moment.epoch(), Point { lat: 0.5, lon: 0.5 })
  var state = empty_state()
  for number in 0..1_600 {
    (id, at) = ("{number}", now + 1h)
    offer = Offer { id, driver: id, pickup_seconds: 40 }
    status = [Status.waiting, :offered(offer), :accepted(offer)][number % 3]
    ride = Ride(Arrival { rider: id, zone: "town", pickup: here, at, enrollment: none })
    state.save_ride(id, ride.with_status(status, at), at)
    state.shifts.put(id, Shift { zone: "town", position: here, ends_at: at + 30s })
  }

  rides = state.rides.all().to_list()
  for _ in 0..4 { expect pull_in_deadlines(edit state, now) }
  expect not pull_in_deadlines(edit state, now)
  expect state.rounds.get("town")?.at == now
  for (id, was) in rides {
    expect state.rides.get(id)
      == if was.status is :accepted(_) { was } else { Ride { ..was, since: now } }
    expect state.shifts.get(id) == Shift { zone: "town", position: here, ends_at: now + 30s }
  }
}
