import ./geo { Area }
import ./ride { Arrival, Enrollment }

const town = Zone {
  area: Area { south: 0.0, west: 0.0, north: 1.0, east: 1.0 },
  speed_kmh: 36,
  max_pickup_seconds: 100,
}

// Places are on one road, and are named by how many seconds along it they are.
fn point_at(seconds: Int) -> Point { Point { lat: F64(seconds) * 10.0 / 111_195.0, lon: 0.5 } }

fn ride_at(place: Int, policy: Policy) -> Ride {
  enrollment = Enrollment { trial: "t", block: 0, policy, batch_seconds: 10, is_settling: false }
  Ride(Arrival {
    rider: "ann",
    zone: "town",
    pickup: point_at(place),
    at: Moment.epoch(),
    enrollment,
  })
}

fn drivers_at(places: [Int]) -> List<FreeDriver> {
  places.map(place => FreeDriver { id: "at {place}", position: point_at(place) })
}

// Returns each offer's rider and driver.
fn offers(rides: [Ride], places: [Int], closes_batch: Bool) -> List<(Int, Int)> {
  plan(town, rides, drivers_at(places), closes_batch)
    .map(assignment => (assignment.rider, assignment.driver))
}

test "nearest-driver riders choose in order of arrival, and a batch does better for them all" {
  expect offers([ride_at(40, :nearest), ride_at(60, :nearest)], [0, 50], false) == [(0, 1), (1, 0)]
  batched = [ride_at(40, :batched), ride_at(60, :batched)]
  expect offers(batched, [0, 50], false).is_empty()
  expect offers(batched, [0, 50], true) == [(0, 0), (1, 1)]
}

test "nobody is offered to a driver who is too far away, or who has passed them up" {
  ride = ride_at(0, each(Policy.all))
  expect offers([ride], [100], true) == [(0, 0)] and offers([ride], [101], true).is_empty()
  expect offers([Ride { ..ride, passed_by: Set.of(["at 5"]) }], [5, 50], true) == [(0, 1)]
}

test "an open batch keeps the drivers that it needs from later arrivals, and no others" {
  rides = [ride_at(0, :batched), ride_at(10, :nearest)]
  expect offers(rides, [10], false).is_empty()
  expect offers(rides, [10, 50], false) == [(1, 1)]
  expect offers([ride_at(500, :batched), ride_at(10, :nearest)], [10], false) == [(1, 0)]
}

test "an earlier nearest-driver rider goes before a batch" {
  expect offers([ride_at(50, :nearest), ride_at(0, :batched)], [0], true) == [(0, 0)]
}

type Place = Int where 0 <= it <= 300

test "nobody gets two offers, and after a batch no waiting rider has a free driver in reach" (
  riders: List<(Place, Policy)>,
  places: List<Place>,
) {
  made = offers(
    riders.map(((place, policy)) => ride_at(place, policy)),
    places.map(place => place),
    true,
  )
  (served, busy) = (Set.of(made.map(offer => offer.0)), Set.of(made.map(offer => offer.1)))
  expect served.size == made.size and busy.size == made.size
  for rider, (pickup, _) in riders {
    for driver, place in places {
      expect served.has(rider) or busy.has(driver) or (pickup - place).abs() > 100
    }
  }
}

test "a batch that's spread along the line gives each of its riders their own driver" {
  rides = [
    ride_at(1_000, :nearest),
    ride_at(40, :batched),
    ride_at(45, :nearest),
    ride_at(60, :batched),
  ]

  expect offers(rides, [140, 50, 1_010, 0], true) == [(0, 2), (1, 3), (3, 1), (2, 0)]
  expect offers(rides, [140, 50, 1_010, 0], false) == [(0, 2), (2, 0)]
}

// The claims share the code's way of working out a pickup time, so this checks it on the road.
test "an offer's seconds are the time from its driver to its rider" (
  riders: List<(Place, Policy)>,
  places: List<Place>,
) {
  rides = riders.map(((place, policy)) => ride_at(place, policy))
  for offer in plan(town, rides, drivers_at(places.map(place => place)), true) {
    expect offer.seconds == (riders[offer.rider].0 - places[offer.driver]).abs()
  }
}
