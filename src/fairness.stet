// What a round's offers have to be. Riders and drivers are named by their positions.
part of round

// How long a driver would take to reach a rider, or none if they may not be offered that ride.
spec fn time_to(zone: Zone, ride: Ride, driver: FreeDriver) -> Seconds? {
  if ride.passed_by.has(driver.id) { return none }
  zone.pickup_seconds(Ruler(ride.arrival.pickup).meters_to(driver.position))
}

spec fn has_driver(offers: [Assignment], driver: Int) -> Bool {
  any offer in offers { offer.driver == driver }
}

// Each offer has its own driver's time to its own rider, and nobody is in two.
pub spec fn is_possible(
  zone: Zone,
  rides: [Ride],
  drivers: [FreeDriver],
  offers: [Assignment],
) -> Bool {
  every j in 0..offers.size {
    offers[j].rider < rides.size
      and offers[j].driver < drivers.size
      and time_to(zone, rides[offers[j].rider], drivers[offers[j].driver]) == offers[j].seconds
      and every i in 0..j {
        offers[i].rider != offers[j].rider and offers[i].driver != offers[j].driver
      }
  }
}

// The batch's place in line, which is that of its first rider.
spec fn batch_place(rides: [Ride]) -> Int {
  rides.find_where(ride => ride.policy() is :batched) else rides.size
}

spec fn place_in_line(rides: [Ride], rider: Int) -> Int {
  if rides.get(rider)?.policy() == :batched { batch_place(rides) } else { rider }
}

// If a driver could serve a nearest-driver rider, then either that rider gets one who's at least as
// near, or the driver goes to someone who is ahead in line.
spec fn serves_nearest(
  zone: Zone,
  rides: [Ride],
  drivers: [FreeDriver],
  offers: [Assignment],
) -> Bool {
  every rider in 0..rides.size {
    every driver in 0..drivers.size {
      if rides[rider].policy() is :nearest
          and time_to(zone, rides[rider], drivers[driver]) is some(seconds) {
        any offer in offers {
          (offer.rider == rider and offer.seconds <= seconds)
            or (offer.driver == driver and place_in_line(rides, offer.rider) < rider)
        }
      }
    }
  }
}

// A way to serve some of the batched riders, without the drivers of the offers that are `ahead`.
spec fn is_batch(
  zone: Zone,
  rides: [Ride],
  drivers: [FreeDriver],
  ahead: [Assignment],
  batch: [Assignment],
) -> Bool {
  is_possible(zone, rides, drivers, batch) and every offer in batch {
    rides[offer.rider].policy() is :batched and not has_driver(ahead, offer.driver)
  }
}

spec fn under(policy: Policy, rides: [Ride], offers: [Assignment]) -> [Assignment] {
  offers.filter(offer => rides.get(offer.rider)?.policy() == policy)
}

// Given the offers to those who are ahead of the batch, no other batch serves more riders, or as
// many in fewer seconds.
spec fn serves_best_batch(
  zone: Zone,
  rides: [Ride],
  drivers: [FreeDriver],
  offers: [Assignment],
) -> Bool {
  ahead = offers.filter(offer => offer.rider < batch_place(rides))
  every other: List<Assignment> {
    if is_batch(zone, rides, drivers, ahead, other) {
      matching.is_no_worse(under(:batched, rides, offers), other)
    }
  }
}

// While a batch is open, nearest-driver riders get just the offers that they would if it closed.
pub proof fn open_batch_keeps_its_drivers(zone: Zone, rides: [Ride], drivers: [FreeDriver]) {
  require rides.size <= matching.max_riders
  claim if plan(zone, rides, drivers, true) returns closed {
    if plan(zone, rides, drivers, false) returns open { open == under(:nearest, rides, closed) }
  }

  if plan(zone, rides, drivers, true) returns closed {
    place = batch_place(rides)
    earlier = nearest_offers(zone, rides, drivers, 0, place, [])
    prove under(:nearest, rides, earlier) == earlier
    if place < rides.size {
      batch = batch_offers(zone, rides, drivers, earlier)
      later = nearest_offers(zone, rides, drivers, place, rides.size, earlier + batch)
      prove closed == earlier + batch + later
      prove under(:nearest, rides, batch).is_empty()
      prove under(:nearest, rides, later) == later
      prove under(:nearest, rides, earlier + batch + later) == earlier + later
    }
  }
}

// One rider's part of `serves_nearest`, among offers that are made one rider at a time.
spec fn chose_nearest(
  zone: Zone,
  ride: Ride,
  drivers: [FreeDriver],
  rider: Int,
  ahead: [Assignment],
  offers: [Assignment],
) -> Bool {
  every driver in 0..drivers.size {
    if time_to(zone, ride, drivers[driver]) is some(seconds) and not has_driver(ahead, driver) {
      any offer in offers {
        (offer.rider == rider and offer.seconds <= seconds)
          or (offer.driver == driver and offer.rider < rider)
      }
    }
  }
}
