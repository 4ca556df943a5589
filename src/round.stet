// Decides who is offered to whom in one zone, at one moment.
import ./geo { Point, Ruler }
import ./matching { Pair, Row, Seconds }
import ./ride { Ride }
import ./zone { Zone }

pub data FreeDriver { id: Text, position: Point }

fn pickup_times(zone: Zone, ride: Ride, drivers: [FreeDriver], is_taken: [Bool]) -> Row {
  claim result.size == drivers.size
  claim every at in 0..drivers.size {
    if result[at] is not none { not is_taken[at] }
  }

  ruler = Ruler(ride.arrival.pickup)
  List.filled_by(drivers.size, at => {
    if is_taken[at] or ride.passed_by.has(drivers[at].id) { return none }
    zone.pickup_seconds(ruler.meters_to(drivers[at].position))
  })
}

spec fn has_no_driver_twice(offers: [Pair]) -> Bool {
  every j in 0..offers.size {
    every i in 0..j { offers[i].driver != offers[j].driver }
  }
}

// Returns the offers to make now. `rides` are those that are waiting, in order of arrival.
//
// Just after a switch, riders of both policies want the same drivers. If the nearest-driver ones
// took whoever was free while a batch was still open, batching would be blamed for the waits. So
// the batch has its first rider's place in line, and the drivers it would use are kept for it.
pub fn plan(zone: Zone, rides: [Ride], drivers: [FreeDriver], closes_batch: Bool) -> List<Pair> {
  require rides.size <= matching.max_riders

  claim has_no_driver_twice(result)
  claim every offer in result {
    offer.rider < rides.size and (closes_batch or rides[offer.rider].policy() is :nearest)
  }

  var offers = List<Pair>(), is_taken = List.filled(drivers.size, false)
  batch = List.filled_by(rides.size, at => at).filter(at => rides[at].policy() is :batched)
  for rider, ride in rides {
    invariant every offer in offers { offer.driver < drivers.size and is_taken[offer.driver] }

    if ride.policy() is :nearest {
      (driver, seconds) =
        matching.nearest(pickup_times(zone, ride, drivers, is_taken)) else continue
      is_taken[driver] = true
      offers.push(Pair { rider, driver, seconds })
    } else if rider == batch[0] {
      has_rivals = rides[rider..].any(later => later.policy() is :nearest)
      if not closes_batch and not has_rivals { break }
      times = batch.map(at => pickup_times(zone, rides[at], drivers, is_taken))
      pairs = matching.best_batch(times, drivers.size)
      for done, pair in pairs {
        invariant every at in done..pairs.size { not is_taken[pairs[at].driver] }

        is_taken[pair.driver] = true
        if closes_batch { offers.push(Pair { ..pair, rider: batch[pair.rider] }) }
      }
    }
  }

  offers
}
