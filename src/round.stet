// Decides who is offered to whom in one zone, at one moment.
import ./geo { Point, Ruler }
import ./matching { Pair, Row, Seconds }
import ./ride { Ride }
import ./zone { Zone }

pub data FreeDriver { id: Text, position: Point }

fn pickup_times(zone: Zone, ride: Ride, drivers: [FreeDriver], is_taken: [Bool]) -> Row {
  ruler = Ruler(ride.arrival.pickup)
  List.filled_by(drivers.size, at => {
    if is_taken[at] or ride.passed_by.has(drivers[at].id) { return none }
    zone.pickup_seconds(ruler.meters_to(drivers[at].position))
  })
}

// Returns the offers to make now. `rides` are those that are waiting, in order of arrival.
//
// Just after a switch, riders of both policies want the same drivers. If the nearest-driver ones
// took whoever was free while a batch was still open, batching would be blamed for the waits. So
// the batch has its first rider's place in line, and the drivers it would use are kept for it.
pub fn plan(zone: Zone, rides: [Ride], drivers: [FreeDriver], closes_batch: Bool) -> List<Pair> {
  require rides.size <= matching.max_riders

  var offers = List<Pair>(), is_taken = List.filled(drivers.size, false)
  batch = List.filled_by(rides.size, at => at).filter(at => rides[at].policy() is :batched)
  for rider, ride in rides {
    if ride.policy() is :nearest {
      (driver, seconds) =
        matching.nearest(pickup_times(zone, ride, drivers, is_taken)) else continue
      is_taken[driver] = true
      offers.push(Pair { rider, driver, seconds })
    } else if rider == batch[0] {
      has_rivals = rides[rider..].any(later => later.policy() is :nearest)
      if not closes_batch and not has_rivals { break }
      times = batch.map(at => pickup_times(zone, rides[at], drivers, is_taken))
      for pair in matching.best_batch(times, drivers.size) {
        is_taken[pair.driver] = true
        if closes_batch { offers.push(Pair { ..pair, rider: batch[pair.rider] }) }
      }
    }
  }

  offers
}
