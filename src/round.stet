// Decides who is offered to whom in one zone, at one moment.
part fairness

import ./geo { Point, Ruler }
import ./matching { Assignment, Row, Seconds }
import ./ride { Ride }
import ./trial { Policy }
import ./zone { Zone }

pub data FreeDriver { id: Text, position: Point }

// Returns the offers to make now. `rides` are those that are waiting, in order of arrival.
//
// Just after a switch, riders of both policies want the same drivers. If the nearest-driver ones
// took whoever was free while a batch was still open, batching would be blamed for the waits. So
// the batch has its first rider's place in line, and the drivers it would use are kept for it.
pub fn plan(
  zone: Zone,
  rides: [Ride],
  drivers: [FreeDriver],
  closes_batch: Bool,
) -> List<Assignment> {
  require rides.size <= matching.max_riders

  claim is_possible(zone, rides, drivers, result)
  claim every offer in result { closes_batch or rides[offer.rider].policy() is :nearest }

  // `open_batch_keeps_its_drivers` covers the rounds that don't close the batch.
  claim if closes_batch { serves_nearest(zone, rides, drivers, result) }
  claim if closes_batch { serves_best_batch(zone, rides, drivers, result) }

  first_batched = rides.find_where(ride => ride.policy() is :batched) else rides.size
  earlier = nearest_offers(zone, rides, drivers, 0, first_batched, [])
  prove earlier.filter(offer => offer.rider < batch_place(rides)) == earlier
  prove under(:batched, rides, earlier).is_empty()
  if first_batched == rides.size { return earlier }
  has_rivals = rides[first_batched..].any(ride => ride.policy() is :nearest)
  if not closes_batch and not has_rivals { return earlier }

  batch = batch_offers(zone, rides, drivers, earlier)
  later = nearest_offers(zone, rides, drivers, first_batched, rides.size, earlier + batch)
  prove under(:batched, rides, later).is_empty()
  prove under(:batched, rides, batch) == batch
  prove under(:batched, rides, earlier + batch + later) == batch
  prove batch.filter(offer => offer.rider < batch_place(rides)).is_empty()
  prove later.filter(offer => offer.rider < batch_place(rides)).is_empty()
  prove (earlier + batch + later).filter(offer => offer.rider < batch_place(rides)) == earlier
  if closes_batch { earlier + batch + later } else { earlier + later }
}

// Lets the nearest-driver riders in `start..end` choose in turn, from the drivers who have none of
// the offers that are `ahead`.
fn nearest_offers(
  zone: Zone,
  rides: [Ride],
  drivers: [FreeDriver],
  start: Size,
  end: Size,
  ahead: [Assignment],
) -> List<Assignment> {
  require start <= end <= rides.size

  claim is_possible(zone, rides, drivers, result)
  claim every offer in result {
    start <= offer.rider < end
      and rides[offer.rider].policy() is :nearest
      and not has_driver(ahead, offer.driver)
  }

  claim every rider in start..end {
    if rides[rider].policy() is :nearest {
      chose_nearest(zone, rides[rider], drivers, rider, ahead, result)
    }
  }

  var offers = List<Assignment>(), is_taken = mark_taken(drivers.size, ahead)
  for rider in start..end {
    invariant every driver in 0..drivers.size {
      is_taken[driver] == (has_driver(ahead, driver) or has_driver(offers, driver))
    }

    invariant every offer in offers {
      start <= offer.rider < rider
        and rides[offer.rider].policy() is :nearest
        and not has_driver(ahead, offer.driver)
    }

    // Later offers don't spoil the choice of a rider who has had their turn.
    invariant every done in start..rider {
      if rides[done].policy() is :nearest {
        chose_nearest(zone, rides[done], drivers, done, ahead, offers)
      }
    }

    if rides[rider].policy() is :batched { continue }
    times = pickup_times(zone, rides[rider], drivers, is_taken)
    (driver, seconds) = matching.nearest(times) else continue
    is_taken[driver] = true
    offers.push(Assignment { rider, driver, seconds })
  }

  offers
}

// Matches all of the batched riders, with the drivers who have none of the offers that are `ahead`.
fn batch_offers(
  zone: Zone,
  rides: [Ride],
  drivers: [FreeDriver],
  ahead: [Assignment],
) -> List<Assignment> {
  require rides.size <= matching.max_riders

  claim is_batch(zone, rides, drivers, ahead, result)
  claim every other: List<Assignment> {
    if is_batch(zone, rides, drivers, ahead, other) { matching.is_no_worse(result, other) }
  }

  is_taken = mark_taken(drivers.size, ahead)

  // This list has a name only so that the proof step below can refer to it.
  everyone = List.filled_by(rides.size, at => at)
  batch = everyone.filter(at => rides[at].policy() is :batched)
  prove every at in 0..rides.size {
    if rides[at].policy() is :batched { batch.has(everyone[at]) }
  }

  times = batch.map(at => pickup_times(zone, rides[at], drivers, is_taken))
  assignments = matching.best_batch(times, drivers.size)
  offers =
    assignments.map(assignment => Assignment { ..assignment, rider: batch[assignment.rider] })

  // Any other batch is also a matching of `times`, once its riders are numbered as the rows are.
  prove every other: List<Assignment> {
    if is_batch(zone, rides, drivers, ahead, other) { matching.is_no_worse(offers, other) }
  } by {
    spec renumbered = other.map(assignment => Assignment {
      ..assignment,
      rider: batch.find(assignment.rider) else 0,
    })

    prove every j in 0..other.size {
      renumbered[j].rider < batch.size
        and batch[renumbered[j].rider] == other[j].rider
        and renumbered[j].driver == other[j].driver
        and renumbered[j].seconds == other[j].seconds
    }

    prove matching.is_no_worse(assignments, renumbered)
  }

  offers
}

fn mark_taken(driver_count: Size, offers: [Assignment]) -> List<Bool> {
  claim result.size == driver_count
  claim every driver in 0..driver_count { result[driver] == has_driver(offers, driver) }

  var is_taken = List.filled(driver_count, false)
  for offer in offers { is_taken[offer.driver] = true }
  is_taken
}

fn pickup_times(zone: Zone, ride: Ride, drivers: [FreeDriver], is_taken: [Bool]) -> Row {
  claim result.size == drivers.size
  claim every at in 0..drivers.size {
    result[at] == if is_taken[at] { none } else { time_to(zone, ride, drivers[at]) }
  }

  ruler = Ruler(ride.arrival.pickup)
  List.filled_by(drivers.size, at => {
    if is_taken[at] or ride.passed_by.has(drivers[at].id) { return none }
    zone.pickup_seconds(ruler.meters_to(drivers[at].position))
  })
}
