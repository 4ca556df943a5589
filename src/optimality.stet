// Why a batch is the best there is. The search isn't proved. It leaves a price on each rider and
// driver, which `is_certified` tests on every call, and the lemmas here show that no matching can
// beat one that passes.
part of matching

// Each assignment is one that `times` allows, and nobody is in two.
pub spec fn is_matching(times: [Row], assignments: [Assignment]) -> Bool {
  every j in 0..assignments.size {
    assignments[j].rider < times.size
      and assignments[j].driver < times[assignments[j].rider].size
      and times[assignments[j].rider][assignments[j].driver] == assignments[j].seconds
      and every i in 0..j {
        assignments[i].rider != assignments[j].rider
          and assignments[i].driver != assignments[j].driver
      }
  }
}

spec fn total_seconds(assignments: [Assignment]) -> Int {
  assignments.sum(assignment => Int(assignment.seconds))
}

pub spec fn is_no_worse(assignments: [Assignment], other: [Assignment]) -> Bool {
  assignments.size > other.size
    or (assignments.size == other.size and total_seconds(assignments) <= total_seconds(other))
}

spec fn total_gain(assignments: [Assignment]) -> Int {
  reward * assignments.size - total_seconds(assignments)
}

// No price is negative, and no assignment could gain more than its two prices.
spec fn covers(times: [Row], rider_prices: [Int], driver_prices: [Int]) -> Bool {
  rider_prices.size == times.size
    and (every price in rider_prices { price >= 0 })
    and (every price in driver_prices { price >= 0 })
    and every rider in 0..times.size {
      times[rider].size == driver_prices.size and every driver in 0..driver_prices.size {
        if times[rider][driver] is some(seconds) {
          rider_prices[rider] + driver_prices[driver] >= reward - Int(seconds)
        }
      }
    }
}

fn assignments_are_allowed(times: [Row], assignments: [Assignment]) -> Bool {
  claim if result { is_matching(times, assignments) }

  for at, assignment in assignments {
    if times.get(assignment.rider)?.get(assignment.driver) != some(assignment.seconds) {
      return false
    }

    if assignments[..at].any(
      other => other.rider == assignment.rider or other.driver == assignment.driver
    ) {
      return false
    }
  }

  true
}

fn prices_cover_gains(times: [Row], rider_prices: [Int], driver_prices: [Int]) -> Bool {
  claim if result { covers(times, rider_prices, driver_prices) }

  if rider_prices.size != times.size { return false }
  for rider, row in times {
    if row.size != driver_prices.size { return false }
    for driver, time in row {
      if time is some(seconds) and rider_prices[rider] + driver_prices[driver] < gain(seconds) {
        return false
      }
    }
  }

  rider_prices.all(price => price >= 0) and driver_prices.all(price => price >= 0)
}

fn is_certified(
  times: [Row],
  assignments: [Assignment],
  rider_prices: [Int],
  driver_prices: [Int],
) -> Bool {
  claim if result {
    is_matching(times, assignments) and covers(times, rider_prices, driver_prices)
  }

  claim if result {
    total_gain(assignments) == rider_prices.sum() + driver_prices.sum()
  }

  gained = reward * assignments.size - assignments.sum(assignment => Int(assignment.seconds))
  assignments_are_allowed(times, assignments)
    and prices_cover_gains(times, rider_prices, driver_prices)
    and gained == rider_prices.sum() + driver_prices.sum()
}

// No matching gains more than all of the prices together. The last assignment gains at most its own
// two, and the other assignments have no use for those.
proof fn gain_is_within_prices(
  assignments: [Assignment],
  rider_prices: [Int],
  driver_prices: [Int],
) {
  require every price in rider_prices { price >= 0 }
  require every price in driver_prices { price >= 0 }
  require every j in 0..assignments.size {
    assignments[j].rider < rider_prices.size
      and assignments[j].driver < driver_prices.size
      and rider_prices[assignments[j].rider] + driver_prices[assignments[j].driver]
        >= reward - Int(assignments[j].seconds)
      and every i in 0..j {
        assignments[i].rider != assignments[j].rider
          and assignments[i].driver != assignments[j].driver
      }
  }

  claim total_gain(assignments) <= rider_prices.sum() + driver_prices.sum()

  if assignments.last() is some(last) {
    gain_is_within_prices(
      assignments[..assignments.size - 1],
      rider_prices.with_item_at(last.rider, 0),
      driver_prices.with_item_at(last.driver, 0),
    )
  }
}

proof fn certified_is_best(
  times: [Row],
  assignments: [Assignment],
  other: [Assignment],
  rider_prices: [Int],
  driver_prices: [Int],
) {
  require times.size <= max_riders, is_matching(times, other)
  require covers(times, rider_prices, driver_prices)
  require total_gain(assignments) == rider_prices.sum() + driver_prices.sum()
  claim is_no_worse(assignments, other)

  gain_is_within_prices(other, rider_prices, driver_prices)
  pigeonhole_in_range(other, assignment => assignment.rider, 0, times.size)

  // So a matching's seconds come to less than the reward for one more rider.
  prove total_seconds(other) <= max_seconds * other.size
}
