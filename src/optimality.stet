// Why a batch is the best there is. The search isn't proved. It leaves a price on each rider and
// driver, which `is_certified` tests on every call, and the lemmas here show that no matching can
// beat one that passes.
part of matching

// Each pair is one that `times` allows, and nobody is in two.
pub spec fn is_matching(times: [Row], pairs: [Pair]) -> Bool {
  every j in 0..pairs.size {
    pairs[j].rider < times.size
      and pairs[j].driver < times[pairs[j].rider].size
      and times[pairs[j].rider][pairs[j].driver] == pairs[j].seconds
      and every i in 0..j {
        pairs[i].rider != pairs[j].rider and pairs[i].driver != pairs[j].driver
      }
  }
}

spec fn total_seconds(pairs: [Pair]) -> Int { pairs.sum(pair => Int(pair.seconds)) }

pub spec fn is_no_worse(pairs: [Pair], other: [Pair]) -> Bool {
  pairs.size > other.size
    or (pairs.size == other.size and total_seconds(pairs) <= total_seconds(other))
}

spec fn total_gain(pairs: [Pair]) -> Int { reward * pairs.size - total_seconds(pairs) }

// No price is negative, and no pair could gain more than its two prices.
spec fn covers(times: [Row], rider_prices: [Int], driver_prices: [Int]) -> Bool {
  rider_prices.size == times.size
    and (every price in rider_prices { price >= 0 })
    and (every price in driver_prices { price >= 0 })
    and every rider in 0..times.size {
      times[rider].size == driver_prices.size and every driver in 0..driver_prices.size {
        if times[rider][driver] is some(seconds) {
          rider_prices[rider] + driver_prices[driver] >= reward - Int(seconds)
        }
      }
    }
}

fn pairs_are_allowed(times: [Row], pairs: [Pair]) -> Bool {
  claim if result { is_matching(times, pairs) }

  for at, pair in pairs {
    if times.get(pair.rider)?.get(pair.driver) != some(pair.seconds) { return false }
    if pairs[..at].any(other => other.rider == pair.rider or other.driver == pair.driver) {
      return false
    }
  }

  true
}

fn prices_cover_gains(times: [Row], rider_prices: [Int], driver_prices: [Int]) -> Bool {
  claim if result { covers(times, rider_prices, driver_prices) }

  if rider_prices.size != times.size { return false }
  for rider, row in times {
    if row.size != driver_prices.size { return false }
    for driver, time in row {
      if time is some(seconds) and rider_prices[rider] + driver_prices[driver] < gain(seconds) {
        return false
      }
    }
  }

  rider_prices.all(price => price >= 0) and driver_prices.all(price => price >= 0)
}

fn is_certified(times: [Row], pairs: [Pair], rider_prices: [Int], driver_prices: [Int]) -> Bool {
  claim if result {
    is_matching(times, pairs) and covers(times, rider_prices, driver_prices)
  }

  claim if result {
    total_gain(pairs) == rider_prices.sum() + driver_prices.sum()
  }

  gained = reward * pairs.size - pairs.sum(pair => Int(pair.seconds))
  pairs_are_allowed(times, pairs)
    and prices_cover_gains(times, rider_prices, driver_prices)
    and gained == rider_prices.sum() + driver_prices.sum()
}

// No matching gains more than all of the prices together. The last pair gains at most its own two,
// and the other pairs have no use for those.
proof fn gain_is_within_prices(pairs: [Pair], rider_prices: [Int], driver_prices: [Int]) {
  require every price in rider_prices { price >= 0 }
  require every price in driver_prices { price >= 0 }
  require every j in 0..pairs.size {
    pairs[j].rider < rider_prices.size
      and pairs[j].driver < driver_prices.size
      and rider_prices[pairs[j].rider] + driver_prices[pairs[j].driver]
        >= reward - Int(pairs[j].seconds)
      and every i in 0..j {
        pairs[i].rider != pairs[j].rider and pairs[i].driver != pairs[j].driver
      }
  }

  claim total_gain(pairs) <= rider_prices.sum() + driver_prices.sum()

  if pairs.last() is some(last) {
    gain_is_within_prices(
      pairs[..pairs.size - 1],
      rider_prices.with_item_at(last.rider, 0),
      driver_prices.with_item_at(last.driver, 0),
    )
  }
}

proof fn certified_is_best(
  times: [Row],
  pairs: [Pair],
  other: [Pair],
  rider_prices: [Int],
  driver_prices: [Int],
) {
  require times.size <= max_riders, is_matching(times, other)
  require covers(times, rider_prices, driver_prices)
  require total_gain(pairs) == rider_prices.sum() + driver_prices.sum()
  claim is_no_worse(pairs, other)

  gain_is_within_prices(other, rider_prices, driver_prices)
  pigeonhole_in_range(other, pair => pair.rider, 0, times.size)

  // So a matching's seconds come to less than the reward for one more rider.
  prove total_seconds(other) <= max_seconds * other.size
}
