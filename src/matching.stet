// The two ways to match riders with drivers. Both work on pickup times alone, and name riders and
// drivers by their positions.
part optimality

pub const max_seconds = 3_600
pub const max_riders = 1_000

pub type Seconds = u16 where it <= max_seconds

// How long each driver would take to reach one rider, or none for one who can't serve them.
pub type Row = List<Seconds?>

pub data Pair { rider: Size, driver: Size, seconds: Seconds }

// Returns the driver who'd arrive first, and how long they'd take.
pub fn nearest(row: [Seconds?]) -> (Size, Seconds)? {
  claim (result is none) == row.all(time => time is none)
  claim if result is some((driver, seconds)) {
    driver < row.size and row[driver] == seconds and every time in row {
      if time is some(other) { seconds <= other }
    }
  }

  var best: (Size, Seconds)? = none
  for driver, time in row {
    seconds = time else continue
    if best is not some((_, least)) or seconds < least { best = (driver, seconds) }
  }

  best
}

// Serving a rider is worth more than all of a batch's pickups could cost. So the matching with the
// greatest gain serves the most riders, and takes the fewest seconds among those that do.
const reward = max_seconds * max_riders + 1

fn gain(seconds: Seconds) -> Int { reward - Int(seconds) }

// Serves as many riders as possible, with the least total pickup seconds. Where it makes no
// difference, a later rider doesn't take the place of an earlier one.
pub fn best_batch(times: [Row], driver_count: Size) -> List<Pair> {
  require times.size <= max_riders, times.all(row => row.size == driver_count)
  claim is_matching(times, result)
  claim every other: List<Pair> {
    if is_matching(times, other) { is_no_worse(result, other) }
  }

  var market = Market(times.size, driver_count)
  for rider in 0..times.size { market.add_rider(times, rider) }
  pairs = market.pairs(times)
  if not is_certified(times, pairs, market.rider_prices, market.driver_prices) {
    panic("a batch's prices show that it's the best")
  }

  prove every other: List<Pair> {
    if is_matching(times, other) { is_no_worse(pairs, other) }
  } by {
    if is_matching(times, other) {
      certified_is_best(times, pairs, other, market.rider_prices, market.driver_prices)
    }
  }

  pairs
}

// The state of the Hungarian algorithm. Each rider and driver has a price that's at least 0, and is
// 0 if they're unmatched. A rider's and a driver's prices add up to at least their gain together,
// and to exactly that if they're matched.
type Market {
  rider_prices: List<Int>,
  driver_prices: List<Int>,
  driver_of: List<Size?>,
  rider_of: List<Size?>,
}

fn Market.new(rider_count: Size, driver_count: Size) -> Market {
  Market {
    rider_prices: List.filled(rider_count, reward),
    driver_prices: List.filled(driver_count, 0),
    driver_of: List.filled(rider_count, none),
    rider_of: List.filled(driver_count, none),
  }
}

// A chain of swaps that makes room for a new rider. It ends at a driver who was free, or at a rider
// who gives up their place, who may be the new one.
type ChainEnd = free_driver(Size) | left_out(Size)

// The cheapest chain, along with what the search learned about the drivers on the way.
data Chain {
  end: ChainEnd,
  cost: Int,
  visited: List<(Size, Int)>,  // each driver, and the cost of reaching them
  reached_from: List<Size>,    // by driver, the rider who'd take them
}

const unreached = Int.max_value()

// This is Dijkstra's search, in which a step costs the amount that two prices exceed their gain by.
fn Market.cheapest_chain(self, times: [Row], newcomer: Size) -> Chain {
  driver_count = @rider_of.size
  var chain = Chain {
    end: :left_out(newcomer),
    cost: @rider_prices[newcomer],
    visited: [],
    reached_from: List.filled(driver_count, newcomer),
  }

  var costs = List.filled(driver_count, unreached)
  var unvisited = List.filled_by(driver_count, at => at)
  var rider = newcomer, cost_so_far = 0
  loop {
    cost_to_leave = cost_so_far + @rider_prices[rider]
    if cost_to_leave < chain.cost {
      chain.end = :left_out(rider)
      chain.cost = cost_to_leave
    }

    row = times[rider]
    var closest = 0, least = unreached
    for at, driver in unvisited {
      if row[driver] is some(seconds) {
        cost = cost_to_leave + @driver_prices[driver] - gain(seconds)
        if cost < costs[driver] {
          costs[driver] = cost
          chain.reached_from[driver] = rider
        }
      }

      if costs[driver] < least {
        closest = at
        least = costs[driver]
      }
    }

    if least >= chain.cost { return chain }
    next = unvisited.swap_remove(closest)
    rider = @rider_of[next] else return Chain { ..chain, end: :free_driver(next), cost: least }
    chain.visited.push((next, least))
    cost_so_far = least
  }
}

fn Market.add_rider(edit self, times: [Row], newcomer: Size) {
  chain = @cheapest_chain(times, newcomer)
  @rider_prices[newcomer] -= chain.cost
  for (driver, cost) in chain.visited {
    @driver_prices[driver] += chain.cost - cost
    @rider_prices[@rider_of[driver] else panic("a visited driver is matched")] -= chain.cost - cost
  }

  var freed: Size? = match chain.end {
    :free_driver(driver) => driver
    :left_out(rider) => @driver_of[rider].take()
  }

  while freed is some(driver) {
    rider = chain.reached_from[driver]
    @rider_of[driver] = rider
    freed = replace(edit @driver_of[rider], driver)
  }
}

fn Market.pairs(self, times: [Row]) -> List<Pair> {
  var pairs = List<Pair>()
  for rider, matched in @driver_of {
    driver = matched else continue
    seconds = times[rider][driver] else panic("a matched driver can reach their rider")
    pairs.push(Pair { rider, driver, seconds })
  }

  pairs
}
