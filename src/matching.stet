// The two ways to match riders with drivers. Both work on pickup times alone, and name riders and
// drivers by their positions.
part optimality

pub const max_seconds = 3_600
pub const max_riders = 1_000

pub type Seconds = u16 where it <= max_seconds

// How long each driver would take to reach one rider, or none for one who can't serve them.
pub type Row = List<Seconds?>

// A driver for a rider, and how long the pickup would take.
pub data Assignment { rider: Size, driver: Size, seconds: Seconds }

// Returns the driver who'd arrive first, and how long they'd take.
pub fn nearest(row: [Seconds?]) -> (Size, Seconds)? {
  claim (result is none) == row.all(time => time is none)
  claim if result is some((driver, seconds)) {
    driver < row.size and row[driver] == seconds and every time in row {
      if time is some(other) { seconds <= other }
    }
  }

  var best: (Size, Seconds)? = none
  for driver, time in row {
    seconds = time else continue
    if best is not some((_, least)) or seconds < least { best = (driver, seconds) }
  }

  best
}

// Serving a rider is worth more than all of a batch's pickups could cost. So the matching with the
// greatest gain serves the most riders, and takes the fewest seconds among those that do.
const reward = max_seconds * max_riders + 1

// An assignment that gains nothing is never better than leaving its rider out.
fn gain(time: Seconds?) -> Amount {
  if time is some(seconds) { reward - i32(seconds) } else { 0 }
}

// Serves as many riders as possible, with the least total pickup seconds. Of equally good batches,
// it doesn't always pick the one with the earliest riders.
pub fn best_batch(times: [Row], driver_count: Size) -> List<Assignment> {
  require times.size <= max_riders, times.all(row => row.size == driver_count)
  claim is_matching(times, result)
  claim every other: List<Assignment> {
    if is_matching(times, other) { is_no_worse(result, other) }
  }

  gains = times.map(row => row.map(time => gain(time)))
  var market = Market(times.size, driver_count)
  for rider in 0..times.size { market.add_rider(gains, rider) }

  assignments = market.assignments(times)
  rider_prices = market.rider_prices.map(price => Int(price))
  driver_prices = market.driver_prices.map(price => Int(price))
  if not is_certified(times, assignments, rider_prices, driver_prices) {
    panic("a batch's prices show that it's the best")
  }

  prove every other: List<Assignment> {
    if is_matching(times, other) { is_no_worse(assignments, other) }
  } by {
    if is_matching(times, other) {
      certified_is_best(times, assignments, other, rider_prices, driver_prices)
    }
  }

  assignments
}

// The search's numbers have narrow types, so that its inner loops run on vectors with no guards.
type Amount = i32 where 0 <= it <= reward

// The state of the Hungarian algorithm. Each rider and driver has a price, which is 0 if they're
// unmatched. A rider's and a driver's prices add up to at least their gain together, and to exactly
// that if they're matched.
type Market {
  rider_prices: List<Amount>,
  driver_prices: List<Amount>,
  driver_of: List<Size?>,
  rider_of: List<Size?>,
}

fn Market.new(rider_count: Size, driver_count: Size) -> Market {
  Market {
    rider_prices: List.filled(rider_count, reward),
    driver_prices: List.filled(driver_count, 0),
    driver_of: List.filled(rider_count, none),
    rider_of: List.filled(driver_count, none),
  }
}

// A chain of swaps that makes room for a new rider. It ends at a driver who was free, or at a rider
// who gives up their place, who may be the new one.
type ChainEnd = free_driver(Size) | left_out(Size)

// The cheapest chain, along with what the search learned about the drivers on the way.
data Chain {
  end: ChainEnd,
  cost: Amount,
  visited: List<(Size, Amount)>,  // each driver, and the cost of reaching them
  reached_from: List<u16>,        // by driver, the rider who'd take them
}

// Marks a visited driver among the search's costs. No real cost is lower, so it's never replaced,
// and as an unsigned number none is higher, so it's never the least.
const visited_mark: i32 = -1

// Lowers the cost of each driver who is cheaper to reach from this rider, and returns the least
// cost of any that hasn't been visited.
fn relax(
  edit costs: [i32],
  edit reached_from: [u16],
  rider: u16,
  base: i32,
  gains: [Amount],
  prices: [Amount],
) -> u32 {
  require reached_from.size == costs.size, gains.size == costs.size, prices.size == costs.size
  require 0 <= base <= 2 * reward

  var least = u32.max_value()
  for driver in 0..costs.size {
    (known, cost) = (costs[driver], base + prices[driver] - gains[driver])
    reached_from[driver] = if cost < known { rider } else { reached_from[driver] }
    costs[driver] = min(cost, known)
    least = min(least, u32.wrap(min(cost, known)))
  }

  least
}

// This is Dijkstra's search, in which a step costs the amount that two prices exceed their gain by.
fn Market.cheapest_chain(self, gains: [List<Amount>], newcomer: Size) -> Chain {
  var chain = Chain {
    end: :left_out(newcomer),
    cost: @rider_prices[newcomer],
    visited: [],
    reached_from: List.filled(@rider_of.size, u16(newcomer)),
  }

  var costs = List.filled(@rider_of.size, i32.max_value())
  var rider = newcomer
  var cost_so_far: Amount = 0
  loop {
    cost_to_leave: i32 = cost_so_far + @rider_prices[rider]
    if cost_to_leave < chain.cost {
      chain.end = :left_out(rider)
      chain.cost = cost_to_leave
    }

    least = relax(
      edit costs,
      edit chain.reached_from,
      u16(rider),
      cost_to_leave,
      gains[rider],
      @driver_prices,
    )
    if least >= u32(chain.cost) { return chain }
    cost_so_far = i32(least)
    next = costs.find(cost_so_far) else panic("some driver has the least cost")
    rider = @rider_of[next]
      else return Chain { ..chain, end: :free_driver(next), cost: cost_so_far }
    chain.visited.push((next, cost_so_far))
    costs[next] = visited_mark
  }
}

fn Market.add_rider(edit self, gains: [List<Amount>], newcomer: Size) {
  chain = @cheapest_chain(gains, newcomer)
  @rider_prices[newcomer] -= chain.cost
  for (driver, cost) in chain.visited {
    @driver_prices[driver] += chain.cost - cost
    @rider_prices[@rider_of[driver] else panic("a visited driver is matched")] -= chain.cost - cost
  }

  var freed: Size? = match chain.end {
    :free_driver(driver) => driver
    :left_out(rider) => @driver_of[rider].take()
  }

  while freed is some(driver) {
    rider = Int(chain.reached_from[driver])
    @rider_of[driver] = rider
    freed = replace(edit @driver_of[rider], driver)
  }
}

fn Market.assignments(self, times: [Row]) -> List<Assignment> {
  var assignments = List<Assignment>()
  for rider, matched in @driver_of {
    driver = matched else continue
    seconds = times[rider][driver] else panic("a matched driver can reach their rider")
    assignments.push(Assignment { rider, driver, seconds })
  }

  assignments
}
