import graph
import random

fn score(assignments: [Assignment]) -> (Int, Int) {
  (assignments.size, assignments.sum(assignment => Int(assignment.seconds)))
}

// Tries every matching, and returns the most riders served and the least seconds for that many.
fn best_score(times: [Row], busy: [Size]) -> (Int, Int) {
  row = times.first() else return (0, 0)
  var best = best_score(times[1..], busy)
  for driver, time in row {
    if time is some(seconds) and not busy.has(driver) {
      (served, total) = best_score(times[1..], busy + [driver])
      if (-(served + 1), total + seconds) < (-best.0, best.1) {
        best = (served + 1, total + seconds)
      }
    }
  }

  best
}

fn random_times(seed: Int, riders: Size, drivers: Size, longest: Int, reach: F64) -> List<Row> {
  var rng = random.new(seed)
  List.filled_by(riders, _ => {
    List.filled_by(drivers, _ => if rng.chance(reach) {
      Seconds.of(u16(rng.between(0, longest)))
    } else {
      none
    })
  })
}

test "the nearest driver is the first of those who'd take least time" {
  expect nearest([none, 9, 4, 4]) == (2, 4)
  expect nearest([none]) is none and nearest([]) is none
}

test "a batch gives up one rider's nearest driver to shorten the total" {
  expect score(best_batch([[10, 20], [15, 300]], 2)) == (2, 35)
}

test "a batch serves one more rider, however long that makes the pickups" {
  expect score(best_batch([[0, 3_600], [3_600, none]], 2)) == (2, 7_200)
}

test "of two riders who are equally far from the only driver, the earlier gets them" {
  expect best_batch([[5], [5]], 1) == [Assignment { rider: 0, driver: 0, seconds: 5 }]
}

test "a batch is as good as the best of all matchings" (seed: Int) {
  (longest, reach) = (each(2, 3_600), each(0.3, 0.9))
  for riders in 0..=5 {
    for drivers in 0..=5 {
      times = random_times(seed, riders, drivers, longest, reach)
      assignments = best_batch(times, drivers)
      expect score(assignments) == best_score(times, [])
      expect Set.of(assignments.map(assignment => assignment.driver)).size == assignments.size
    }
  }
}

test "a large batch is as good as the graph library's assignment" {
  (riders, drivers, reach) = (each(60, 100), each(60, 100), each(0.02, 1.0))
  times = random_times(7, riders, drivers, 3_600, reach)
  costs = times.flat_map(row => row.map(time => if time is some(seconds) {
    u32(seconds)
  } else {
    1_000_000
  }))

  var served = List<Int>()
  for rider, column in graph.min_cost_assignment(riders, drivers, costs) {
    if column is some(driver) and times[rider][driver] is some(seconds) { served.push(seconds) }
  }

  expect score(best_batch(times, drivers)) == (served.size, served.sum())
}

test "the check refuses a batch that's slower, smaller or impossible" {
  times: List<Row> = [[10, 20], [15, 300]]
  (rider_prices, driver_prices) = ([reward - 20, reward - 25], [10, 0])
  (first, second) = (
    Assignment { rider: 0, driver: 1, seconds: 20 },
    Assignment { rider: 1, driver: 0, seconds: 15 },
  )
  expect is_certified(times, [first, second], rider_prices, driver_prices)

  greedy = [
    Assignment { rider: 0, driver: 0, seconds: 10 },
    Assignment { rider: 1, driver: 1, seconds: 300 },
  ]
  expect not is_certified(times, greedy, rider_prices, driver_prices)
  expect not is_certified(times, [first], rider_prices, driver_prices)
  expect not is_certified(
    times,
    [first, Assignment { ..second, driver: 1 }],
    rider_prices,
    driver_prices,
  )
}
