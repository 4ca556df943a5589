// Compares the two policies, from the tallies and the waits of a trial's blocks.
import json { Json }
import ./tally { Tally }

// One block's requests. `waits_ms` has the wait of each pickup in the tally that has a record.
pub data Sample { tally: Tally = Tally {}, waits_ms: List<Int> = [] }

// A figure is none if there's nothing to take it over.
pub data Measures {
  requests: Int,
  left_out: Int,
  open: Int,
  picked_up: Int,
  canceled: Int,
  unserved: Int,
  mean_wait_seconds: F64?,
  median_wait_seconds: F64?,
  p90_wait_seconds: F64?,
  mean_pickup_seconds: F64?,
  cancel_rate: F64?,
  unserved_rate: F64?,
}

pub Measures is Json { writes_null = true }

fn ratio(total: Int, count: Int) -> F64? {
  if count == 0 { none } else { F64(total) / F64(count) }
}

// Counting from 1, the wait whose place is that share of them, rounded up.
fn percentile(sorted_ms: [Int], percent: Int) -> F64? {
  if sorted_ms.is_empty() { return none }
  F64(sorted_ms[(sorted_ms.size * percent).ceil_div(100) - 1]) / 1_000.0
}

// Measures the requests of these blocks, taken together.
pub fn measure(samples: [Sample]) -> Measures {
  requests = samples.sum(it => it.tally.requests())
  picked_up = samples.sum(it => it.tally.picked_up)
  canceled = samples.sum(it => it.tally.canceled)
  unserved = samples.sum(it => it.tally.unserved)

  // If any wait is missing, the rest may not be typical.
  recorded = samples.flat_map(it => it.waits_ms)
  waits = if recorded.size == picked_up { recorded.sorted() } else { [] }
  Measures {
    requests,
    left_out: samples.sum(it => it.tally.left_out),
    open: samples.sum(it => it.tally.open),
    picked_up,
    canceled,
    unserved,
    mean_wait_seconds: ratio(samples.sum(it => it.tally.wait_ms), picked_up * 1_000),
    median_wait_seconds: percentile(waits, 50),
    p90_wait_seconds: percentile(waits, 90),
    mean_pickup_seconds: ratio(samples.sum(it => it.tally.pickup_ms), picked_up * 1_000),
    cancel_rate: ratio(canceled, requests),
    unserved_rate: ratio(unserved, requests),
  }
}

// Two neighboring blocks of one zone. `has_run` is true if both have run for their full time.
pub data BlockPair { nearest: Sample, batched: Sample, has_run: Bool }

pub data Estimate { pairs: Int, mean: F64?, standard_error: F64? }
pub Estimate is Json { writes_null = true }

// It's pairs that were randomized, and riders in one block compete for the same drivers. So each
// pair is one observation, however many requests it had.
fn estimate(pairs: [(Measures, Measures)], value: fn(Measures) -> F64?) -> Estimate {
  differences =
    pairs.filter_map(((nearest, batched)) => (try value(batched)) - (try value(nearest)))
  if differences.is_empty() {
    return Estimate { pairs: 0, mean: none, standard_error: none }
  }

  count = F64(differences.size)
  mean = differences.sum() / count
  squares = differences.sum(difference => (difference - mean).powi(2))
  standard_error = if differences.size > 1 {
    some((squares / (count - 1.0) / count).sqrt())
  } else {
    none
  }

  Estimate { pairs: differences.size, mean, standard_error }
}

pub data Differences is Json {
  wait_seconds: Estimate,
  median_wait_seconds: Estimate,
  p90_wait_seconds: Estimate,
  pickup_seconds: Estimate,
  cancel_rate: Estimate,
  unserved_rate: Estimate,
}

pub data Comparison is Json {
  nearest: Measures,
  batched: Measures,
  batched_minus_nearest: Differences,
}

pub fn compare(pairs: [BlockPair]) -> Comparison {
  // The rides that are still open are the slow ones, so a pair that has any would look too good.
  finished = pairs
    .filter(pair => pair.has_run and pair.nearest.tally.open == 0 and pair.batched.tally.open == 0)
    .map(pair => (measure([pair.nearest]), measure([pair.batched])))

  Comparison {
    nearest: measure(pairs.map(pair => pair.nearest)),
    batched: measure(pairs.map(pair => pair.batched)),
    batched_minus_nearest: Differences {
      wait_seconds: estimate(finished, it => it.mean_wait_seconds),
      median_wait_seconds: estimate(finished, it => it.median_wait_seconds),
      p90_wait_seconds: estimate(finished, it => it.p90_wait_seconds),
      pickup_seconds: estimate(finished, it => it.mean_pickup_seconds),
      cancel_rate: estimate(finished, it => it.cancel_rate),
      unserved_rate: estimate(finished, it => it.unserved_rate),
    },
  }
}
