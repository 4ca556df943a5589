// Compares the two policies, from the tallies of a trial's blocks.
import json { Json }
import ./tally { Tally }

// A mean or a rate is none if there's nothing to take it over.
pub data Measures {
  requests: Int,
  left_out: Int,
  open: Int,
  picked_up: Int,
  canceled: Int,
  unserved: Int,
  mean_wait_seconds: F64?,
  mean_pickup_seconds: F64?,
  cancel_rate: F64?,
  unserved_rate: F64?,
}

pub Measures is Json { writes_null = true }

fn ratio(total: Int, count: Int) -> F64? {
  if count == 0 { none } else { F64(total) / F64(count) }
}

// Measures the requests of these blocks, taken together.
pub fn measure(tallies: [Tally]) -> Measures {
  requests = tallies.sum(tally => tally.requests())
  picked_up = tallies.sum(tally => tally.picked_up)
  canceled = tallies.sum(tally => tally.canceled)
  unserved = tallies.sum(tally => tally.unserved)
  Measures {
    requests,
    left_out: tallies.sum(tally => tally.left_out),
    open: tallies.sum(tally => tally.open),
    picked_up,
    canceled,
    unserved,
    mean_wait_seconds: ratio(tallies.sum(tally => tally.wait_ms), picked_up * 1_000),
    mean_pickup_seconds: ratio(tallies.sum(tally => tally.pickup_ms), picked_up * 1_000),
    cancel_rate: ratio(canceled, requests),
    unserved_rate: ratio(unserved, requests),
  }
}

// Two neighboring blocks of one zone. `has_run` is true if both have run for their full time.
pub data BlockPair { nearest: Tally, batched: Tally, has_run: Bool }

pub data Estimate { pairs: Int, mean: F64?, standard_error: F64? }
pub Estimate is Json { writes_null = true }

// It's pairs that were randomized, and riders in one block compete for the same drivers. So each
// pair is one observation, however many requests it had.
fn estimate(pairs: [(Measures, Measures)], value: fn(Measures) -> F64?) -> Estimate {
  differences =
    pairs.filter_map(((nearest, batched)) => (try value(batched)) - (try value(nearest)))
  if differences.is_empty() {
    return Estimate { pairs: 0, mean: none, standard_error: none }
  }

  count = F64(differences.size)
  mean = differences.sum() / count
  squares = differences.sum(difference => (difference - mean).powi(2))
  standard_error = if differences.size > 1 {
    some((squares / (count - 1.0) / count).sqrt())
  } else {
    none
  }

  Estimate { pairs: differences.size, mean, standard_error }
}

pub data Differences is Json {
  wait_seconds: Estimate,
  pickup_seconds: Estimate,
  cancel_rate: Estimate,
  unserved_rate: Estimate,
}

pub data Comparison is Json {
  nearest: Measures,
  batched: Measures,
  batched_minus_nearest: Differences,
}

pub fn compare(pairs: [BlockPair]) -> Comparison {
  // The rides that are still open are the slow ones, so a pair that has any would look too good.
  finished = pairs
    .filter(pair => pair.has_run and pair.nearest.open == 0 and pair.batched.open == 0)
    .map(pair => (measure([pair.nearest]), measure([pair.batched])))

  Comparison {
    nearest: measure(pairs.map(pair => pair.nearest)),
    batched: measure(pairs.map(pair => pair.batched)),
    batched_minus_nearest: Differences {
      wait_seconds: estimate(finished, it => it.mean_wait_seconds),
      pickup_seconds: estimate(finished, it => it.mean_pickup_seconds),
      cancel_rate: estimate(finished, it => it.cancel_rate),
      unserved_rate: estimate(finished, it => it.unserved_rate),
    },
  }
}
