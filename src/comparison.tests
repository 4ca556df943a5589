fn waited(riders: Int, seconds: Int) -> Tally {
  Tally { picked_up: riders, wait_ms: riders * seconds * 1_000 }
}

fn pair_of(nearest: Tally, batched: Tally) -> BlockPair {
  BlockPair {
    nearest: Sample { tally: nearest },
    batched: Sample { tally: batched },
    has_run: true,
  }
}

test "totals weigh each rider equally, and differences weigh each pair equally" {
  found = compare([pair_of(waited(3, 100), waited(3, 90)), pair_of(waited(1, 200), waited(1, 170))])
  expect found.nearest.mean_wait_seconds == 125.0 and found.batched.mean_wait_seconds == 110.0
  expect found.batched_minus_nearest.wait_seconds
    == Estimate { pairs: 2, mean: -20.0, standard_error: 10.0 }
}

test "a pair isn't compared until it has run and all of its rides have ended" {
  unfinished = each(
    BlockPair { ..pair_of(waited(1, 100), waited(1, 90)), has_run: false },
    pair_of(waited(1, 100), Tally { ..waited(1, 90), open: 1 }),
    pair_of(Tally { ..waited(1, 100), open: 1 }, waited(1, 90)),
  )

  found = compare([unfinished])
  expect found.batched.picked_up == 1 and found.batched_minus_nearest.wait_seconds.pairs == 0
}

test "a block with no pickups has a cancel rate, but no wait to compare" {
  found = compare([pair_of(waited(2, 100), Tally { canceled: 3, unserved: 1, left_out: 9 })])
  expect found.batched.mean_wait_seconds is none
    and found.batched_minus_nearest.wait_seconds.mean is none
  expect found.batched_minus_nearest.cancel_rate
    == Estimate { pairs: 1, mean: 0.75, standard_error: none }
  expect found.batched_minus_nearest.unserved_rate.mean == 0.25
  expect compare([]).nearest.cancel_rate is none
}

fn sample_of(waits_ms: [Int]) -> Sample {
  Sample { tally: Tally { picked_up: waits_ms.size, wait_ms: waits_ms.sum() }, waits_ms }
}

test "a percentile is the shortest wait that covers its share of riders" (
  one: List<u8>,
  other: List<u8>,
) {
  waits = (one + other).map(ms => Int(ms))
  found = measure([sample_of(waits[..one.size]), sample_of(waits[one.size..])])
  for (seconds, tenths) in [(found.median_wait_seconds, 5), (found.p90_wait_seconds, 9)] {
    covering = waits.filter(limit => 10 * waits.count(ms => ms <= limit) >= tenths * waits.size)
    expect seconds == covering.min().map(ms => F64(ms) / 1_000.0)
  }
}

test "a percentile is none if a pickup has no record, whatever else has none" {
  whole = Sample { tally: Tally { ..waited(1, 30), canceled: 1, left_out: 1 }, waits_ms: [30_000] }
  expect measure([whole]).median_wait_seconds == 30.0
  found = measure([whole, Sample { tally: waited(2, 60), waits_ms: [60_000] }])
  expect found.mean_wait_seconds == 50.0
  expect found.median_wait_seconds is none and found.p90_wait_seconds is none
}
