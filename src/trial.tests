const start = Moment.from_seconds(1_800_000_000)

fn trial_of(zone_count: Size, seed: Int) -> Trial {
  Trial {
    zones: List.filled_by(zone_count, at => "zone-{at}"),
    starts_at: start,
    blocks: 12,
    block_minutes: 30,
    settling_minutes: 5,
    batch_seconds: 10,
    seed,
  }
}

fn initials(trial: Trial, zone: Size) -> Text {
  List.filled_by(trial.blocks, block => trial.policy(zone, block).name.first_bytes(1)).join("")
}

// Running trials depend on this, since their schedules are worked out again from the seed.
test "a seed's schedule never changes" {
  expect [0, 1, 2].map(zone => initials(trial_of(3, 7), zone))
    == ["bnbnnbbnbnbn", "nbbnbnbnbnbn", "bnnbbnnbnbnb"]
}

type ZoneCount = Int where 1 <= it <= 9

test "policies are balanced within each zone, and across zones in each block" (
  zone_count: ZoneCount,
  seed: Int,
) {
  trial = trial_of(zone_count, seed)
  rows = List.filled_by(zone_count, zone => initials(trial, zone))
  expect rows.all(row => row.count("b") == 6 and row.count("n") == 6)
  for block in 0..12 {
    expect (2 * rows.count(row => row[block] == 'b') - zone_count).abs() <= 1
  }
}

test "over many seeds, a block is as likely to get one policy as the other" {
  (zone_count, block) = (each(1, 2, 3), each(0, 5))
  policies = List.filled_by(1_000, seed => trial_of(zone_count, seed).policy(0, block))
  expect 450 <= policies.count(policy => policy is :batched) <= 550
}

test "a block has its first instant and not its last" {
  trial = trial_of(1, 7)
  expect trial.block_at(start - 1ms) is none and trial.block_at(start) == 0
  expect trial.block_at(start + 30m - 1ms) == 0 and trial.block_at(start + 30m) == 1
  expect trial.block_at(start + 6h - 1ms) == 11 and trial.block_at(start + 6h) is none
}

test "only the first block and those that change the policy have settling minutes" (seed: Int) {
  trial = trial_of(1, seed)
  row = initials(trial, 0)
  for block in 0..12 {
    settling = if block > 0 and row[block] == row[block - 1] { 0m } else { 5m }
    expect trial.settled_at(0, block) == start + 30m * block + settling
  }
}

test "a block's latest switch is where its run of one policy began" (seed: Int) {
  (trial, zone) = (trial_of(3, seed), each(0..3))
  row = initials(trial, zone)
  var began = 0
  for block in 0..12 {
    if row[block] != row[began] { began = block }
    expect trial.switched_at(zone, block) == start + 30m * began
  }
}

test "trials clash only if they share both a zone and some time" {
  trial = trial_of(2, 7)
  expect trial.clashes_with(Trial { ..trial, zones: ["zone-1"], starts_at: start + 6h - 1ms })
  expect not trial.clashes_with(Trial { ..trial, starts_at: start + 6h })
  expect not trial.clashes_with(Trial { ..trial, zones: ["elsewhere"] })
}

test "a stopped trial has no blocks from then on" {
  stopped = Trial { ..trial_of(1, 7), stopped_at: start + 45m }
  expect stopped.block_at(start + 44m) == 1 and stopped.block_at(start + 45m) is none
  never_begun = Trial { ..trial_of(1, 7), starts_at: start + 1h, stopped_at: start }
  expect not never_begun.clashes_with(trial_of(1, 7))
}
