// A trial's time blocks, and the schedule that gives each a policy.
//
// Blocks come in pairs, and in each pair a zone has one block of each policy. The seed decides
// which comes first. So the two policies stay level all through a trial, and neither gets more of
// a slow drift in demand. At any moment half the zones are on each, so neither gets more of a
// rainstorm either.
import json { Json }
import random
import ./zone { ZoneName }

pub type Policy = nearest | batched
pub Policy is Json

pub const max_zones_per_trial = 100
pub const max_blocks = 2_000

pub type TrialZones = List<ZoneName>
  where 1 <= it.size <= max_zones_per_trial and Set.of(it).size == it.size,
    "must name 1 to 100 different zones"

pub type BlockCount = Int
  where 2 <= it <= max_blocks and it % 2 == 0, "must be an even number from 2 to 2000"

pub type Block = Int where 0 <= it < max_blocks
pub type BlockMinutes = Int where 1 <= it <= 10_080
pub type SettlingMinutes = Int where 0 <= it < 10_080
pub type BatchSeconds = Int where 1 <= it <= 60

pub data Trial {
  zones: TrialZones,
  starts_at: Moment,
  blocks: BlockCount,
  block_minutes: BlockMinutes,
  settling_minutes: SettlingMinutes,
  batch_seconds: BatchSeconds,
  seed: Int,
  stopped_at: Moment? = none,
} where settling_minutes < block_minutes

pub fn Trial.block_start(self, block: Int) -> Moment { @starts_at + 1m * (@block_minutes * block) }

// A trial that was stopped before it began ends as it starts, and so has no time at all.
pub fn Trial.ends_at(self) -> Moment {
  planned = @block_start(@blocks)
  if @stopped_at is some(stopped) { max(@starts_at, min(planned, stopped)) } else { planned }
}

// The policy with which each of `zone_count` zones begins a pair of blocks. Schedules aren't saved,
// so a change to these draws would change the trials that are under way.
fn opening_policies(seed: Int, pair: Int, zone_count: Size) -> List<Policy> {
  var rng = random.stream(seed, pair)
  odd_one_out = rng.below(2)
  var policies = List.filled_by(zone_count, at => Policy.all[(at + odd_one_out) % 2])
  rng.shuffle(edit policies)
  policies
}

// `zone` is a position in `zones`.
pub fn Trial.policy(self, zone: Size, block: Block) -> Policy {
  require zone < @zones.size

  opening = opening_policies(@seed, block / 2, @zones.size)[zone]
  if block % 2 == 0 { opening } else if opening is :nearest { :batched } else { :nearest }
}

pub proof fn each_pair_has_both_policies(trial: Trial, zone: Size, first: Block, second: Block) {
  require zone < trial.zones.size, first % 2 == 0, second == first + 1
  claim trial.policy(zone, first) != trial.policy(zone, second)
}

// A trial's start counts as a switch whichever policy comes first, so that both are treated alike.
fn Trial.follows_switch(self, zone: Size, block: Block) -> Bool {
  require zone < @zones.size

  block == 0 or @policy(zone, block - 1) != @policy(zone, block)
}

// When a block's settling minutes end. Only a block that follows a switch has any.
pub fn Trial.settled_at(self, zone: Size, block: Block) -> Moment {
  require zone < @zones.size

  @block_start(block) + if @follows_switch(zone, block) { 1m * @settling_minutes } else { 0s }
}

// The zone's latest switch, as of a block. Each pair has both policies, so one never runs for more
// than two blocks.
pub fn Trial.switched_at(self, zone: Size, block: Block) -> Moment {
  require zone < @zones.size

  @block_start(if @follows_switch(zone, block) { block } else { block - 1 })
}

// Returns none outside the trial.
pub fn Trial.block_at(self, time: Moment) -> Block? {
  claim (result is not none) == (@starts_at <= time < @ends_at())
  claim if result is some(block) { @block_start(block) <= time < @block_start(block + 1) }

  if time < @starts_at or time >= @ends_at() { return none }
  (time.micros() - @starts_at.micros()) / (@block_minutes * 60_000_000)
}

pub fn Trial.clashes_with(self, other: Trial) -> Bool {
  // Two trials that don't clash never both decide a zone's policy.
  claim every time: Moment {
    if @block_at(time) is not none and other.block_at(time) is not none {
      result == @zones.any(zone => other.zones.has(zone))
    }
  }

  max(@starts_at, other.starts_at) < min(@ends_at(), other.ends_at())
    and @zones.any(zone => other.zones.has(zone))
}
