// The routes by which economists read a trial's results.
import error
import format
import json { Json }
import server/http { Request, Staff }
import server/verbs { Verbs }
import ./comparison { BlockPair, Comparison, Measures, Sample }
import ./query
import ./state { database, State }
import ./tally { Tally }
import ./trial { Policy, SettlingMinutes, Trial }
import ./zone { ZoneName }

pub fn add_routes(edit router: http.Router<Text>) {
  router.read("GET /trials/:id/results", for_trial)
  router.read("GET /trials/:id/results/:zone", for_zone)
}

spec fn stored_tally(state: State, id: Str, zone: Str, block: Int) -> Tally {
  state.tallies.row((id, zone, block)) else Tally {}
}

spec fn side(pair: BlockPair, policy: Policy) -> Tally {
  match policy {
    :nearest => pair.nearest.tally
    :batched => pair.batched.tally
  }
}

// One zone's tally for each block, including those that have had no requests.
fn tallies(state: State, id: Str, trial: Trial, zone: Size) -> List<Tally> {
  require zone < trial.zones.size
  claim result.size == trial.blocks
  claim every block in 0..trial.blocks {
    result[block] == stored_tally(state, id, trial.zones[zone], block)
  }

  var by_block = List.filled(trial.blocks, Tally {})
  for row in state.tallies.all().under((id, trial.zones[zone])) {
    invariant by_block.size == trial.blocks
    invariant every block in 0..trial.blocks {
      by_block[block]
        == if _rest.rows_left().has((id, trial.zones[zone], block)) {
          Tally {}
        } else {
          stored_tally(state, id, trial.zones[zone], block)
        }
    }

    by_block[row.key().2] = row.value()
  }

  by_block
}

// What one zone's records give for each block, by the settling minutes that `trial` has.
fn recount(state: State, id: Str, trial: Trial, zone: Size) -> List<Sample> {
  require zone < trial.zones.size

  var by_block = List.filled(trial.blocks, Sample {})
  for row in state.records.all_with_key(it => it.in_zone, (id, trial.zones[zone])) {
    record = row.value()
    is_settling = record.is_settling(trial.settling_minutes)
    edit sample = by_block[record.block]
    sample.tally.add_record(record, is_settling)
    if record.status is :picked_up and not is_settling {
      sample.waits_ms.push(record.wait_ms else panic("a pickup ends a wait"))
    }
  }

  by_block
}

// Where the counts and the means come from. Only the tallies have every request, and only the
// records can be counted by other settling minutes.
type Source = tallies | records

fn samples(state: State, id: Str, trial: Trial, zone: Size, source: Source) -> List<Sample> {
  require zone < trial.zones.size

  recorded = recount(state, id, trial, zone)
  if source is :records { return recorded }
  stored = tallies(state, id, trial, zone)
  List.filled_by(trial.blocks, block => Sample { ..recorded[block], tally: stored[block] })
}

fn pair_up(trial: Trial, zone: Size, by_block: [Sample], now: Moment) -> List<BlockPair> {
  require zone < trial.zones.size, by_block.size == trial.blocks
  claim result.size == trial.blocks / 2
  claim every block in 0..trial.blocks {
    side(result[block / 2], trial.policy(zone, block)) == by_block[block].tally
  }

  List.filled_by(trial.blocks / 2, pair => {
    (first, second) = (2 * pair, 2 * pair + 1)
    (nearest, batched) = if trial.policy(zone, first) is :nearest {
      (first, second)
    } else {
      (second, first)
    }

    has_run = trial.block_start(second + 1) <= min(now, trial.ends_at())
    BlockPair { nearest: by_block[nearest], batched: by_block[batched], has_run }
  })
}

fn all_pairs(state: State, id: Str, trial: Trial, source: Source, now: Moment) -> List<BlockPair> {
  // Each block of each zone is there once, under the policy that it had in that zone.
  claim result.size == trial.zones.size * (trial.blocks / 2)
  claim if source is :tallies {
    every zone in 0..trial.zones.size { has_zone(result, state, id, trial, zone) }
  }

  var pairs = List<BlockPair>()
  for zone in 0..trial.zones.size {
    invariant pairs.size == zone * (trial.blocks / 2)

    // Adding a zone's pairs at the end leaves the earlier zones' where they were.
    invariant if source is :tallies {
      every done in 0..zone { has_zone(pairs, state, id, trial, done) }
    }

    pairs += pair_up(trial, zone, samples(state, id, trial, zone, source), now)
  }

  pairs
}

spec fn has_zone(pairs: [BlockPair], state: State, id: Str, trial: Trial, zone: Size) -> Bool {
  zone < trial.zones.size and every block in 0..trial.blocks {
    pairs.get(zone * (trial.blocks / 2) + block / 2) is some(pair)
      and side(pair, trial.policy(zone, block)) == stored_tally(state, id, trial.zones[zone], block)
  }
}

// Asks for the results by other settling minutes than the trial was planned with.
data SettlingQuery { settling_minutes: SettlingMinutes? }
SettlingQuery is http.Query { null_is_none = false }

// The trial as if it had been planned with the settling minutes that are asked for, and what to
// count these zones of it from.
fn SettlingQuery.apply(
  self,
  state: State,
  id: Str,
  planned: Trial,
  zones: [ZoneName],
) -> (Trial, Source) {
  settling_minutes = @settling_minutes else return (planned, :tallies)
  if settling_minutes >= planned.block_minutes {
    fail error.bad_request("settling_minutes has to be below block_minutes.")
  }

  if zones.any(zone => state.missing_records(id, zone) > 0) {
    fail error.conflict("Some of these requests have no record.", code: "records_missing")
  }

  (Trial { ..planned, settling_minutes }, :records)
}

fn for_trial(_: Staff<Text>, request: Request, id: Str, asked: SettlingQuery) -> Comparison {
  query.refuse_other_names(request, asked)
  now = Clock.now()
  database.read(request, state => {
    planned = error.found(state.trials.get(id))
    (trial, source) = asked.apply(state, id, planned, planned.zones)
    comparison.compare(all_pairs(state, id, trial, source, now))
  })
}

data BlockResult is Json {
  block: Int,
  policy: Policy,
  starts_at: Moment,
  counted_from: Moment,
  measures: format.Flat<Measures>,
}

data ZoneResults is Json { summary: format.Flat<Comparison>, blocks: List<BlockResult> }

fn for_zone(
  _: Staff<Text>,
  request: Request,
  id: Str,
  zone: ZoneName,
  asked: SettlingQuery,
) -> ZoneResults {
  query.refuse_other_names(request, asked)
  now = Clock.now()
  database.read(request, state => {
    planned = error.found(state.trials.get(id))
    position = error.found(planned.zones.find(zone))
    (trial, source) = asked.apply(state, id, planned, [zone])
    by_block = samples(state, id, trial, position, source)
    blocks = List.filled_by(trial.blocks, block => BlockResult {
      block,
      policy: trial.policy(position, block),
      starts_at: trial.block_start(block),
      counted_from: trial.settled_at(position, block),
      measures: format.Flat(comparison.measure([by_block[block]])),
    })

    ZoneResults {
      summary: format.Flat(comparison.compare(pair_up(trial, position, by_block, now))),
      blocks,
    }
  })
}
