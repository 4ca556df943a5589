// The routes by which economists read a trial's results.
import error
import format
import json { Json }
import server/http { Request, Staff }
import server/verbs { Verbs }
import ./comparison { BlockPair, Comparison, Measures }
import ./state { database, State }
import ./tally { Tally }
import ./trial { Policy, Trial }
import ./zone { ZoneName }

pub fn add_routes(edit router: http.Router<Text>) {
  router.read("GET /trials/:id/results", for_trial)
  router.read("GET /trials/:id/results/:zone", for_zone)
}

// One zone's tally for each block, including those that have had no requests.
fn tallies(state: State, id: Str, trial: Trial, zone: Size) -> List<Tally> {
  var by_block = List.filled(trial.blocks, Tally {})
  for row in state.tallies.all().under((id, trial.zones[zone])) {
    by_block[row.key().2] = row.value()
  }

  by_block
}

fn pair_up(trial: Trial, zone: Size, by_block: [Tally], now: Moment) -> List<BlockPair> {
  List.filled_by(trial.blocks / 2, pair => {
    (first, second) = (2 * pair, 2 * pair + 1)
    (nearest, batched) = if trial.policy(zone, first) is :nearest {
      (first, second)
    } else {
      (second, first)
    }

    has_run = trial.block_start(second + 1) <= min(now, trial.ends_at())
    BlockPair { nearest: by_block[nearest], batched: by_block[batched], has_run }
  })
}

fn for_trial(_: Staff<Text>, request: Request, id: Str) -> Comparison {
  now = Clock.now()
  database.read(request, state => {
    trial = error.found(state.trials.get(id))
    var pairs = List<BlockPair>()
    for zone in 0..trial.zones.size {
      pairs += pair_up(trial, zone, tallies(state, id, trial, zone), now)
    }

    comparison.compare(pairs)
  })
}

data BlockResult is Json {
  block: Int,
  policy: Policy,
  starts_at: Moment,
  counted_from: Moment,
  measures: format.Flat<Measures>,
}

data ZoneResults is Json { summary: format.Flat<Comparison>, blocks: List<BlockResult> }

fn for_zone(_: Staff<Text>, request: Request, id: Str, zone: ZoneName) -> ZoneResults {
  now = Clock.now()
  database.read(request, state => {
    trial = error.found(state.trials.get(id))
    position = error.found(trial.zones.find(zone))
    by_block = tallies(state, id, trial, position)
    blocks = List.filled_by(trial.blocks, block => BlockResult {
      block,
      policy: trial.policy(position, block),
      starts_at: trial.block_start(block),
      counted_from: trial.settled_at(position, block),
      measures: format.Flat(comparison.measure([by_block[block]])),
    })

    ZoneResults {
      summary: format.Flat(comparison.compare(pair_up(trial, position, by_block, now))),
      blocks,
    }
  })
}
