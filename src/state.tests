// These tests break each rule in `State.rules` on purpose. The routes never do, so nothing else
// would notice if a rule were weakened or removed.
import ./geo { Area }

const town = Zone {
  area: Area { south: 0.0, west: 0.0, north: 1.0, east: 1.0 },
  speed_kmh: 25,
  max_pickup_seconds: 600,
}

fn is_allowed(before: State, make_edit: fn(edit State)) -> Bool {
  var after = copy before, tx = saved_state.fake_tx("ann", Moment.epoch())
  make_edit(edit after)
  saved_state.run_rules(before, after, edit tx)
  tx.broken_rule is none
}

test "a zone is never redrawn" {
  var before = State {}
  before.zones.put("town", town)
  expect is_allowed(before, state => state.zones.remove("town"))
  expect not is_allowed(before, state => state.zones.put("town", Zone { ..town, speed_kmh: 9 }))
}

test "a trial can be stopped, but its plan never changes" {
  trial = Trial {
    zones: ["town"],
    starts_at: Moment.epoch(),
    blocks: 2,
    block_minutes: 10,
    settling_minutes: 2,
    batch_seconds: 10,
    seed: 7,
  }

  var before = State {}
  before.trials.put("t", trial)
  expect is_allowed(before, state => state.trials.put("t", Trial {
    ..trial,
    stopped_at: Moment.epoch(),
  }))

  expect not is_allowed(before, state => state.trials.put("t", Trial { ..trial, seed: 8 }))
  expect not is_allowed(before, state => state.trials.remove("t"))
}
