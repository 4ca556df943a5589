// These tests break each rule in `State.rules` on purpose. The routes never do, so nothing else
// would notice if a rule were weakened or removed.
import ./geo { Area, Latitude }
import ./ride { Offer, Status }
import ./trial { TrialZones }

// Other modules' tests can't build one themselves.
pub fn empty_state() -> State { State {} }

const town = Zone {
  area: Area { south: 0.0, west: 0.0, north: 1.0, east: 1.0 },
  speed_kmh: 25,
  max_pickup_seconds: 600,
}

const short_trial = Trial {
  zones: ["town"],
  starts_at: Moment.epoch(),
  blocks: 2,
  block_minutes: 10,
  settling_minutes: 2,
  batch_seconds: 10,
  seed: 7,
}

// The name of the first rule that the edit breaks.
fn refusal(before: State, make_edit: fn(edit State), at: Moment = Moment.epoch()) -> Text? {
  var after = copy before, tx = saved_state.fake_tx("ann", at)
  make_edit(edit after)
  saved_state.run_rules(before, after, edit tx)
  tx.broken_rule.map(rule => "{rule.text()}")
}

fn is_allowed(before: State, make_edit: fn(edit State)) -> Bool {
  refusal(before, make_edit) is none
}

test "a zone is never redrawn" {
  var before = State {}
  before.zones.put("town", town)
  expect is_allowed(before, state => state.zones.remove("town"))
  expect not is_allowed(before, state => state.zones.put("town", Zone { ..town, speed_kmh: 9 }))
}

test "a trial can be stopped, but its plan never changes" {
  var before = State {}
  before.trials.put("t", short_trial)
  expect is_allowed(before, state => state.trials.put("t", Trial {
    ..short_trial,
    stopped_at: Moment.epoch(),
  }))

  expect not is_allowed(before, state => state.trials.put("t", Trial { ..short_trial, seed: 8 }))
  expect not is_allowed(before, state => state.trials.remove("t"))
}

const batched = Enrollment {
  trial: "t",
  block: 0,
  policy: :batched,
  batch_seconds: 10,
  is_settling: false,
}

fn ride_for(rider: Str) -> Ride {
  pickup = Point { lat: 0.5, lon: 0.5 }
  Ride(Arrival { rider, zone: "town", pickup, at: Moment.epoch(), enrollment: batched })
}

fn State.save(edit self, ride: Ride) { @save_ride("r", ride, Moment.epoch()) }

fn state_with(ride: Ride) -> State {
  var state = State {}
  state.save(ride)
  state
}

test "a request arrives under its zone's schedule" {
  var before = State {}
  before.zones.put("town", town)
  before.zones.put("port", Zone { ..town, area: Area { ..town.area, west: 1.0, east: 2.0 } })
  before.trials.put("t", short_trial)
  enrollment = Enrollment { ..batched, is_settling: true }
  right = Arrival { ..ride_for("ann").arrival, enrollment }
  numbered = Arrival { ..right, enrollment: Enrollment { ..enrollment, number: 1 } }
  expect is_allowed(before, state => state.save(Ride(numbered)))

  in_port = Arrival { ..right, zone: "port", pickup: Point { lat: 0.5, lon: 1.5 } }
  expect is_allowed(before, state => state.save(Ride(Arrival { ..in_port, enrollment: none })))

  wrong = each(
    in_port,
    Arrival { ..right, zone: "port", enrollment: none },
    Arrival { ..right, at: right.at + 1ms },
    Arrival { ..right, enrollment: none },
    Arrival { ..right, enrollment: Enrollment { ..enrollment, trial: "u" } },
    Arrival { ..right, enrollment: Enrollment { ..enrollment, policy: :nearest } },
    Arrival { ..right, enrollment: Enrollment { ..enrollment, block: 1, policy: :nearest } },
    Arrival { ..right, enrollment: Enrollment { ..enrollment, is_settling: false } },
    Arrival { ..right, enrollment: Enrollment { ..enrollment, batch_seconds: 9 } },
  )

  expect refusal(before, state => state.save(Ride(wrong)))
    == "a request arrives under its zone's schedule"
}

test "a request keeps the policy under which it arrived" {
  waiting = ride_for("ann")
  arrival = Arrival { ..waiting.arrival, enrollment: Enrollment { ..batched, policy: :nearest } }
  expect refusal(state_with(waiting), state => state.save(Ride { ..waiting, arrival }))
    == "a request keeps the policy under which it arrived"
}

test "a ride has to end before it's deleted, and then can't change" {
  rule = "a ride has to end before it's deleted, and then can't change"
  waiting = ride_for("ann")
  canceled = waiting.with_status(:canceled, Moment.epoch())
  expect is_allowed(state_with(waiting), state => state.save(canceled))
  expect is_allowed(state_with(canceled), state => state.rides.remove("r"))
  expect refusal(state_with(waiting), state => state.rides.remove("r")) == rule
  expect refusal(state_with(canceled), state => state.save(waiting)) == rule
}

const first_block: (Text, Text, Int) = ("t", "town", 0)
const dans_offer = Offer { id: "o", driver: "dan", pickup_seconds: 40 }

test "a ride can't go untallied, or be tallied in another trial, zone or block" {
  rule = "the tallies add up the rides"
  (before, canceled) =
    (state_with(ride_for("ann")), ride_for("ann").with_status(:canceled, Moment.epoch()))
  expect refusal(before, state => state.rides.put("r", canceled)) == rule

  elsewhere: (Text, Text, Int) = each(("u", "town", 0), ("t", "port", 0), ("t", "town", 1))
  expect refusal(before, state => {
    state.rides.put("r", canceled)
    state.tallies.put(first_block, Tally {})
    state.tallies.put(elsewhere, Tally { canceled: 1 })
  }) == rule
}

test "a tally can't be edited by itself, or lose a ride that's deleted" {
  rule = "the tallies add up the rides"
  var before = state_with(ride_for("ann"))
  before.save(ride_for("ann").with_status(:canceled, Moment.epoch()))
  right = Tally { canceled: 1 }
  wrong = each(
    Tally { ..right, left_out: 1 },
    Tally { ..right, open: 1 },
    Tally { ..right, picked_up: 1 },
    Tally { ..right, canceled: 0 },
    Tally { ..right, unserved: 1 },
    Tally { ..right, wait_ms: 1 },
  )

  expect refusal(before, state => state.tallies.put(first_block, wrong)) == rule
  expect refusal(before, state => state.tallies.remove(first_block)) == rule
  expect refusal(before, state => {
    state.delete_ride("r")
    state.tallies.put(first_block, wrong)
  }) == rule
}

test "the store has no room for a driver's second offer, or a rider's second open ride" {
  (held, another) = (each(Status.offered(dans_offer), :accepted(dans_offer)), ride_for("bo"))
  state = state_with(ride_for("ann").with_status(held, Moment.epoch()))
  expect not state.rides.has_conflict("s", another)
  expect state.rides.has_conflict("s", another.with_status(:offered(dans_offer), Moment.epoch()))
  expect state.rides.has_conflict("s", ride_for("ann"))
}

fn Ride.at_latitude(take self, lat: Latitude) -> Ride {
  @arrival.pickup.lat = lat
  @moves += 1
  self
}

test "a pickup moves only within its zone, and while its rider waits" {
  rule = "a pickup moves only within its zone, and while its rider waits"
  waiting = ride_for("ann")
  var before = state_with(waiting)
  before.zones.put("town", town)
  expect is_allowed(before, state => state.save(waiting.at_latitude(0.6)))
  expect refusal(before, state => state.save(waiting.at_latitude(1.0))) == rule

  before.save(waiting.with_status(each(Status.accepted(dans_offer), :canceled), Moment.epoch()))
  expect refusal(before, state => state.save(waiting.at_latitude(0.6))) == rule
}

test "an offer is held and accepted only for the pickup that it was made for" {
  rule = "an offer is held and accepted only for the pickup that it was made for"
  offered = ride_for("ann").with_status(:offered(dans_offer), Moment.epoch())
  accepted = offered.with_status(:accepted(dans_offer), Moment.epoch())
  moved = ride_for("ann").at_latitude(0.6)
  var before = state_with(offered)
  before.zones.put("town", town)
  for next in [accepted, moved] { expect is_allowed(before, state => state.save(next)) }
  for held in [offered, accepted] {
    expect refusal(before, state => state.save(held.at_latitude(0.6))) == rule
  }

  before.save(moved)
  expect refusal(before, state => state.save(accepted.at_latitude(0.6))) == rule
}

test "each move uses one of its ride's five" {
  moved = ride_for("ann").at_latitude(0.6)
  var before = state_with(moved)
  before.zones.put("town", town)
  expect is_allowed(before, state => state.save(moved.at_latitude(0.7)))
  wrong = each(
    Ride { ..moved.at_latitude(0.7), moves: 1 },
    Ride { ..moved, moves: 0 },
    Ride { ..moved, moves: 2 },
  )
  expect refusal(before, state => state.save(wrong)) == "each move uses one of its ride's five"
}

test "a pickup is timed from its acceptance" {
  rule = "a pickup is timed from its acceptance"
  accepted = ride_for("ann").with_status(:accepted(dans_offer), Moment.epoch() + 5s)
  picked_up = accepted.with_status(:picked_up, Moment.epoch() + 45s)
  before = state_with(accepted)
  expect is_allowed(before, state => state.save(picked_up))
  expect refusal(state_with(ride_for("ann")), state => state.save(picked_up)) == rule
  expect refusal(before, state => state.tallies.put(first_block, Tally { open: 1, pickup_ms: 1 }))
    == rule
  expect refusal(before, state => {
    state.save(picked_up)
    state.tallies.put(first_block, Tally { picked_up: 1, wait_ms: 45_000, pickup_ms: 45_000 })
  }) == rule
}

test "no wait or pickup time is negative" {
  wrong = each(Tally { wait_ms: -1 }, Tally { pickup_ms: -1 })
  expect refusal(State {}, state => state.tallies.put(first_block, wrong))
    == "no wait or pickup time is negative"
}

test "a negative total that's already saved stays, and later rides add to it" {
  accepted = ride_for("ann").with_status(:accepted(dans_offer), Moment.epoch())
  picked_up = accepted.with_status(:picked_up, Moment.epoch() + 60s)
  var state = state_with(accepted)
  state.tallies.put(first_block, Tally {
    open: 1,
    picked_up: 1,
    wait_ms: -260_000,
    pickup_ms: -260_000,
  })

  expect is_allowed(state, next => next.save(picked_up))
  state.save(picked_up)
  expect state.tallies.get(first_block)
    == Tally { picked_up: 2, wait_ms: -200_000, pickup_ms: -200_000 }
}

test "a request joins the trial that's running in its zone, if there is one" {
  start = Moment.epoch()
  var state = State {}
  state.trials.put("first", short_trial)
  state.trials.put("second", Trial { ..short_trial, starts_at: start + 20m })
  state.trials.put("called off", Trial { ..short_trial, starts_at: start + 5m, stopped_at: start })
  state.trials.put("later", Trial { ..short_trial, starts_at: start + 1h })

  expect state.enrollment("town", start)
    == Enrollment { ..batched, trial: "first", is_settling: true, number: 1 }
  expect state.enrollment("town", start + 2m) == Enrollment { ..batched, trial: "first", number: 1 }
  expect state.enrollment("town", start + 20m - 1ms)?.policy == :nearest
  expect state.enrollment("town", start + 20m)?.trial == "second"
  expect state.enrollment("town", start + 40m) is none and state.enrollment("port", start) is none
}

type Minute = Int where 0 <= it <= 12
type ZoneChoice = Int where 0 <= it <= 3
type Plans = List<(ZoneChoice, Minute, Minute?)> where it.size <= 8

test "the index finds the same trial as a search of them all" (plans: Plans) {
  choices: List<TrialZones> = [["town"], ["town-2"], ["port", "town"], ["port", "town", "town-2"]]
  var state = State {}, kept = List<(Text, Trial)>()
  for at, (choice, start, stop) in plans {
    trial = Trial {
      ..short_trial,
      zones: choices[choice],
      starts_at: Moment.epoch() + 1m * start,
      block_minutes: 2,
      settling_minutes: 1,
      stopped_at: stop.map(minute => Moment.epoch() + 1m * minute),
    }

    if state.has_clash_with(trial) { continue }
    state.trials.put("t{at}", trial)
    kept.push(("t{at}", trial))
  }

  for zone in ["port", "town", "town-2"] {
    for minute in 0..=17 {
      for time in [Moment.epoch() + 1m * minute - 1ms, Moment.epoch() + 1m * minute] {
        running = kept.filter(((_, trial)) => {
          trial.zones.any(name => name == zone) and trial.starts_at <= time < trial.ends_at()
        })

        expect running.size <= 1 and state.enrollment(zone, time)?.trial == running.first()?.0
      }
    }
  }
}

test "a ride is tallied in the block where it arrived, and stays there once it's deleted" {
  var state = State {}
  waiting = ride_for("ann")
  state.save_ride("r", waiting, Moment.epoch())
  later = Moment.epoch() + 15m
  state.save_ride("r", waiting.with_status(:canceled, later), later)
  state.delete_ride("r")
  expect state.tallies.all().to_list() == [(("t", "town", 0), Tally { canceled: 1 })]
}

fn state_in_trial() -> State {
  var state = State {}
  state.zones.put("town", town)
  state.trials.put("t", Trial { ..short_trial, settling_minutes: 0 })
  state
}

fn ride_numbered(number: Int?) -> Ride {
  Ride(Arrival { ..ride_for("ann").arrival, enrollment: Enrollment { ..batched, number } })
}

const first_record: (Text, Int) = ("t", 1)

test "a request in a trial takes the next number" {
  rule = "a request in a trial takes the next number"
  var before = state_in_trial()
  before.last_numbers.put("t", 4)
  expect is_allowed(before, state => state.save(ride_numbered(5)))
  wrong: Int? = each(none, some(4), some(6))
  expect refusal(before, state => state.save(ride_numbered(wrong))) == rule
  expect refusal(before, state => state.last_numbers.remove("t")) == rule
}

test "a record agrees with its ride" {
  accepted = ride_numbered(1).with_status(:accepted(dans_offer), Moment.epoch() + 5s)
  picked_up = accepted.with_status(:picked_up, Moment.epoch() + 45s)
  var before = state_in_trial()
  for ride in [ride_numbered(1), accepted] { before.save(ride) }
  expect is_allowed(before, state => state.save(picked_up))

  var right = before.records.get(first_record) else panic("it has a record")
  right.follow_ride(accepted, picked_up)
  wrong = each(
    Record { ..right, zone: "port" },
    Record { ..right, block: 1 },
    Record { ..right, policy: :nearest },
    Record { ..right, requested_at: picked_up.since },
    Record { ..right, left_out: true },
    Record { ..right, status: :accepted },
    Record { ..right, wait_ms: 40_000 },
    Record { ..right, pickup_ms: 45_000 },
  )

  expect refusal(before, state => {
    state.save(picked_up)
    state.records.put(first_record, wrong)
  }) == "a record agrees with its ride"
}

test "a record has to end before it's deleted, and then can't change" {
  rule = "a record has to end before it's deleted, and then can't change"
  var before = state_in_trial()
  before.save(ride_numbered(1))
  open = before.records.get(first_record) else panic("it has a record")
  expect refusal(before, state => state.records.remove(first_record)) == rule

  before.save(ride_numbered(1).with_status(:canceled, Moment.epoch()))
  expect is_allowed(before, state => state.delete_record(first_record))
  expect refusal(before, state => state.records.put(first_record, open)) == rule
}

test "a ride that has run out ends as unserved, at its deadline" {
  rule = "a ride that has run out ends as unserved, at its deadline"
  (waiting, deadline) = (ride_numbered(1), Moment.epoch() + 10m)
  (canceled, unserved) =
    (waiting.with_status(:canceled, deadline), waiting.with_status(:unserved, deadline))
  var before = state_in_trial()
  before.save(waiting)
  expect refusal(before, state => state.save(canceled), at: deadline - 1ms) is none
  expect refusal(before, state => state.save(unserved), at: deadline) is none
  for wrong in [canceled, unserved.at_latitude(0.6)] {
    expect refusal(before, state => state.save(wrong), at: deadline) == rule
  }

  expect refusal(before, state => {
    state.save(unserved)
    _ = state.records.update(first_record, record => { record.wait_ms = 720_000 })
  }, at: deadline + 2m) == rule
}

test "a driver whose offer lapsed has to poll again" {
  (waiting, lapse) = (ride_for("ann"), Moment.epoch() + 15s)
  before = state_with(waiting.with_status(:offered(dans_offer), Moment.epoch()))
  (at, polled_at) = (each(lapse - 1ms, lapse), each(lapse - 1ms, lapse))
  shift = Shift { zone: "town", position: waiting.arrival.pickup, ends_at: polled_at + 30s }
  broken = refusal(before, state => {
    state.save(waiting)
    state.shifts.put("dan", shift)
  }, at)

  if at == lapse and polled_at < lapse {
    expect broken == "a driver whose offer lapsed has to poll again"
  } else {
    expect broken is none
  }
}
