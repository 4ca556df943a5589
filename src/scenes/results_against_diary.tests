// Runs three trials over three zones, and checks every figure in their results against a diary of
// the trips. The figures are worked out from README.md, with none of the server's code.
import json
import random
import server/scenarios { TestClient, move_clock, wait }
import ./helpers {
  Plan, StartedTrial, add_zone, answer, cancel_ride, clock_time, log_in, moment, poll, request_ride,
  set_clock, sign_up, sign_up_as, start_trial, with_server,
}

with scenarios

const zone_names: List<Text> = ["town", "port", "hill"]  // from west to east
const block_count = 6
const block_ms = 600_000

// `ends_ms` is sooner than planned if the trial was stopped. Each schedule is a zone's policies.
data Timetable {
  trial: StartedTrial,
  ends_ms: Int,
  schedules: Map<Text, List<Text>>,
  settling_minutes: Int = 2,
}

type Fate = picked_up(wait_ms: Int, pickup_ms: Int) | canceled | unserved
data Trip { zone: Text, requested_ms: Int, fate: Fate }

fn plan_for(zones: [Text], seed: Int) -> Plan {
  Plan { zones, seed, blocks: block_count, batch_seconds: 3 }
}

fn Timetable.new(trial: StartedTrial) -> Timetable {
  schedule = json.parse(trial.get("/schedule").body)
  var schedules = Map<Text, List<Text>>()
  for zone in schedule.at("zones").items() {
    schedules[zone.at("zone").text()] = zone.at("policies").list(f: policy => policy.text())
  }

  ends_ms = moment(trial.get("").text_at("ends_at")).ms()
  Timetable { trial, ends_ms, schedules }
}

// One rider asks for a ride in a zone that's drawn at random, and is served, gives up or is left
// waiting out of the driver's reach. It takes under a minute, and then nobody is on shift.
fn take_trip(edit rng: random.Rng, rider: TestClient, driver: TestClient) -> Trip {
  (west, luck) = (rng.below(3), rng.below(6))
  ride = request_ride(rider, if luck == 0 { 5_000 } else { 40 }, west)
  requested_ms = moment(ride.text_at("requested_at")).ms()
  trip = Trip { zone: zone_names[west], requested_ms, fate: :unserved }
  if luck == 0 { return trip }
  if luck == 1 {
    expect cancel_ride(rider, ride.text_at("id")).status() == 200
    return Trip { ..trip, fate: :canceled }
  }

  _ = poll(driver, 0, west)
  wait(4s)
  offer = poll(driver, 0, west).text_at("offer.id")
  move_clock(1s * rng.below(10))
  accepted_ms = clock_time().ms()
  expect answer(driver, offer, "accept").status() == 200
  move_clock(1s * rng.below(40))
  picked_up_ms = clock_time().ms()
  expect answer(driver, offer, "pickup").status() == 204
  Trip { ..trip, fate: :picked_up(picked_up_ms - requested_ms, picked_up_ms - accepted_ms) }
}

fn Timetable.start_of(self, block: Int) -> Int { @trial.starts_at.ms() + block * block_ms }

fn Timetable.counted_from(self, zone: Str, block: Int) -> Int {
  repeats = block > 0 and @schedules[zone][block] == @schedules[zone][block - 1]
  @start_of(block) + if repeats { 0 } else { @settling_minutes * 60_000 }
}

// The requests that arrived in one block of one zone, or in several taken together.
data Arrivals { counted: List<Fate> = [], left_out: Int = 0 }

fn Timetable.arrivals(self, diary: [Trip], zone: Str, block: Int) -> Arrivals {
  var found = Arrivals {}
  for trip in diary {
    is_inside = @start_of(block) <= trip.requested_ms < min(@start_of(block + 1), @ends_ms)
    if trip.zone != zone or not is_inside { continue }
    if trip.requested_ms < @counted_from(zone, block) {
      found.left_out += 1
    } else {
      found.counted.push(trip.fate)
    }
  }

  found
}

fn mean(values: [F64]) -> F64? {
  if values.is_empty() { none } else { values.sum() / F64(values.size) }
}

// Counts from 1, shortest first, and rounds the place up.
fn at_place(values: [F64], place: F64) -> F64? {
  values.sorted_by(value => value).get((try place.ceil().to_int()) - 1)
}

// No reply has the time of a pickup, so the diary reads the clock as it makes the call, and the
// server does a millisecond or so later. That's the slack in a time. A rate's is only for rounding.
table Figure          | field: Str            | slack: F64 {
  wait_seconds        | "mean_wait_seconds"   | 0.005
  median_wait_seconds | "median_wait_seconds" | 0.005
  p90_wait_seconds    | "p90_wait_seconds"    | 0.005
  pickup_seconds      | "mean_pickup_seconds" | 0.005
  cancel_rate         | "cancel_rate"         | 1e-9
  unserved_rate       | "unserved_rate"       | 1e-9
}

fn Arrivals.figure(self, figure: Figure) -> F64? {
  values = @counted.filter_map(fate => match (figure, fate) {
    (:cancel_rate, _) => some(if fate is :canceled { 1.0 } else { 0.0 })
    (:unserved_rate, _) => some(if fate is :unserved { 1.0 } else { 0.0 })
    (:pickup_seconds, :picked_up(_, pickup_ms)) => some(F64(pickup_ms) / 1_000.0)
    (_, :picked_up(wait_ms, _)) => some(F64(wait_ms) / 1_000.0)
    else => none
  })

  match figure {
    :median_wait_seconds => at_place(values, F64(values.size) / 2.0)
    :p90_wait_seconds => at_place(values, 9.0 * F64(values.size) / 10.0)
    else => mean(values)
  }
}

fn Figure.expect_near(self, found: json.Node, wanted: F64?) {
  expect (found.opt_float() is none) == (wanted is none)
  if wanted is some(number) { expect (found.float() - number).abs() < @slack }
}

fn expect_measures(found: json.Node, wanted: Arrivals) {
  expect found.at("requests").int() == wanted.counted.size and found.at("open").int() == 0
  expect found.at("left_out").int() == wanted.left_out
  expect found.at("picked_up").int() == wanted.counted.count(fate => fate is :picked_up(_, _))
  expect found.at("canceled").int() == wanted.counted.count(fate => fate is :canceled)
  expect found.at("unserved").int() == wanted.counted.count(fate => fate is :unserved)
  for figure in Figure.all {
    figure.expect_near(found.at(figure.field), wanted.figure(figure))
  }
}

fn Timetable.pooled(self, diary: [Trip], zones: [Text], policy: Str) -> Arrivals {
  var pool = Arrivals {}
  for zone in zones {
    for block in 0..block_count {
      if @schedules[zone][block] != policy { continue }
      arrivals = @arrivals(diary, zone, block)
      pool.counted += arrivals.counted
      pool.left_out += arrivals.left_out
    }
  }

  pool
}

// Batched minus nearest, for each pair of blocks that ran in full and has the figure in both.
fn Timetable.differences(self, diary: [Trip], zones: [Text], figure: Figure) -> List<F64> {
  var found = List<F64>()
  for zone in zones {
    for block in 0..block_count by 2 {
      if @start_of(block + 2) > @ends_ms { continue }
      first = @arrivals(diary, zone, block).figure(figure) else continue
      second = @arrivals(diary, zone, block + 1).figure(figure) else continue
      is_batched_first = @schedules[zone][block] == "batched"
      found.push(if is_batched_first { first - second } else { second - first })
    }
  }

  found
}

fn standard_error(values: [F64]) -> F64? {
  if values.size < 2 { return none }
  (center, count) = (try mean(values), F64(values.size))
  variance = values.sum(value => (value - center) * (value - center)) / (count - 1.0)
  (variance / count).sqrt()
}

fn expect_comparison(found: json.Node, timetable: Timetable, diary: [Trip], zones: [Text]) {
  for policy in ["nearest", "batched"] {
    expect_measures(found.at(policy), timetable.pooled(diary, zones, policy))
  }

  for figure in Figure.all {
    estimate = found.at("batched_minus_nearest").at(figure.name)
    differences = timetable.differences(diary, zones, figure)
    expect estimate.at("pairs").int() == differences.size
    figure.expect_near(estimate.at("mean"), mean(differences))
    figure.expect_near(estimate.at("standard_error"), standard_error(differences))
  }
}

fn expect_results(timetable: Timetable, diary: [Trip], query: Str) {
  overall = json.parse(timetable.trial.get("/results{query}").body)
  expect_comparison(overall.root(), timetable, diary, timetable.schedules.keys())
  for zone, policies in timetable.schedules {
    results = json.parse(timetable.trial.get("/results/{zone}{query}").body)
    expect_comparison(results.root(), timetable, diary, [zone])
    expect results.at("blocks").list(f: row => row.at("policy").text()) == policies
    for block, row in results.at("blocks").items() {
      expect row.at("block").int() == block
      expect moment(row.at("starts_at").text()).ms() == timetable.start_of(block)
      expect moment(row.at("counted_from").text()).ms() == timetable.counted_from(zone, block)
      expect_measures(row, timetable.arrivals(diary, zone, block))
    }
  }
}

test "each figure in the results agrees with a diary, over several zones and trials" {
  set_time_limit(5m)
  seed = each(1, 2, 3)
  with_server(() => {
    root = log_in("root")
    for west, name in zone_names { expect add_zone(root, name, west).status() == 201 }

    // A rider who is left waiting has been given up on by the time their turn comes again.
    riders = List.filled_by(11, at => sign_up("rider{at}"))
    driver = sign_up_as("driver", "dan")
    var rng = random.new(seed), diary = List<Trip>()

    // Two trials run side by side. Then a third takes all of the zones, and is stopped early. It
    // needs three, since two zones' schedules mirror each other, and so switch at the same times.
    var timetables = List<Timetable>()
    timetables.push(Timetable(start_trial(plan_for(["town", "port"], seed))))
    timetables.push(Timetable(start_trial(plan_for(["hill"], seed))))
    for minute in 0..120 {
      if minute == 62 {
        timetables.push(Timetable(start_trial(plan_for(["town", "port", "hill"], seed + 6))))
      }

      if minute == 117 {
        timetables[2].ends_ms = moment(timetables[2].trial.stop().text_at("ends_at")).ms()
      }

      began = clock_time()
      diary.push(take_trip(edit rng, riders[minute % 11], driver))
      set_clock(began + 58s)
      wait(2s)
    }

    move_clock(1h)
    wait(5s)
    expect timetables[0].differences(diary, ["town", "port"], :pickup_seconds).size >= 2
    for timetable in timetables {
      for settling_minutes in [0, 2, 5, 9] {
        query = "?settling_minutes={settling_minutes}"
        expect_results(Timetable { ..timetable, settling_minutes }, diary, query)
      }

      expect_results(timetable, diary, "")
    }
  })
}
