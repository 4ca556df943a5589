// Plays generated actions through a whole trial, and checks the results against the records and
// what the riders themselves were told. It works from the spec, with none of the server's code.
import json
import server/scenarios { Reply, TestClient, kill, move_clock, start, wait }
import ./helpers {
  Plan, StartedTrial, answer, batched_first, cancel_ride, driver_at, moment, move_ride, point_at,
  poll, request_ride, serve, set_up_town, sign_up, start_trial, status_of, with_server,
}

with scenarios

type Who = Int where 0 <= it <= 2
type Spot = Int where 1 <= it <= 3
type Minutes = Int where 1 <= it <= 6

type Action =
  | request(Who)
  | move(Who, Spot)
  | cancel(Who)
  | accept(Who)
  | decline(Who)
  | serve(Who)
  | pause
  | skip(Minutes)
  | crash

type Actions = List<Action> where it.size <= 30

fn reply_to_offer(driver: TestClient, actions: [Str]) {
  polled = poll(driver, 0)
  if polled.json_at("offer") == "null" { return }
  for action in actions { _ = answer(driver, polled.text_at("offer.id"), action) }
}

fn play(action: Action, riders: [TestClient], drivers: [TestClient], edit moves: Map<Text, Int>) {
  match action {
    :request(who) => expect [201, 409].has(request_ride(riders[who], 10 + who).status())
    :move(who, spot) => {
      own = riders[who].get("/rides")
      if own.int_at("rides.size") > 0 {
        (id, place) = (own.text_at("rides.0.id"), 10 * spot + who)
        is_elsewhere = own.json_at("rides.0.pickup") != point_at(place)
        is_sixth = is_elsewhere and moves.get(id) == 5
        moved = move_ride(riders[who], id, place)
        if moved.status() == if is_sixth { 429 } else { 200 } {
          expect own.text_at("rides.0.status") == "waiting"
          if is_elsewhere and not is_sixth { moves.increment(id) }
        } else {
          expect moved.status() == 409 and status_of(riders[who]) != "waiting"
        }
      }
    }
    :cancel(who) => {
      own = riders[who].get("/rides")
      if own.int_at("rides.size") > 0 { _ = cancel_ride(riders[who], own.text_at("rides.0.id")) }
    }
    :accept(who) => reply_to_offer(drivers[who], ["accept"])
    :decline(who) => reply_to_offer(drivers[who], ["decline"])
    :serve(who) => reply_to_offer(drivers[who], ["accept", "pickup"])
    :pause => wait(11s)
    :skip(minutes) => move_clock(1m * minutes)
    :crash => {
      kill()
      start([])
    }
  }
}

// Each request's block, and the count that it belongs in.
fn ledger(riders: [TestClient], trial_start: Moment) -> List<(Int, Text)> {
  var entries = List<(Int, Text)>()
  for rider in riders {
    own = json.parse(rider.get("/rides").body)
    for ride in own.at("rides").items() {
      minute = (moment(ride.at("requested_at").text()) - trial_start).seconds() / 60

      // The blocks are batched, nearest, nearest, batched, so no switch comes at minute 20.
      is_settling = [0, 1, 10, 11, 30, 31].has(minute)
      entries.push((minute / 10, if is_settling { "left_out" } else { ride.at("status").text() }))
    }
  }

  entries
}

fn expect_block_from(records: [json.Node], block: json.Node) {
  counted = records.filter(record => not record.at("left_out").bool())
  expect block.at("left_out").int() == records.size - counted.size
  expect block.at("requests").int() == counted.size
  expect block.at("open").int() == counted.count(it => it.at("wait_seconds").opt_float() is none)
  for status in ["picked_up", "canceled", "unserved"] {
    expect block.at(status).int() == counted.count(it => it.at("status").text() == status)
  }

  served = counted.filter(it => it.at("status").text() == "picked_up")
  if served.is_empty() { return }
  for field in ["wait_seconds", "pickup_seconds"] {
    mean = served.sum(it => it.at(field).float()) / F64(served.size)
    expect (block.at("mean_{field}").float() - mean).abs() < 1e-9
  }

  waits = served.map(it => it.at("wait_seconds").float()).sorted_by(it => it)
  expect block.at("median_wait_seconds").float() == waits[(waits.size - 1) / 2]
  expect block.at("p90_wait_seconds").float() == waits[(9 * waits.size - 1) / 10]
}

fn expect_results_from_records(trial: StartedTrial) {
  listed = trial.get("/requests").body
  results = json.parse(trial.get("/results/town").body)
  if trial.get("/requests").body != listed {
    return expect_results_from_records(trial)  // A job ran between the reads.
  }

  list = json.parse(listed)
  records = list.at("requests").items().list()
  expect list.at("missing").int() == 0
  for at, record in records { expect record.at("number").int() == at + 1 }
  for at, block in results.at("blocks").items() {
    expect_block_from(records.filter(record => record.at("block").int() == at), block)
  }
}

// An offer is for where some rider's latest ride is now, and is timed to there.
fn expect_current_pickup(polled: Reply, riders: [TestClient]) {
  pickup = polled.json_at("offer.pickup")
  expect pickup == point_at(polled.int_at("offer.pickup_seconds"))
  expect riders.any(rider => rider.get("/rides?limit=1").body.contains(pickup))
}

test "the results agree with what riders saw, and no two drivers hold one ride" (actions: Actions) {
  with_server(() => {
    _ = set_up_town()
    trial = start_trial(Plan { seed: batched_first })
    riders = ["ann", "bo", "cy"].map(name => sign_up(name))
    move_clock(1m * (actions.size % 12))
    drivers = ["dan", "di", "dot"].map(name => driver_at(name, 0))
    var moves = Map<Text, Int>()  // by ride
    for action in actions {
      play(action, riders, drivers, edit moves)
      expect_results_from_records(trial)

      // Each rider has a pickup point of their own.
      polls =
        drivers.map(driver => poll(driver, 0)).filter(reply => reply.json_at("offer") != "null")
      expect Set.of(polls.map(reply => reply.json_at("offer.pickup"))).size == polls.size
      for polled in polls { expect_current_pickup(polled, riders) }
    }

    move_clock(1h)
    wait(5s)
    expect_results_from_records(trial)
    entries = ledger(riders, trial.starts_at)
    results = trial.get("/results/town")
    for block in 0..4 {
      expect results.int_at("blocks.{block}.open") == 0
      for count in ["left_out", "picked_up", "canceled", "unserved"] {
        expect results.int_at("blocks.{block}.{count}")
          == entries.count(entry => entry.0 == block and entry.1 == count)
      }
    }
  })
}
