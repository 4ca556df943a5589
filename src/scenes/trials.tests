// Planning and stopping trials.
import server/scenarios { move_clock, wait }
import ./helpers {
  Plan, add_zone, answer, batched_first, clock_time, driver_at, log_in, moment, next_offer,
  offer_to, post_plan, request_ride, set_up_town, sign_up, start_trial, with_server,
}

with scenarios

test "a seed gives the same schedule, whatever order the zones are listed in" {
  with_server(() => {
    root = log_in("root")
    _ = (add_zone(root, "town", 0), add_zone(root, "port", 1))
    first = start_trial(Plan { zones: ["town", "port"], seed: 7 })
    wait(41m)
    second = start_trial(Plan { zones: ["port", "town"], seed: 7 })

    (one, other) = (first.get("/schedule"), second.get("/schedule"))
    expect one.json_at("zones") == other.json_at("zones")
    expect one.int_at("zones.0.policies.size") == 4 and one.int_at("block_starts.size") == 4
    expect one.text_at("zones.0.policies.0") != one.text_at("zones.1.policies.0")
    expect root.get("/trials?limit=1").text_at("trials.0.id") == second.id
  })
}

test "a zone is in one trial at a time, until that's stopped" {
  with_server(() => {
    root = set_up_town()
    trial = start_trial(Plan { seed: 7 })
    wait(1m)
    expect post_plan(root, Plan { seed: 8 }).text_at("error") == "overlap"

    ended = trial.stop().text_at("ends_at")
    expect post_plan(root, Plan { seed: 8 }).status() == 201
    wait(1m)
    expect trial.stop().text_at("ends_at") == ended
    expect trial.get("").text_at("stopped_at") == ended
  })
}

test "a plan that can't be run fairly is refused" {
  with_server(() => {
    root = set_up_town()
    plans = [
      Plan { blocks: 3 },
      Plan { block_minutes: 10, settling_minutes: 10 },
      Plan { starts_at: moment("2027-03-01T08:00:00Z") },
      Plan { starts_at: moment("9999-12-31T23:59:00Z") },
      Plan { zones: ["town", "town"] },
      Plan { zones: ["nowhere"] },
      Plan { zones: [] },
    ]

    for plan in plans { expect post_plan(root, plan).status() == 400 }
    later = Plan { starts_at: moment("2027-03-02T08:00:00Z") }
    expect post_plan(root, later).text_at("ends_at") == "2027-03-02T08:40:00.000Z"
  })
}

test "stopping a trial that has run its course changes nothing" {
  with_server(() => {
    root = set_up_town()
    planned = post_plan(root, Plan {})
    move_clock(41m)
    expect root.post("/trials/{planned.text_at("id")}/stop", "").body == planned.body
  })
}

test "a stop leaves an earlier request batched and counted, and a later one neither" {
  with_server(() => {
    _ = set_up_town()
    (ann, bo, trial) = (sign_up("ann"), sign_up("bo"), start_trial(Plan { seed: batched_first }))
    move_clock(3m)
    (dan, di) = (driver_at("dan", 0), driver_at("di", 5_000))
    _ = (request_ride(ann, 40), trial.stop(), request_ride(bo, 5_010))
    wait(5s)
    expect offer_to(dan, 0) is none and offer_to(di, 5_000) == 10

    offer = next_offer(dan, 0)
    _ = (answer(dan, offer, "accept"), answer(dan, offer, "pickup"))
    results = trial.get("/results")
    expect results.int_at("batched.picked_up") == 1
    expect results.int_at("batched.requests") == 1 and results.int_at("nearest.requests") == 0
  })
}

test "there's room for 10,000 trials" {
  set_time_limit(5m)
  with_server(() => {
    root = set_up_town()
    first = clock_time() + 1h
    for at in 0..10_000 {
      expect post_plan(root, Plan { starts_at: first + 40m * at }).status() == 201
    }

    _ = add_zone(root, "port", 1)
    expect post_plan(root, Plan { zones: ["port"] }).text_at("error") == "too_many"
  })
}
