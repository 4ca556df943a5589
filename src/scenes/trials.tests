import server/scenarios { move_clock, wait }
import ./helpers {
  add_trial, add_zone, answer, batched_first, clock_time, driver_at, log_in, next_offer, offer_to,
  request_ride, set_up_town, sign_up, with_server,
}

with scenarios

fn plan(zones: Str, rest: Str) -> Text {
  `{"seed":7,"block_minutes":10,"zones":` + "{zones},{rest}" + "}"
}

const usual = `"blocks":4,"settling_minutes":2`

test "a seed gives the same schedule, whatever order the zones are listed in" {
  with_server(() => {
    root = log_in("root")
    _ = (add_zone(root, "town", 0), add_zone(root, "port", 1))
    first = root.post("/trials", plan(`["town","port"]`, usual)).text_at("id")
    wait(41m)
    second = root.post("/trials", plan(`["port","town"]`, usual)).text_at("id")

    (one, other) = (root.get("/trials/{first}/schedule"), root.get("/trials/{second}/schedule"))
    expect one.json_at("zones") == other.json_at("zones")
    expect one.int_at("zones.0.policies.size") == 4 and one.int_at("block_starts.size") == 4
    expect one.text_at("zones.0.policies.0") != one.text_at("zones.1.policies.0")
    expect root.get("/trials?limit=1").text_at("trials.0.id") == second
  })
}

test "a zone is in one trial at a time, until that's stopped" {
  with_server(() => {
    root = log_in("root")
    _ = add_zone(root, "town", 0)
    id = add_trial(root, "town", 7).text_at("id")
    wait(1m)
    expect add_trial(root, "town", 8).text_at("error") == "overlap"

    ended = root.post("/trials/{id}/stop", "").text_at("ends_at")
    expect add_trial(root, "town", 8).status() == 201
    wait(1m)
    expect root.post("/trials/{id}/stop", "").text_at("ends_at") == ended
    expect root.get("/trials/{id}").text_at("stopped_at") == ended
  })
}

test "a plan that can't be run fairly is refused" {
  with_server(() => {
    root = log_in("root")
    _ = add_zone(root, "town", 0)
    plans = [
      plan(`["town"]`, `"blocks":3,"settling_minutes":2`),
      plan(`["town"]`, `"blocks":4,"settling_minutes":10`),
      plan(`["town"]`, usual + `,"starts_at":"2027-03-01T08:00:00Z"`),
      plan(`["town"]`, usual + `,"starts_at":"9999-12-31T23:59:00Z"`),
      plan(`["town","town"]`, usual),
      plan(`["nowhere"]`, usual),
      plan(`[]`, usual),
    ]

    for body in plans { expect root.post("/trials", body).status() == 400 }
    later = plan(`["town"]`, usual + `,"starts_at":"2027-03-02T08:00:00Z"`)
    expect root.post("/trials", later).text_at("ends_at") == "2027-03-02T08:40:00.000Z"
  })
}

test "stopping a trial that has run its course changes nothing" {
  with_server(() => {
    root = set_up_town()
    planned = add_trial(root, "town", 7)
    move_clock(41m)
    expect root.post("/trials/{planned.text_at("id")}/stop", "").body == planned.body
  })
}

test "a stop leaves an earlier request batched and counted, and a later one neither" {
  with_server(() => {
    (root, ann, bo) = (set_up_town(), sign_up("ann"), sign_up("bo"))
    id = add_trial(root, "town", batched_first).text_at("id")
    move_clock(3m)
    (dan, di) = (driver_at("dan", 0), driver_at("di", 5_000))
    _ = (request_ride(ann, 40), root.post("/trials/{id}/stop", ""), request_ride(bo, 5_010))
    wait(5s)
    expect offer_to(dan, 0) is none and offer_to(di, 5_000) == 10

    offer = next_offer(dan, 0)
    _ = (answer(dan, offer, "accept"), answer(dan, offer, "pickup"))
    results = root.get("/trials/{id}/results")
    expect results.int_at("batched.picked_up") == 1
    expect results.int_at("batched.requests") == 1 and results.int_at("nearest.requests") == 0
  })
}

test "there's room for 10,000 trials" {
  set_time_limit(5m)
  with_server(() => {
    root = set_up_town()
    first = clock_time() + 1h
    for at in 0..10_000 {
      body = plan(`["town"]`, "{usual},\"starts_at\":\"{first + 40m * at}\"")
      expect root.post("/trials", body).status() == 201
    }

    _ = add_zone(root, "port", 1)
    expect add_trial(root, "port", 7).text_at("error") == "too_many"
  })
}
