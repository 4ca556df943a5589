// Who gets an offer under each policy, and when.
import server/scenarios { TestClient, kill, move_clock, start, wait }
import ./helpers {
  Plan, add_zone, answer, batched_first, cancel_ride, clock_time, driver_at, expect_offer, in_town,
  log_in, nearest_first, offer_to, out_of_town, poll, refusal, request_ride, set_role, set_up_town,
  sign_up, sign_up_as, sign_up_crowd, start_trial, with_server,
}

with scenarios

test "a nearest-driver request is offered at once, in a trial or outside one" {
  in_trial = each(true, false)
  with_server(() => {
    _ = set_up_town()
    if in_trial { _ = start_trial(Plan { seed: nearest_first }) }
    (dan, di) = (driver_at("dan", 0), driver_at("di", 50))
    _ = (request_ride(sign_up("ann"), 40), request_ride(sign_up("bo"), 60))
    wait(50ms)
    expect offer_to(dan, 0) == 60 and offer_to(di, 50) == 10
  })
}

test "batched requests wait for their batch, even through a crash, and get shorter pickups" {
  with_server(() => {
    _ = (set_up_town(), start_trial(Plan { seed: batched_first }))
    (dan, di) = (driver_at("dan", 0), driver_at("di", 50))
    _ = request_ride(sign_up("ann"), 40)
    wait(5s)
    _ = request_ride(sign_up("bo"), 60)
    kill()
    start([])
    wait(4s)
    expect offer_to(dan, 0) is none and offer_to(di, 50) is none
    wait(1s)
    expect offer_to(dan, 0) == 40 and offer_to(di, 50) == 10
  })
}

test "a batched request is still batched after the switch, and keeps its place in line" {
  with_server(() => {
    _ = (set_up_town(), start_trial(Plan { seed: batched_first }))
    move_clock(597s)
    dan = driver_at("dan", 0)
    _ = request_ride(sign_up("ann"), 40)
    wait(5s)
    _ = request_ride(sign_up("bo"), 10)
    wait(2s)
    expect offer_to(dan, 0) is none
    wait(3s)
    expect offer_to(dan, 0) == 40
  })
}

test "a nearest-driver request doesn't wait for a batch after the switch" {
  with_server(() => {
    _ = (set_up_town(), start_trial(Plan { seed: nearest_first }))
    move_clock(597s)
    _ = request_ride(sign_up("ann"), 40)
    wait(4s)
    dan = driver_at("dan", 0)
    wait(1s)
    expect offer_to(dan, 0) == 40
  })
}

test "an offer that isn't answered goes to the next driver" {
  with_server(() => {
    _ = set_up_town()
    (dan, di) = (driver_at("dan", 0), driver_at("di", 50))
    _ = request_ride(sign_up("ann"), 10)
    wait(14s)
    expect offer_to(dan, 0) == 10 and offer_to(di, 50) is none
    wait(2s)
    expect offer_to(dan, 0) is none and offer_to(di, 50) == 40
  })
}

test "a driver who has stopped polling, or is in another zone, gets no offer" {
  with_server(() => {
    _ = add_zone(set_up_town(), "port", 1)
    (_, di, dot) = (driver_at("dan", 0), driver_at("di", 50), driver_at("dot", 0))
    wait(31s)
    expect offer_to(di, 50) is none
    across_border = `{"lat":0.1,"lon":1.0001}`
    _ = dot.post("/driver/poll", across_border)
    _ = (
      request_ride(sign_up("ann"), 10),
      sign_up("bo").post("/rides", `{"pickup":{"lat":0.1,"lon":0.9999}}`),
    )
    wait(2s)
    expect offer_to(di, 50) == 40
    expect dot.post("/driver/poll", across_border).json_at("offer") == "null"
  })
}

test "a rider doesn't inherit the closing time of a batch that everyone has left" {
  with_server(() => {
    _ = (set_up_town(), start_trial(Plan { seed: batched_first }))
    (dan, ann, bo) = (driver_at("dan", 0), sign_up("ann"), sign_up("bo"))
    id = request_ride(ann, 40).text_at("id")
    wait(9_500ms)
    _ = (cancel_ride(ann, id), request_ride(bo, 10))
    wait(9s)
    expect offer_to(dan, 0) is none
    wait(1_100ms)
    expect offer_to(dan, 0) == 10
  })
}

test "a rider who is left over waits for the next batch" {
  with_server(() => {
    _ = (set_up_town(), start_trial(Plan { seed: batched_first }))
    _ = request_ride(sign_up("ann"), 40)
    wait(11s)
    dan = driver_at("dan", 0)
    wait(8s)
    expect offer_to(dan, 0) is none
    wait(2s)
    expect offer_to(dan, 0) == 40
  })
}

test "each zone follows its own schedule, and a batch waits for its trial's batch_seconds" {
  batch_seconds = each(1, 4, 25, 60)
  with_server(() => {
    root = set_up_town()
    _ = add_zone(root, "port", 1)
    (ann, dan) = (sign_up("ann"), sign_up_as("driver", "dan"))
    trial = start_trial(Plan { zones: ["town", "port"], seed: 7, blocks: 2, batch_seconds })
    schedule = trial.get("/schedule")
    for block in 0..2 {
      for at in 0..2 {
        west = if schedule.text_at("zones.{at}.zone") == "town" { 0 } else { 1 }
        is_batched = schedule.text_at("zones.{at}.policies.{block}") == "batched"
        due = if is_batched { 1s * batch_seconds } else { 0s }
        expect due - 100ms <= time_to_offer(ann, dan, west) <= due + 200ms
      }

      move_clock(10m)
    }
  })
}

// Returns how long a request goes without an offer, beside a driver who polls all the while.
fn time_to_offer(rider: TestClient, driver: TestClient, west: Int) -> Duration {
  _ = poll(driver, 0, west)
  id = request_ride(rider, 0, west).text_at("id")
  began = clock_time()
  for _ in 0..700 {
    if poll(driver, 0, west).json_at("offer") != "null" { break }
    wait(100ms)
  }

  waited = clock_time() - began
  expect cancel_ride(rider, id).status() == 200
  waited
}

test "a newcomer joins the batch of a rider who was left over, and doesn't close it early" {
  with_server(() => {
    _ = (set_up_town(), start_trial(Plan { seed: batched_first }))
    (dan, bo) = (sign_up_as("driver", "dan"), sign_up("bo"))
    _ = request_ride(sign_up("ann"), 40)
    wait(12s)
    _ = (offer_to(dan, 0), request_ride(bo, 10))
    wait(7s)
    expect offer_to(dan, 0) is none
    wait(2s)
    expect offer_to(dan, 0) == 10
  })
}

test "a poll makes a driver available for 30 seconds" {
  silence = each(29s, 31s)
  with_server(() => {
    _ = set_up_town()
    (ann, dan) = (sign_up("ann"), driver_at("dan", 0))
    wait(silence)
    _ = request_ride(ann, 40)
    wait(50ms)
    expect (offer_to(dan, 0) is none) == (silence > 30s)
  })
}

test "a zone's own speed and longest pickup decide its offers" {
  with_server(() => {
    area = `"area":{"south":0,"west":0,"north":1,"east":1}`
    zone = `{"name":"town","speed_kmh":72,"max_pickup_seconds":50,` + area + "}"
    expect log_in("root").post("/zones", zone).status() == 201
    dan = driver_at("dan", 0)
    _ = (request_ride(sign_up("ann"), 102), request_ride(sign_up("bo"), 100))
    wait(50ms)
    expect offer_to(dan, 0) == 50
  })
}

test "a zone's drivers go at 25 km/h unless it says otherwise" {
  with_server(() => {
    zone = `{"name":"town","area":{"south":0,"west":0,"north":1,"east":1}}`
    expect log_in("root").post("/zones", zone).status() == 201
    _ = request_ride(sign_up("ann"), 100)  // a kilometer along the road
    _ = expect_offer(sign_up_as("driver", "dan"), 0, pickup: 100, seconds: 144)
  })
}

test "a driver who polls from outside every zone gets no new offer, but keeps one that they hold" {
  in_town((ann, dan) => {
    _ = poll(dan, 0)
    outside = poll(dan, out_of_town)
    expect outside.status() == 200 and outside.json_at("offer") == "null"
    _ = request_ride(ann, 80)
    wait(3s)
    expect offer_to(dan, out_of_town) is none

    _ = poll(dan, 0)
    wait(2s)
    polled = poll(dan, out_of_town)
    expect polled.int_at("offer.pickup_seconds") == 80
    expect answer(dan, polled.text_at("offer.id"), "accept").status() == 200
  })
}

test "a full zone refuses a driver's poll only if they hold no offer" {
  set_time_limit(5m)
  in_town((ann, dan) => {
    root = log_in("root")
    _ = add_zone(root, "port", 1)
    crowd = sign_up_crowd(2_000)
    for at in 0..crowd.size {
      expect set_role(root, "person{at}", "driver").status() == 200
    }

    for driver in crowd { expect poll(driver, 0, west: 1).status() == 200 }

    _ = (poll(dan, 0), request_ride(ann, 80))
    wait(1s)
    polled = poll(dan, 0, west: 1)
    expect polled.status() == 200 and polled.int_at("offer.pickup_seconds") == 80
    expect answer(dan, polled.text_at("offer.id"), "decline").status() == 204
    expect refusal(poll(dan, 0, west: 1)) == "429 zone_full"
  })
}
