// Callers who act at the same time, and crashes and disk faults in the middle of their calls.
import tasks
import server/scenarios { Reply, TestClient, becomes_true, move_clock, wait }
import ./helpers {
  Plan, answer, batched_first, cancel_ride, driver_at, move_ride, nearest_first, next_offer,
  offer_to, point_at, poll, request_ride, set_role, set_up_town, sign_up, sign_up_as, start_trial,
  status_of, under_key, with_server,
}

with scenarios

test "riders and drivers who all call at once are paired off one to one" {
  seed = each(nearest_first, batched_first)
  with_server(() => {
    _ = (set_up_town(), start_trial(Plan { seed }))
    riders = ["ann", "bo", "cy"].map(name => sign_up(name))
    drivers = ["dan", "di"].map(name => driver_at(name, 0))
    statuses = simulate(only: [], () => tasks.map_index(8, i => {
      reply = if i < 6 { request_ride(riders[i % 3], 10 + i % 3) } else { poll(drivers[i - 6], 0) }
      reply.status()
    }))

    expect statuses.sorted() == [200, 200, 201, 201, 201, 409, 409, 409]
    offers = drivers.map(driver => next_offer(driver, 0))
    expect offer_to(drivers[0], 0) != offer_to(drivers[1], 0)
    _ = tasks.map_index(2, i => answer(drivers[i], offers[i], "accept"))
    expect riders.map(rider => status_of(rider)).sorted() == ["accepted", "accepted", "waiting"]
  })
}

test "of a pickup and a cancellation that race, one happens and is counted" {
  with_server(() => {
    _ = set_up_town()
    (ann, trial) = (sign_up("ann"), start_trial())
    move_clock(3m)
    dan = driver_at("dan", 0)
    ride = request_ride(ann, 40).text_at("id")
    offer = next_offer(dan, 0)
    _ = answer(dan, offer, "accept")
    statuses = simulate(only: [], () => tasks.map_index(2, i => {
      reply = if i == 0 { answer(dan, offer, "pickup") } else { cancel_ride(ann, ride) }

      reply.status()
    }))

    ending = status_of(ann)
    expect statuses == if ending == "picked_up" { [204, 409] } else { [404, 200] }
    results = trial.get("/results")
    expect results.int_at("nearest.requests") == 1 and results.int_at("nearest.{ending}") == 1
    expect trial.get("/requests").text_at("requests.0.status") == ending
  })
}

test "of an acceptance and a move that race, just one happens" {
  with_server(() => {
    _ = set_up_town()
    (ann, dan) = (sign_up("ann"), driver_at("dan", 0))
    ride = request_ride(ann, 40).text_at("id")
    offer = next_offer(dan, 0)
    statuses = simulate(only: [], () => tasks.map_index(2, i => {
      reply = if i == 0 { answer(dan, offer, "accept") } else { move_ride(ann, ride, 60) }
      reply.status()
    }))

    is_accepted = status_of(ann) == "accepted"
    expect statuses == if is_accepted { [200, 409] } else { [404, 200] }
    place = if is_accepted { 40 } else { 60 }
    expect ann.get("/rides/{ride}").json_at("pickup") == point_at(place)
    expect (next_offer(dan, 0) == offer) == is_accepted and offer_to(dan, 0) == place
  })
}

test "whatever fails, an acknowledged move is kept, and its old offer is gone" {
  set_time_limit(5m)
  with_server(() => {
    _ = set_up_town()
    (ann, dan) = (sign_up("ann"), driver_at("dan", 0))
    ride = request_ride(ann, 40).text_at("id")
    offer = next_offer(dan, 0)
    phone = under_key(ann, "k")
    reply = simulate(() => move_ride(phone, ride, 60))
    if reply.end is not :status(200) { expect move_ride(phone, ride, 60).status() == 200 }
    expect ann.get("/rides/{ride}").json_at("pickup") == point_at(60)
    expect answer(dan, offer, "accept").status() == 404

    // Dan may have let the new offer lapse while the server recovered.
    di = sign_up_as("driver", "di")
    expect becomes_true(2m, () => offer_to(di, 0) == 60)
  })
}

fn request_once(rider: TestClient) -> Reply { request_ride(under_key(rider, "k"), 40) }

test "whatever fails, an acknowledged request is kept, counted once and offered" {
  set_time_limit(5m)
  with_server(() => {
    _ = set_up_town()
    trial = start_trial()
    move_clock(3m)
    (riders, dan) = ([sign_up("ann"), sign_up("bo")], driver_at("dan", 0))
    replies = simulate(() => tasks.map_index(2, i => request_once(riders[i])))

    // A client that got no reply can't tell if its request was saved, so it tries again.
    for i, reply in replies {
      if reply.end is :status(201) { expect riders[i].get("/rides").contains(reply.text_at("id")) }
      expect request_once(riders[i]).status() == 201
      expect riders[i].get("/rides").int_at("rides.size") == 1
    }

    expect trial.get("/results").int_at("nearest.requests") == 2
    records = trial.get("/requests")
    expect records.int_at("requests.size") == 2 and records.int_at("missing") == 0
    for at in 0..2 { expect records.int_at("requests.{at}.number") == at + 1 }
    expect becomes_true(2m, () => offer_to(dan, 0) == 40)
  })
}

test "someone who becomes an economist as they call is left with no ride and no shift" {
  with_server(() => {
    (root, ann, bo) = (set_up_town(), sign_up("ann"), sign_up("bo"))
    (dan, di) = (sign_up_as("driver", "dan"), sign_up_as("driver", "di"))
    statuses = simulate(only: [], () => tasks.map_index(4, i => {
      reply = match i {
        0 => set_role(root, "ann", "economist")
        1 => request_ride(ann, 50)
        2 => set_role(root, "dan", "economist")
        else => poll(dan, 10)
      }

      reply.status()
    }))

    expect statuses[0] == 200 and statuses[2] == 200
    expect [201, 403].has(statuses[1]) and [200, 403].has(statuses[3])
    _ = (poll(di, 50), request_ride(bo, 10))
    wait(2s)
    expect offer_to(di, 50) == 40
  })
}
