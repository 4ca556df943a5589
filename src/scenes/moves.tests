// Riders who move their pickups.
import tasks
import server/scenarios { kill, move_clock, start, wait }
import ./helpers {
  add_zone, answer, cancel_ride, expect_fields, expect_no_offer, expect_offer, half_hour_plan,
  in_town, lasting_rows, log_in, moment, move_ride, off_the_map, out_of_town, point_at, poll,
  refusal, request_ride, set_clock, sign_up, sign_up_as, start_trial, status_of, under_key,
}

with scenarios

test "a moved ride is the same ride at its new pickup, even after a crash" {
  in_town((ann, dan) => {
    requested = request_ride(ann, 80)
    ride = requested.text_at("id")
    moved = move_ride(ann, ride, 400)
    expect moved.status() == 200 and moved.text_at("status") == "waiting"
    expect moved.json_at("pickup") == point_at(400)
    for field in ["id", "requested_at"] { expect moved.text_at(field) == requested.text_at(field) }
    expect ann.get("/rides/{ride}").body == moved.body

    kill()
    start([])
    expect ann.get("/rides").json_at("rides") == "[{moved.body}]"
    _ = expect_offer(dan, 320, pickup: 400, seconds: 80)
  })
}

test "a move withdraws an offer, which is neither declined nor lapsed, and the wait goes on" {
  in_trial = each(false, true)
  in_town((ann, dan) => {
    di = sign_up_as("driver", "di")
    started = if in_trial { some(start_trial(half_hour_plan)) } else { none }
    move_clock(10m)
    _ = (poll(dan, 0), poll(di, 560))
    requested = request_ride(ann, 80)
    withdrawn = expect_offer(dan, 0, pickup: 80, seconds: 80)
    expect move_ride(ann, requested.text_at("id"), 400).status() == 200
    for action in ["accept", "decline", "pickup"] {
      expect answer(dan, withdrawn, action).status() == 404
    }

    expect_no_offer(dan, 0)
    offer = expect_offer(di, 560, pickup: 400, seconds: 160)

    trial = started else return
    expect answer(di, offer, "accept").status() == 200
    set_clock(moment(requested.text_at("requested_at")) + 200s)
    expect answer(di, offer, "pickup").status() == 204
    expect trial.get("/requests").int_at("requests.size") == 1
    expect_fields(
      trial.get("/requests"),
      "requests.0",
      `{"status": "picked_up", "wait_seconds": 200, "offers": 2, "declined": 0, "lapsed": 0}`,
    )
    expect_fields(
      trial.get("/results"),
      "nearest",
      `{"requests": 1, "picked_up": 1, "canceled": 0, "mean_wait_seconds": 200}`,
    )
  })
}

test "a move to the same point changes nothing, and one to another asks a driver again" {
  in_town((ann, dan) => {
    _ = poll(dan, 0)
    ride = request_ride(ann, 80).text_at("id")
    first = expect_offer(dan, 0, pickup: 80, seconds: 80)
    polled = poll(dan, 0)
    rows = lasting_rows()
    expect move_ride(ann, ride, 80).status() == 200 and lasting_rows() == rows
    expect poll(dan, 0).body == polled.body

    expect answer(dan, first, "decline").status() == 204
    expect move_ride(ann, ride, 80).status() == 200
    expect_no_offer(dan, 0, for_seconds: 5)
    expect move_ride(ann, ride, 240).status() == 200
    expect expect_offer(dan, 0, pickup: 240, seconds: 240) != first
  })
}

test "moving back doesn't bring a withdrawn offer back" {
  in_town((ann, dan) => {
    ride = request_ride(ann, 80).text_at("id")
    first = expect_offer(dan, 0, pickup: 80, seconds: 80)
    _ = (move_ride(ann, ride, 240), move_ride(ann, ride, 80))
    latest = expect_offer(dan, 0, pickup: 80, seconds: 80)
    expect answer(dan, first, "accept").status() == 404
    expect answer(dan, latest, "accept").status() == 200
  })
}

test "a moved ride keeps its place in line, and its ten minutes don't start over" {
  in_town((ann, dan) => {
    bo = sign_up("bo")
    (anns, bos) = (request_ride(ann, 80), request_ride(bo, 240))
    _ = move_ride(ann, anns.text_at("id"), 400)
    offer = expect_offer(dan, 240, pickup: 400, seconds: 160)
    expect answer(dan, offer, "accept").status() == 200

    set_clock(moment(bos.text_at("requested_at")) + 9m)
    expect move_ride(bo, bos.text_at("id"), 80).text_at("status") == "waiting"
    wait(65s)
    expect status_of(bo) == "unserved"
      and refusal(move_ride(bo, bos.text_at("id"), 240)) == "409 ended"
  })
}

test "a refused move gets the first refusal that applies, and changes nothing" {
  in_town((ann, dan) => {
    (root, bo, ride) = (log_in("root"), sign_up("bo"), request_ride(ann, 80).text_at("id"))
    expect add_zone(root, "port", 1).status() == 201
    offer = expect_offer(dan, 0, pickup: 80, seconds: 80)
    polled = poll(dan, 0)
    var rows = lasting_rows()
    expect refusal(move_ride(ann, ride, out_of_town)) == "422 outside_zone"
    for on_edge in [`{"pickup":{"lat":1,"lon":0.5}}`, `{"pickup":{"lat":0.5,"lon":1}}`] {
      expect refusal(ann.post("/rides/{ride}/move", on_edge)) == "422 outside_zone"
    }

    for rider in [ann, bo] { expect move_ride(rider, ride, off_the_map).status() == 400 }
    for body in ["", `{}`, `{"pickup":null}`, `{"pickup":{"lat":0.5}}`] {
      expect ann.post("/rides/{ride}/move", body).status() == 400
    }

    for place in [240, out_of_town] { expect move_ride(bo, ride, place).status() == 404 }
    expect move_ride(ann, "unknown", out_of_town).status() == 404
    for place in [240, off_the_map] {
      expect move_ride(dan, ride, place).status() == 403
        and move_ride(root, ride, place).status() == 403
    }

    expect lasting_rows() == rows and poll(dan, 0).body == polled.body

    expect answer(dan, offer, "accept").status() == 200
    rows = lasting_rows()
    for place in [240, 80, out_of_town] {
      expect refusal(move_ride(ann, ride, place)) == "409 has_driver"
    }

    expect move_ride(bo, ride, 240).status() == 404 and lasting_rows() == rows
    expect answer(dan, offer, "decline").status() == 204
    expect move_ride(ann, ride, 240).status() == 200

    _ = cancel_ride(ann, ride)
    expect root.delete("/zones/town").status() == 204
    for place in [240, 80, out_of_town] {
      expect refusal(move_ride(ann, ride, place)) == "409 ended"
    }
  })
}

test "a move that withdraws an offer after the ten minutes ends the ride there and then" {
  in_town((ann, dan) => {
    trial = start_trial(half_hour_plan)
    trial.skip_to(10m)
    ride = request_ride(ann, 80).text_at("id")
    move_clock(595s)
    offer = expect_offer(dan, 0, pickup: 80, seconds: 80)
    trial.skip_to(10m + 603s)
    expect move_ride(ann, ride, 80).text_at("status") == "waiting"

    moved = move_ride(ann, ride, 240)
    expect moved.status() == 200 and moved.text_at("status") == "unserved"
    expect moved.json_at("pickup") == point_at(240) and answer(dan, offer, "accept").status() == 404
    expect trial.get("/results").int_at("nearest.unserved") == 1
    expect_fields(
      trial.get("/requests"),
      "requests.0",
      `{"status": "unserved", "wait_seconds": 603, "offers": 1, "declined": 0, "lapsed": 0}`,
    )
  })
}

test "a withdrawn offer's driver is free at once, unless they had just let it lapse" {
  silence = each(12s, 15s)
  in_town((ann, dan) => {
    ride = request_ride(ann, 80).text_at("id")
    _ = expect_offer(dan, 0, pickup: 80, seconds: 80)
    move_clock(silence)
    _ = move_ride(ann, ride, 240)
    wait(50ms)
    expect (poll(dan, 0).json_at("offer") == "null") == (silence == 15s)
  })
}

test "a batched ride is still batched when it moves after a switch, and can't hold its batch open" {
  in_town((ann, dan) => {
    start_trial(half_hour_plan).skip_to(90m - 2s)
    ride = request_ride(ann, 80).text_at("id")
    for place in [400, 560, 240] {
      expect_no_offer(dan, 0, for_seconds: 3)
      expect move_ride(ann, ride, place).status() == 200
    }

    _ = expect_offer(dan, 0, pickup: 240, seconds: 240)

    // Once its offer is withdrawn, it waits for a batch as a new request would.
    wait(5s)
    _ = move_ride(ann, ride, 80)
    expect_no_offer(dan, 0, for_seconds: 9)
    _ = expect_offer(dan, 0, pickup: 80, seconds: 80)
  })
}

test "a late repeat of a move doesn't undo a later one, and shows the ride as it is now" {
  first = each(80, 240)
  in_town((ann, dan) => {
    (ride, phone) = (request_ride(ann, 80).text_at("id"), under_key(ann, "k1"))
    expect move_ride(phone, ride, first).status() == 200
    expect move_ride(under_key(ann, "k2"), ride, 400).status() == 200
    kill()
    start([])
    offer = expect_offer(dan, 320, pickup: 400, seconds: 80)
    for is_accepted in [false, true] {
      if is_accepted { expect answer(dan, offer, "accept").status() == 200 }
      rows = lasting_rows()
      for place in [first, 560] {
        repeat = move_ride(phone, ride, place)
        expect repeat.status() == 200 and repeat.body == ann.get("/rides").json_at("rides.0")
      }

      expect lasting_rows() == rows
    }
  })
}

test "a move's key isn't used up by a refusal, or by another ride" {
  in_town((ann, _) => {
    phone = under_key(ann, "k1")
    for _ in 0..2 {
      ride = request_ride(ann, 80).text_at("id")
      rows = lasting_rows()
      expect move_ride(phone, ride, out_of_town).status() == 422 and lasting_rows() == rows
      expect move_ride(phone, ride, 240).json_at("pickup") == point_at(240)
      _ = cancel_ride(ann, ride)
    }
  })
}

test "moving over and over under new keys soon stores no more" {
  in_town((ann, _) => {
    ride = request_ride(ann, 80).text_at("id")
    var sizes = List<Int>()
    for at in 0..60 {
      place = [240, 400][min(at, 4) % 2]  // After the fifth, they go nowhere.
      expect move_ride(under_key(ann, "k{at}"), ride, place).json_at("pickup") == point_at(place)
      sizes.push(lasting_rows().sum(row => row.key.size + row.value.size))
    }

    expect sizes.all(size => size <= sizes[19])
  })
}

test "a ride moves five times at most, so that its rider can't tie up a driver" {
  in_town((ann, dan) => {
    _ = poll(dan, 0)
    ride = request_ride(ann, 80).text_at("id")
    _ = request_ride(sign_up("bo"), 0)
    for at, place in [96, 112, 128, 144, 160] {
      for _ in 0..5 {
        wait(1s)
        _ = poll(dan, 0)
      }

      // Only the first of these counts.
      phone = under_key(ann, "k{at}")
      expect move_ride(phone, ride, place).status() == 200
        and move_ride(phone, ride, 240).status() == 200
      expect move_ride(ann, ride, place).status() == 200
        and move_ride(ann, ride, out_of_town).status() == 422
    }

    offer = expect_offer(dan, 0, pickup: 160, seconds: 160)
    rows = lasting_rows()
    sixth = move_ride(under_key(ann, "k5"), ride, 176)
    expect sixth.status() == 429 and sixth.text_at("error") == "too_many_moves"
    expect refusal(move_ride(ann, ride, out_of_town)) == "422 outside_zone"
    for reply in [move_ride(ann, ride, 160), move_ride(under_key(ann, "k0"), ride, 96)] {
      expect reply.status() == 200 and reply.json_at("pickup") == point_at(160)
    }

    expect lasting_rows() == rows and poll(dan, 0).text_at("offer.id") == offer
    wait(15s)
    _ = expect_offer(dan, 0, pickup: 0, seconds: 0)

    kill()
    start([])
    expect refusal(move_ride(ann, ride, 176)) == "429 too_many_moves"
    expect cancel_ride(ann, ride).status() == 200
      and refusal(move_ride(ann, ride, 176)) == "409 ended"
    expect move_ride(ann, request_ride(ann, 80).text_at("id"), 176).status() == 200
  })
}

test "moves that race get five in all, and a driver who backs out gives none back" {
  in_town((ann, dan) => {
    ride = request_ride(ann, 80).text_at("id")
    statuses =
      simulate(only: [], () => tasks.map_index(7, i => { move_ride(ann, ride, 81 + i).status() }))

    expect statuses.sorted() == [200, 200, 200, 200, 200, 429, 429]
    _ = poll(dan, 0)
    wait(2s)
    offer = poll(dan, 0).text_at("offer.id")
    expect answer(dan, offer, "accept").status() == 200
    expect refusal(move_ride(ann, ride, 240)) == "409 has_driver"
    expect answer(dan, offer, "decline").status() == 204
    expect refusal(move_ride(ann, ride, 240)) == "429 too_many_moves"
  })
}
