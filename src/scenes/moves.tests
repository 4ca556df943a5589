// Riders who move their pickups.
import tasks
import server/scenarios { kill, move_clock, start, wait }
import ./helpers {
  answer, lasting_rows, log_in, sign_up, sign_up_as, status_of, under_key, with_server,
}
import ./study { expect_fields, moment, set_clock, start_study_in }
import ./town {
  add_zone, cancel, expect_no_offer, expect_offer, in_town, move, point, poll, refusal, request,
}

with scenarios

test "a moved ride is the same ride at its new pickup, even after a crash" {
  in_town((ann, dan) => {
    ride = request(ann, 51.51)
    moved = move(ann, ride, 51.53)
    expect moved.status() == 200 and moved.text_at("status") == "waiting"
    expect moved.json_at("pickup") == point(51.53)
    for field in ["id", "requested_at"] { expect moved.text_at(field) == ride.text_at(field) }
    expect ann.get("/rides/{ride.text_at("id")}").body == moved.body

    kill()
    start([])
    expect ann.get("/rides").json_at("rides") == "[{moved.body}]"
    _ = expect_offer(dan, 51.525, pickup: 51.53, seconds: 80)
  })
}

test "a move withdraws an offer, which is neither declined nor lapsed, and the wait goes on" {
  in_trial = each(false, true)
  in_town((ann, dan) => {
    di = sign_up_as("driver", "di")
    trial = if in_trial { some(start_study_in(["town"])) } else { none }
    move_clock(10m)
    _ = (poll(dan, 51.505), poll(di, 51.54))
    ride = request(ann, 51.51)
    withdrawn = expect_offer(dan, 51.505, pickup: 51.51, seconds: 80)
    expect move(ann, ride, 51.53).status() == 200
    for action in ["accept", "decline", "pickup"] {
      expect answer(dan, withdrawn, action).status() == 404
    }

    expect_no_offer(dan, 51.505)
    offer = expect_offer(di, 51.54, pickup: 51.53, seconds: 160)

    study = trial else return
    expect answer(di, offer, "accept").status() == 200
    set_clock(moment(ride.text_at("requested_at")) + 200s)
    expect answer(di, offer, "pickup").status() == 204
    expect study.get("/requests").int_at("requests.size") == 1
    expect_fields(
      study.get("/requests"),
      "requests.0",
      `{"status": "picked_up", "wait_seconds": 200, "offers": 2, "declined": 0, "lapsed": 0}`,
    )
    expect_fields(
      study.get("/results"),
      "nearest",
      `{"requests": 1, "picked_up": 1, "canceled": 0, "mean_wait_seconds": 200}`,
    )
  })
}

test "a move to the same point changes nothing, and one to another asks a driver again" {
  in_town((ann, dan) => {
    _ = poll(dan, 51.505)
    ride = request(ann, 51.51)
    first = expect_offer(dan, 51.505, pickup: 51.51, seconds: 80)
    polled = poll(dan, 51.505)
    rows = lasting_rows()
    expect move(ann, ride, 51.51).status() == 200 and lasting_rows() == rows
    expect poll(dan, 51.505).body == polled.body

    expect answer(dan, first, "decline").status() == 204
    expect move(ann, ride, 51.51).status() == 200
    expect_no_offer(dan, 51.505, for_seconds: 5)
    expect move(ann, ride, 51.52).status() == 200
    expect expect_offer(dan, 51.505, pickup: 51.52, seconds: 240) != first
  })
}

test "moving back doesn't bring a withdrawn offer back" {
  in_town((ann, dan) => {
    ride = request(ann, 51.51)
    first = expect_offer(dan, 51.505, pickup: 51.51, seconds: 80)
    _ = (move(ann, ride, 51.52), move(ann, ride, 51.51))
    latest = expect_offer(dan, 51.505, pickup: 51.51, seconds: 80)
    expect answer(dan, first, "accept").status() == 404
    expect answer(dan, latest, "accept").status() == 200
  })
}

test "a moved ride keeps its place in line, and its ten minutes don't start over" {
  in_town((ann, dan) => {
    bo = sign_up("bo")
    (anns, bos) = (request(ann, 51.51), request(bo, 51.52))
    _ = move(ann, anns, 51.53)
    offer = expect_offer(dan, 51.52, pickup: 51.53, seconds: 160)
    expect answer(dan, offer, "accept").status() == 200

    set_clock(moment(bos.text_at("requested_at")) + 9m)
    expect move(bo, bos, 51.51).text_at("status") == "waiting"
    wait(65s)
    expect status_of(bo) == "unserved" and refusal(move(bo, bos, 51.52)) == "409 ended"
  })
}

test "a refused move gets the first refusal that applies, and changes nothing" {
  in_town((ann, dan) => {
    add_zone("north", 51.56, 51.60)
    (root, bo, ride) = (log_in("root"), sign_up("bo"), request(ann, 51.51))
    offer = expect_offer(dan, 51.505, pickup: 51.51, seconds: 80)
    polled = poll(dan, 51.505)
    var rows = lasting_rows()
    for lat in [51.56, 51.70] { expect refusal(move(ann, ride, lat)) == "422 outside_zone" }
    for rider in [ann, bo] { expect move(rider, ride, 91.0).status() == 400 }
    for body in ["", `{}`, `{"pickup":null}`, `{"pickup":{"lat":51.52}}`] {
      expect ann.post("/rides/{ride.text_at("id")}/move", body).status() == 400
    }

    for lat in [51.52, 51.70] { expect move(bo, ride, lat).status() == 404 }
    expect ann.post("/rides/unknown/move", `{"pickup":{"lat":0,"lon":0}}`).status() == 404
    for lat in [51.52, 91.0] {
      expect move(dan, ride, lat).status() == 403 and move(root, ride, lat).status() == 403
    }

    expect lasting_rows() == rows and poll(dan, 51.505).body == polled.body

    expect answer(dan, offer, "accept").status() == 200
    rows = lasting_rows()
    for lat in [51.52, 51.51, 51.70] { expect refusal(move(ann, ride, lat)) == "409 has_driver" }
    expect move(bo, ride, 51.52).status() == 404 and lasting_rows() == rows
    expect answer(dan, offer, "decline").status() == 204
    expect move(ann, ride, 51.52).status() == 200

    _ = ann.post("/rides/{ride.text_at("id")}/cancel", "")
    expect root.delete("/zones/town").status() == 204
    for lat in [51.52, 51.51, 51.70] { expect refusal(move(ann, ride, lat)) == "409 ended" }
  })
}

test "a move that withdraws an offer after the ten minutes ends the ride there and then" {
  in_town((ann, dan) => {
    study = start_study_in(["town"])
    study.skip_to(10m)
    ride = request(ann, 51.51)
    move_clock(595s)
    offer = expect_offer(dan, 51.505, pickup: 51.51, seconds: 80)
    study.skip_to(10m + 603s)
    expect move(ann, ride, 51.51).text_at("status") == "waiting"

    moved = move(ann, ride, 51.52)
    expect moved.status() == 200 and moved.text_at("status") == "unserved"
    expect moved.json_at("pickup") == point(51.52) and answer(dan, offer, "accept").status() == 404
    expect study.get("/results").int_at("nearest.unserved") == 1
    expect_fields(
      study.get("/requests"),
      "requests.0",
      `{"status": "unserved", "wait_seconds": 603, "offers": 1, "declined": 0, "lapsed": 0}`,
    )
  })
}

test "a withdrawn offer's driver is free at once, unless they had just let it lapse" {
  silence = each(12s, 15s)
  in_town((ann, dan) => {
    ride = request(ann, 51.51)
    _ = expect_offer(dan, 51.505, pickup: 51.51, seconds: 80)
    move_clock(silence)
    _ = move(ann, ride, 51.52)
    wait(50ms)
    expect (poll(dan, 51.505).json_at("offer") == "null") == (silence == 15s)
  })
}

test "a batched ride is still batched when it moves after a switch, and can't hold its batch open" {
  in_town((ann, dan) => {
    start_study_in(["town"]).skip_to(90m - 2s)
    ride = request(ann, 51.51)
    for lat in [51.53, 51.54, 51.52] {
      expect_no_offer(dan, 51.505, for_seconds: 3)
      expect move(ann, ride, lat).status() == 200
    }

    _ = expect_offer(dan, 51.505, pickup: 51.52, seconds: 240)

    // Once its offer is withdrawn, it waits for a batch as a new request would.
    wait(5s)
    _ = move(ann, ride, 51.51)
    expect_no_offer(dan, 51.505, for_seconds: 9)
    _ = expect_offer(dan, 51.505, pickup: 51.51, seconds: 80)
  })
}

test "a late repeat of a move doesn't undo a later one, and shows the ride as it is now" {
  first = each(51.51, 51.52)
  in_town((ann, dan) => {
    (ride, phone) = (request(ann, 51.51), under_key(ann, "k1"))
    expect move(phone, ride, first).status() == 200
    expect move(under_key(ann, "k2"), ride, 51.53).status() == 200
    kill()
    start([])
    offer = expect_offer(dan, 51.525, pickup: 51.53, seconds: 80)
    for is_accepted in [false, true] {
      if is_accepted { expect answer(dan, offer, "accept").status() == 200 }
      rows = lasting_rows()
      for lat in [first, 51.54] {
        repeat = move(phone, ride, lat)
        expect repeat.status() == 200 and repeat.body == ann.get("/rides").json_at("rides.0")
      }

      expect lasting_rows() == rows
    }
  })
}

test "a move's key isn't used up by a refusal, or by another ride" {
  in_town((ann, _) => {
    phone = under_key(ann, "k1")
    for _ in 0..2 {
      ride = request(ann, 51.51)
      rows = lasting_rows()
      expect move(phone, ride, 51.70).status() == 422 and lasting_rows() == rows
      expect move(phone, ride, 51.52).json_at("pickup") == point(51.52)
      _ = ann.post("/rides/{ride.text_at("id")}/cancel", "")
    }
  })
}

test "moving over and over under new keys soon stores no more" {
  in_town((ann, _) => {
    ride = request(ann, 51.51)
    var sizes = List<Int>()
    for at in 0..60 {
      lat = [51.52, 51.53][min(at, 4) % 2]  // After the fifth, they go nowhere.
      expect move(under_key(ann, "k{at}"), ride, lat).json_at("pickup") == point(lat)
      sizes.push(lasting_rows().sum(row => row.key.size + row.value.size))
    }

    expect sizes.all(size => size <= sizes[19])
  })
}

test "a ride moves five times at most, so that its rider can't tie up a driver" {
  in_town((ann, dan) => {
    _ = poll(dan, 51.505)
    ride = request(ann, 51.51)
    _ = request(sign_up("bo"), 51.505)
    for at, lat in [51.511, 51.512, 51.513, 51.514, 51.515] {
      for _ in 0..5 {
        wait(1s)
        _ = poll(dan, 51.505)
      }

      // Only the first of these counts.
      phone = under_key(ann, "k{at}")
      expect move(phone, ride, lat).status() == 200 and move(phone, ride, 51.52).status() == 200
      expect move(ann, ride, lat).status() == 200 and move(ann, ride, 51.70).status() == 422
    }

    offer = expect_offer(dan, 51.505, pickup: 51.515, seconds: 160)
    rows = lasting_rows()
    sixth = move(under_key(ann, "k5"), ride, 51.516)
    expect sixth.status() == 429 and sixth.text_at("error") == "too_many_moves"
    expect refusal(move(ann, ride, 51.70)) == "422 outside_zone"
    for reply in [move(ann, ride, 51.515), move(under_key(ann, "k0"), ride, 51.511)] {
      expect reply.status() == 200 and reply.json_at("pickup") == point(51.515)
    }

    expect lasting_rows() == rows and poll(dan, 51.505).text_at("offer.id") == offer
    wait(15s)
    _ = expect_offer(dan, 51.505, pickup: 51.505, seconds: 0)

    kill()
    start([])
    expect refusal(move(ann, ride, 51.516)) == "429 too_many_moves"
    expect cancel(ann, ride).status() == 200 and refusal(move(ann, ride, 51.516)) == "409 ended"
    expect move(ann, request(ann, 51.51), 51.516).status() == 200
  })
}

test "moves that race get five in all, and a driver who backs out gives none back" {
  in_town((ann, dan) => {
    ride = request(ann, 51.51)
    statuses = simulate(only: [], () => tasks.map_index(7, i => {
      move(ann, ride, 51.511 + 0.001 * F64(i)).status()
    }))

    expect statuses.sorted() == [200, 200, 200, 200, 200, 429, 429]
    _ = poll(dan, 51.505)
    wait(2s)
    offer = poll(dan, 51.505).text_at("offer.id")
    expect answer(dan, offer, "accept").status() == 200
    expect refusal(move(ann, ride, 51.52)) == "409 has_driver"
    expect answer(dan, offer, "decline").status() == 204
    expect refusal(move(ann, ride, 51.52)) == "429 too_many_moves"
  })
}
