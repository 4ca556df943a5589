// What becomes of an offer that is answered, ignored or given up.
import sim
import server/scenarios { move_clock, wait }
import ./helpers {
  add_zone, answer, cancel_ride, driver_at, moment, next_offer, offer_to, poll, request_ride,
  set_clock, set_role, set_up_town, sign_up, sign_up_as, status_of, with_server,
}

with scenarios

test "a driver accepts and picks up, and gets no other offer until they poll after that" {
  with_server(() => {
    _ = set_up_town()
    (dan, di, ann) = (driver_at("dan", 0), driver_at("di", 5_000), sign_up("ann"))
    _ = (request_ride(ann, 40), request_ride(sign_up("bo"), 10))
    offer = next_offer(dan, 0)
    expect status_of(ann) == "waiting"
    expect answer(di, offer, "accept").status() == 404
    expect answer(dan, offer, "pickup").text_at("error") == "not_accepted"

    for _ in 0..2 {
      expect answer(dan, offer, "accept").text_at("status") == "accepted"
    }

    expect status_of(ann) == "accepted"
    expect ann.get("/rides").is_time_near("rides.0.driver_due_at", 40s)
    wait(20s)
    expect poll(dan, 20).text_at("offer.id") == offer

    expect answer(dan, offer, "pickup").status() == 204 and status_of(ann) == "picked_up"
    wait(5s)
    expect offer_to(dan, 40) is none
    wait(1s)
    expect offer_to(dan, 40) == 30
  })
}

test "a declined ride goes to the next driver, and never back to the first" {
  with_server(() => {
    _ = set_up_town()
    (dan, di, ann) = (driver_at("dan", 0), driver_at("di", 50), sign_up("ann"))
    _ = request_ride(ann, 10)
    offer = next_offer(dan, 0)
    expect answer(dan, offer, "decline").status() == 204
    expect answer(dan, offer, "accept").status() == 404
    expect answer(di, next_offer(di, 50), "decline").status() == 204
    wait(5s)
    expect offer_to(dan, 0) is none and offer_to(di, 50) is none and status_of(ann) == "waiting"
  })
}

test "a cancellation takes the offer back, and frees the driver" {
  is_accepted = each(false, true)
  with_server(() => {
    _ = set_up_town()
    (dan, ann) = (driver_at("dan", 0), sign_up("ann"))
    id = request_ride(ann, 40).text_at("id")
    _ = request_ride(sign_up("bo"), 10)
    offer = next_offer(dan, 0)
    if is_accepted { _ = answer(dan, offer, "accept") }
    expect cancel_ride(ann, id).status() == 200
    expect answer(dan, offer, "accept").status() == 404
    wait(1s)
    expect offer_to(dan, 0) == 10
  })
}

test "an offer can't be accepted late, even before it has been taken back" {
  with_server(() => {
    _ = set_up_town()
    dan = driver_at("dan", 0)
    _ = request_ride(sign_up("ann"), 40)
    offer = next_offer(dan, 0)
    move_clock(15s)
    expect answer(dan, offer, "accept").status() == 404
  })
}

test "a rider whose driver backs out gets a new search, and one who's stood up is unserved" {
  with_server(() => {
    _ = set_up_town()
    (dan, ann) = (driver_at("dan", 0), sign_up("ann"))
    _ = request_ride(ann, 40)
    offer = next_offer(dan, 0)
    _ = answer(dan, offer, "accept")
    move_clock(20m)
    expect answer(dan, offer, "decline").status() == 204
    wait(1m)

    di = driver_at("di", 0)
    _ = answer(di, next_offer(di, 0), "accept")
    move_clock(30m)
    wait(35s)
    expect status_of(ann) == "accepted"
    wait(10s)
    expect status_of(ann) == "unserved" and offer_to(di, 0) is none
  })
}

test "a driver who goes off shift or loses their role hands their ride on at once" {
  is_dismissed = each(false, true)
  with_server(() => {
    root = set_up_town()
    (dan, di) = (driver_at("dan", 0), driver_at("di", 50))
    _ = request_ride(sign_up("ann"), 10)
    _ = answer(dan, next_offer(dan, 0), "accept")
    _ = if is_dismissed { set_role(root, "dan", "rider") } else { dan.delete("/driver/shift") }
    wait(50ms)
    expect offer_to(di, 50) == 40
  })
}

test "a rider who gets another role has their ride canceled" {
  with_server(() => {
    root = set_up_town()
    dan = driver_at("dan", 0)
    _ = request_ride(sign_up("ann"), 10)
    _ = (next_offer(dan, 0), set_role(root, "ann", "rider"))
    expect offer_to(dan, 0) == 10
    _ = set_role(root, "ann", "economist")
    expect offer_to(dan, 0) is none
  })
}

type Absence = off_shift | dismissed | let_lapse | zone_redrawn

test "a driver who is no longer available doesn't hold up the next request" {
  absence = each(Absence.all)
  with_server(() => {
    (root, ann) = (set_up_town(), sign_up("ann"))
    (dan, di) = (driver_at("dan", 0), sign_up_as("driver", "di"))
    match absence {
      :off_shift => expect dan.delete("/driver/shift").status() == 204
      :dismissed => expect set_role(root, "dan", "economist").status() == 200
      :let_lapse => {
        id = request_ride(ann, 10).text_at("id")
        wait(16s)
        expect cancel_ride(ann, id).status() == 200
      }
      :zone_redrawn => {
        expect root.delete("/zones/town").status() == 204
        expect add_zone(root, "town", 0).status() == 201
      }
    }

    _ = (poll(di, 50), request_ride(ann, 10))
    wait(50ms)
    expect offer_to(di, 50) == 40
  })
}

test "declining an offer doesn't start a rider's ten minutes over" {
  with_server(() => {
    _ = set_up_town()
    ann = sign_up("ann")
    _ = request_ride(ann, 40)
    move_clock(9m)
    dan = driver_at("dan", 0)
    expect answer(dan, next_offer(dan, 0), "decline").status() == 204
    wait(62s)
    expect status_of(ann) == "unserved"
  })
}

test "a request ends even if its last offer lapses just as its search does" {
  with_server(() => {
    _ = set_up_town()
    (ann, dan, di) = (sign_up("ann"), sign_up_as("driver", "dan"), sign_up_as("driver", "di"))
    sim.set_max_delay(0ms)

    // A refusal takes a few milliseconds to become the next offer, so each try corrects the last.
    var lead = 0ms
    for _ in 0..20 {
      search_ends_at = moment(request_ride(ann, 40).text_at("requested_at")) + 10m
      move_clock(578s)
      offer = next_offer(dan, 0)
      _ = poll(di, 0)
      set_clock(search_ends_at - 15s - lead)
      _ = answer(dan, offer, "decline")
      wait(1s)
      lapses_at = moment(poll(di, 0).text_at("offer.expires_at"))

      wait(15s)
      expect status_of(ann) == "unserved" and offer_to(di, 0) is none
      if lapses_at == search_ends_at { return }
      lead += lapses_at - search_ends_at
      move_clock(1m)  // Both go off shift.
    }

    panic("no try had the two deadlines meet")
  })
}
