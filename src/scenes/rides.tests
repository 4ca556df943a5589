// A rider's own rides, from requesting one to its deletion.
import server/scenarios { day, move_clock, stored_rows, wait }
import ./helpers {
  cancel_ride, log_in, request_and_cancel, request_ride, set_up_town, sign_up, sign_up_as,
  status_of, under_key, with_server,
}

with scenarios

test "a rider has one open ride, which only they can see or cancel" {
  with_server(() => {
    _ = set_up_town()
    (ann, bo) = (sign_up("ann"), sign_up("bo"))
    id = request_ride(ann, 0).text_at("id")
    expect request_ride(ann, 0).text_at("error") == "has_ride"
    expect bo.get("/rides/{id}").status() == 404 and bo.get("/rides").int_at("rides.size") == 0
    expect cancel_ride(bo, id).status() == 404

    for _ in 0..2 { expect cancel_ride(ann, id).text_at("status") == "canceled" }

    expect request_ride(ann, 0).text_at("status") == "waiting"
    expect ann.get("/rides").text_at("rides.1.id") == id
  })
}

test "a request has to come from a rider, in a zone" {
  with_server(() => {
    root = set_up_town()
    expect request_ride(root, 0).status() == 403
    expect request_ride(sign_up_as("driver", "dan"), 0).status() == 403
    ann = sign_up("ann")
    expect ann.post("/rides", `{"pickup":{"lat":50,"lon":0}}`).text_at("error") == "no_service"
    expect ann.post("/rides", `{"pickup":{"lat":91,"lon":0}}`).status() == 400
  })
}

test "a request is unserved after ten minutes, and is deleted 30 days later" {
  with_server(() => {
    _ = set_up_town()
    ann = sign_up("ann")
    id = request_ride(ann, 0).text_at("id")
    wait(9m)
    expect status_of(ann) == "waiting"
    wait(61s)
    expect status_of(ann) == "unserved"
    expect cancel_ride(ann, id).text_at("error") == "ended"

    move_clock(day * 29)
    wait(5s)
    expect log_in("ann").get("/rides/{id}").status() == 200
    move_clock(day)
    wait(5s)
    expect log_in("ann").get("/rides/{id}").status() == 404
  })
}

test "a rider can make 1,000 requests in 30 days" {
  set_time_limit(2m)
  with_server(() => {
    _ = set_up_town()
    ann = sign_up("ann")
    for _ in 0..1_000 { request_and_cancel(ann) }
    expect request_ride(ann, 0).status() == 429
  })
}

test "canceling one ride over and over stores nothing more" {
  with_server(() => {
    _ = set_up_town()
    ann = sign_up("ann")
    id = request_ride(ann, 0).text_at("id")
    _ = cancel_ride(ann, id)
    wait(2s)
    rows = stored_rows().size
    for at in 0..20 {
      expect cancel_ride(under_key(ann, "key-{at}"), id).status() == 200
    }

    expect stored_rows().size == rows
  })
}
