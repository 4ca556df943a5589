// Calls that come after a deadline has passed, but before the server has been able to act on it.
import json
import server/scenarios { TestClient, move_clock, set_disk_fault, stored_rows, wait }
import ./helpers {
  answer, cancel_ride, expect_fields, expect_offer, in_town, log_in, move_ride, no_settling_plan,
  poll, refusal, request_ride, set_role, sign_up, sign_up_as, sign_up_crowd, start_trial, status_of,
}

with scenarios

fn fill_disk_for(time: Duration) {
  set_disk_fault(:full)
  wait(time)
  set_disk_fault(:ok)
}

// The id of the offer that a driver gets at once.
fn prompt_offer(driver: TestClient) -> Text {
  wait(50ms)
  poll(driver, 0).text_at("offer.id")
}

type Call =
  | cancel
  | move
  | move_nowhere
  | request
  | dismiss_rider
  | poll
  | accept
  | decline
  | pickup
  | leave
  | dismiss_driver

test "a request that ran out in an outage is unserved, whatever its rider does next" {
  call = each(Call.cancel, :move, :move_nowhere, :request, :dismiss_rider)
  in_town((ann, _) => {
    (trial, ride) = (start_trial(no_settling_plan), request_ride(ann, 80).text_at("id"))
    fill_disk_for(12m)
    match call {
      :cancel => expect refusal(cancel_ride(ann, ride)) == "409 ended"
      :move => expect refusal(move_ride(ann, ride, 240)) == "409 ended"
      :move_nowhere => expect refusal(move_ride(ann, ride, 80)) == "409 ended"
      :request => expect request_ride(ann, 240).status() == 201
      else => expect set_role(trial.root, "ann", "driver").status() == 200
    }

    wait(5s)
    expect_fields(
      trial.get("/requests"),
      "requests.0",
      `{"status": "unserved", "wait_seconds": 600}`,
    )
    expect_fields(trial.get("/results"), "nearest", `{"canceled": 0, "unserved": 1}`)
  })
}

test "one that outlasted the outage can still be canceled" {
  in_town((ann, _) => {
    (trial, ride) = (start_trial(no_settling_plan), request_ride(ann, 80).text_at("id"))
    fill_disk_for(9m)
    expect cancel_ride(ann, ride).status() == 200
    expect_fields(
      trial.get("/requests"),
      "requests.0",
      `{"status": "canceled", "wait_seconds": 540}`,
    )
  })
}

test "a ride whose driver became too late in an outage is unserved, whoever calls next" {
  call = each(Call.leave, :dismiss_driver, :cancel)
  in_town((ann, dan) => {
    (trial, _, ride) =
      (start_trial(no_settling_plan), poll(dan, 0), request_ride(ann, 80).text_at("id"))
    expect answer(dan, prompt_offer(dan), "accept").int_at("pickup_seconds") == 80
    fill_disk_for(40m)
    match call {
      :leave => expect dan.delete("/driver/shift").status() == 204
      :dismiss_driver => expect set_role(trial.root, "dan", "rider").status() == 200
      else => expect refusal(cancel_ride(ann, ride)) == "409 ended"
    }

    wait(5s)
    expect_fields(
      trial.get("/requests"),
      "requests.0",
      `{"status": "unserved", "wait_seconds": 1880, "had_driver": true, "declined": 0}`,
    )
  })
}

test "a driver whose offer lapsed in an outage gets no more until they poll" {
  in_town((ann, dan) => {
    (trial, bo) = (start_trial(no_settling_plan), sign_up("bo"))
    (_, ride, _) = (poll(dan, 0), request_ride(ann, 80).text_at("id"), prompt_offer(dan))
    fill_disk_for(20s)
    expect cancel_ride(ann, ride).status() == 200
    expect_fields(trial.get("/requests"), "requests.0", `{"status": "canceled", "lapsed": 1}`)

    _ = request_ride(bo, 80)
    wait(3s)
    expect trial.get("/requests").int_at("requests.1.offers") == 0
    _ = expect_offer(dan, 0, pickup: 80, seconds: 80)
  })
}

// When a ride is offered, if it is, and how long after that the next call comes.
table Plight     | offered_after: Duration? | is_accepted: Bool | silence: Duration {
  still_waiting  | none                     | false             | 599s
  never_offered  | none                     | false             | 12m
  still_offered  | some(0s)                 | false             | 8s
  lapsed         | some(0s)                 | false             | 20s
  lapsed_and_out | some(0s)                 | false             | 12m
  in_overtime    | some(595s)               | false             | 10s
  lapsed_late    | some(595s)               | false             | 20s
  driver_late    | some(0s)                 | true              | 31m
  stood_up       | some(0s)                 | true              | 40m
}

data Aftermath {
  status: Int,
  shows_offer: Bool,
  is_driver_available: Bool,
  record: List<Text>,
  wait_seconds: F64?,
}

// Plays one ride, with a trial, a rider and a driver of its own.
fn aftermath(plight: Plight, call: Call, has_outage: Bool) -> Aftermath {
  (rider, driver) = ("ann-{has_outage}", "dan-{has_outage}")
  (trial, ann, dan) = (start_trial(no_settling_plan), sign_up(rider), sign_up_as("driver", driver))
  ride = request_ride(ann, 80).text_at("id")
  var offer = "none"
  if plight.offered_after is some(delay) {
    move_clock(delay)
    offer = expect_offer(dan, 0, pickup: 80, seconds: 80)
    if plight.is_accepted { _ = answer(dan, offer, "accept") }
  }

  if has_outage { set_disk_fault(:full, optional: true) }
  move_clock(plight.silence - 3s)
  wait(3s)
  set_disk_fault(:ok)
  reply = match call {
    :cancel => cancel_ride(ann, ride)
    :move => move_ride(ann, ride, 240)
    :move_nowhere => move_ride(ann, ride, 80)
    :request => request_ride(ann, 240)
    :dismiss_rider => set_role(trial.root, rider, "economist")
    :poll => poll(dan, 0)
    :accept | :decline | :pickup => answer(dan, offer, call.name)
    :leave => dan.delete("/driver/shift")
    :dismiss_driver => set_role(trial.root, driver, "economist")
  }

  wait(3s)
  record = json.parse(trial.get("/requests").json_at("requests.0"))
  found = Aftermath {
    status: reply.status(),
    shows_offer: reply.contains("expires_at"),
    is_driver_available: not stored_rows("shifts").is_empty(),
    record: ["status", "had_driver", "offers", "declined", "lapsed"].map(
      name => "{name} {record.at(name).json()}"
    ),
    wait_seconds: record.at("wait_seconds").opt_float().map(seconds => seconds.round()),
  }

  for name in [rider, driver] { _ = set_role(trial.root, name, "economist") }
  _ = trial.stop()
  found
}

test "every call does the same whether or not the server has noticed a deadline" {
  set_time_limit(2m)
  (plight, call) = (each(Plight.all), each(Call.all))
  in_town((_, _) => {
    usual = aftermath(plight, call, has_outage: false)
    late = aftermath(plight, call, has_outage: true)
    expect late == usual
  })
}

test "rides that ran out in an outage don't keep their zone full" {
  set_time_limit(2m)
  in_town((ann, _) => {
    for rider in sign_up_crowd(1_000) { _ = request_ride(rider, 80) }
    expect refusal(request_ride(ann, 80)) == "429 zone_full"
    set_disk_fault(:full)
    move_clock(12m)
    wait(3s)
    set_disk_fault(:ok)
    expect request_ride(ann, 80).status() == 201
  })
}

test "a read, and deleting a zone, go by the deadlines that the server has noticed" {
  in_town((ann, _) => {
    root = log_in("root")
    _ = request_ride(ann, 80)
    set_disk_fault(:full)
    wait(12m)
    expect status_of(ann) == "waiting"
    set_disk_fault(:ok)
    expect refusal(root.delete("/zones/town")) == "409 in_use"
    wait(5s)
    expect root.delete("/zones/town").status() == 204 and status_of(ann) == "unserved"
  })
}
