// The record of each request in a trial, and the list of them.
import json
import server/scenarios { Reply, stored_rows, wait }
import ./helpers {
  Plan, add_zone, answer, cancel_ride, driver_at, expect_fields, half_hour_plan, log_in, next_offer,
  request_ride, set_role, set_up_town, sign_up, sign_up_as, start_trial, with_server,
}

with scenarios

test "a record follows its request from its arrival to its end" {
  with_server(() => {
    _ = set_up_town()
    trial = start_trial(half_hour_plan)
    _ = trial.serve_ann()
    expect_fields(
      trial.get("/requests"),
      "requests.0",
      """
        \{"number": 1, "zone": "town", "block": 0, "policy": "nearest", "seconds_since_switch": 130,
        "left_out": true, "status": "picked_up", "wait_seconds": 43, "pickup_seconds": 40,
        "had_driver": true, "offers": 1, "declined": 0, "lapsed": 0\}
        """,
    )

    trial.skip_to(62m)
    requested_at = request_ride(sign_up("bo"), 40).text_at("requested_at")
    expect_fields(
      trial.get("/requests"),
      "requests.1",
      """
        \{"number": 2, "block": 2, "policy": "batched", "requested_at": "{requested_at}",
        "seconds_since_switch": 1920, "left_out": false, "status": "waiting", "wait_seconds": null\}
        """,
    )

    // If the clock jumps, the time-out runs a minute late.
    if each(true, false) { wait(11m) } else { trial.skip_to(73m) }
    wait(2s)
    expect_fields(
      trial.get("/requests"),
      "requests.1",
      """
        \{"status": "unserved", "wait_seconds": 600, "pickup_seconds": null, "had_driver": false,
        "offers": 0\}
        """,
    )
    expect trial.get("/requests").int_at("missing") == 0
  })
}

test "a record counts each offer once, however its driver gives it up" {
  with_server(() => {
    _ = set_up_town()
    (trial, ann, bo) = (start_trial(half_hour_plan), sign_up("ann"), sign_up("bo"))
    trial.skip_to(10m)
    ride = request_ride(ann, 40).text_at("id")
    dan = driver_at("dan", 0)
    _ = answer(dan, next_offer(dan, 0), "decline")
    _ = next_offer(driver_at("di", 0), 0)
    wait(16s)
    ed = driver_at("ed", 0)
    _ = answer(ed, next_offer(ed, 0), "accept")
    changes_role = each(false, true)
    for _ in 0..2 {
      _ = if changes_role {
        set_role(trial.root, "ed", "rider")
      } else {
        ed.delete("/driver/shift")
      }
    }

    expect_fields(
      trial.get("/requests"),
      "requests.0",
      `{"status": "waiting", "had_driver": false}`,
    )
    flo = driver_at("flo", 0)
    offer = next_offer(flo, 0)
    for _ in 0..2 { expect answer(flo, offer, "accept").status() == 200 }
    trial.skip_to(10m + 90s)
    _ = cancel_ride(ann, ride)
    expect_fields(
      trial.get("/requests"),
      "requests.0",
      """
        \{"status": "canceled", "wait_seconds": 90, "pickup_seconds": null, "had_driver": true,
        "offers": 4, "declined": 2, "lapsed": 1\}
        """,
    )

    unanswered = request_ride(bo, 40).text_at("id")
    _ = next_offer(flo, 0)
    _ = cancel_ride(bo, unanswered)
    wait(1m)
    expect_fields(
      trial.get("/requests"),
      "requests.1",
      `{"had_driver": false, "offers": 1, "declined": 0, "lapsed": 0}`,
    )
  })
}

test "an offer that runs out across an outage or a setting back of the clock lapses once" {
  with_server(() => {
    _ = set_up_town()
    trial = start_trial(half_hour_plan)
    trial.skip_to(10m)
    _ = request_ride(sign_up("ann"), 40)
    _ = next_offer(driver_at("dan", 0), 0)
    later = each(5m, 9m + 40s, 11m, 1h)
    if each(true, false) { _ = trial.restart_at(later) } else { trial.skip_to(later) }
    wait(80s)
    expect_fields(trial.get("/requests"), "requests.0", `{"offers": 1, "declined": 0, "lapsed": 1}`)
  })
}

fn request_in(west: Int, rider: Str) {
  expect request_ride(sign_up(rider), 0, west).status() == 201
}

fn numbers(page: Reply) -> List<Int> {
  json.parse(page.body).at("requests").list(f: record => record.at("number").int())
}

test "the list is in pages by number, for the whole trial or one zone, and only for staff" {
  with_server(() => {
    for west, name in ["a", "b", "c"] { _ = add_zone(log_in("root"), name, west) }
    trial = start_trial(Plan { ..half_hour_plan, zones: ["a", "b"] })
    for at, west in [0, 1, 2, 0, 1] { request_in(west, "rider{at}") }
    first = trial.get("/requests?limit=2")
    request_in(0, "before-stop")
    _ = trial.stop()
    request_in(0, "after-stop")
    second = trial.get("/requests?limit=2&from={first.text_at("next")}")
    third = trial.get("/requests?limit=2&from={second.text_at("next")}")
    expect numbers(first) == [1, 2] and numbers(second) == [3, 4] and numbers(third) == [5]
    expect not third.contains("next") and third.int_at("missing") == 0

    expect numbers(trial.get("/requests?zone=b&limit=1000")) == [2, 4]
    next_in_b = trial.get("/requests?zone=b&limit=1").text_at("next")
    expect numbers(trial.get("/requests?zone=b&from={next_in_b}")) == [4]
    for zone in ["c", "Not_A_Name", ""] {
      expect trial.get("/requests?zone={zone}").status() == 404
    }

    expect trial.root.get("/trials/unknown/requests").status() == 404
    for limit in [0, 1_001] { expect trial.get("/requests?limit={limit}").status() == 400 }
    for (role, status) in [("rider", 403), ("driver", 403), ("economist", 200)] {
      expect sign_up_as(role, role).get("/trials/{trial.id}/requests").status() == status
    }

    later = start_trial(Plan { ..half_hour_plan, zones: ["a"] })
    request_in(0, "later")
    expect numbers(later.get("/requests")) == [1] and numbers(later.get("/requests?zone=a")) == [1]
  })
}

test "a record has no rider, driver, ride or pickup point, as it's sent or as it's stored" {
  with_server(() => {
    _ = set_up_town()
    trial = start_trial(half_hour_plan)
    ride = trial.serve_ann()
    private = [ride, `"lat"`] + stored_rows("kit_people").map(row => row.key)
    [stored] = stored_rows("records") else panic("there's one record")
    expect private.count(text => stored_rows("rides")[0].value.contains(text)) == 2
    for text in private {
      expect not "{stored.key} {stored.value}".contains(text)
        and not trial.get("/requests").contains(text)
    }
  })
}

test "a record outlasts its ride, and is deleted 365 days after the ride ended" {
  with_server(() => {
    _ = set_up_town()
    var trial = start_trial(half_hour_plan)
    ride = trial.serve_ann()
    trial.strand_bo()
    both = trial.get("/requests").body
    trial = trial.restart_at(24h * 31)
    expect log_in("ann").get("/rides/{ride}").status() == 404
    expect trial.get("/requests").body == both

    trial = trial.restart_at(24h * 365 + 165s)
    expect trial.get("/requests").body == both
    wait(10s)
    expect numbers(trial.get("/requests")) == [2] and trial.get("/requests").int_at("missing") == 1

    trial = trial.restart_at(24h * 366)
    expect trial.get("/requests").body == `{"requests":[],"missing":2}`
    expect trial.get("/results").int_at("batched.unserved") == 1

    // Only a clock that's set back can bring a request now. It doesn't get a deleted one's number.
    trial = trial.restart_at(10m)
    request_in(0, "cy")
    expect numbers(trial.get("/requests")) == [3]
  })
}

test "a deleted record is missing only from its own zone, and doesn't disturb the pages" {
  with_server(() => {
    for west, name in ["a", "b"] { _ = add_zone(log_in("root"), name, west) }
    var trial = start_trial(Plan { ..half_hour_plan, zones: ["a", "b"] })
    request_in(0, "ann")
    trial = trial.restart_at(1h)
    for rider in ["bo", "cy"] { request_in(1, rider) }
    trial = trial.restart_at(2h)
    next = trial.get("/requests?limit=1").text_at("next")

    trial = trial.restart_at(24h * 365 + 90m)
    expect numbers(trial.get("/requests?from={next}")) == [2, 3]
    for (query, missing) in [("", 1), ("?zone=a", 1), ("?zone=b", 0)] {
      expect trial.get("/requests{query}").int_at("missing") == missing
    }

    for (zone, status) in [("", 409), ("/a", 409), ("/b", 200)] {
      expect trial.get("/results{zone}?settling_minutes=0").status() == status
    }
  })
}
