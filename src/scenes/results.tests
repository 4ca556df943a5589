import server/scenarios { TestClient, checkpoint, move_clock }
import ./helpers {
  add_trial, answer, driver_at, nearest_first, next_offer, poll, request_ride, set_up_town, sign_up,
  with_server,
}

with scenarios

// Moves the clock to that long after `start`, which is in milliseconds.
fn skip_to(start: Int, offset: Duration) {
  move_clock(Duration.from_ms(start - checkpoint().at) + offset)
}

fn serve(rider: TestClient, driver: TestClient, drive: Duration) {
  _ = (poll(driver, 0), request_ride(rider, 40))
  offer = next_offer(driver, 0)
  _ = answer(driver, offer, "accept")
  move_clock(drive)
  expect answer(driver, offer, "pickup").status() == 204
}

fn give_up(rider: TestClient) {
  id = request_ride(rider, 40).text_at("id")
  expect rider.post("/rides/{id}/cancel", "").status() == 200
}

fn whole(number: Str) -> F64 { (number.to_float() else panic("it's a number")).floor() }

test "results count requests in their block of arrival, apart from the minutes after a switch" {
  with_server(() => {
    (root, ann, dan) = (set_up_town(), sign_up("ann"), driver_at("dan", 0))
    give_up(ann)  // before the trial
    id = add_trial(root, "town", nearest_first).text_at("id")
    start = checkpoint().at
    give_up(ann)  // as the trial settles
    skip_to(start, 9m)
    serve(ann, dan, 100s)  // It's picked up in the next block.
    give_up(ann)           // as the first switch settles
    skip_to(start, 12m)
    serve(ann, dan, 60s)
    give_up(ann)
    expect root.get("/trials/{id}/results").int_at("batched_minus_nearest.wait_seconds.pairs") == 0

    skip_to(start, 20m)
    give_up(ann)  // This block is batched like the last, so it needn't settle.
    skip_to(start, 40m)
    give_up(ann)  // after the trial

    town = root.get("/trials/{id}/results/town")
    column = ["policy", "left_out", "requests", "picked_up", "canceled"].map(field => {
      List.filled_by(4, block => town.json_at("blocks.{block}.{field}")).join(" ")
    })

    expect column
      == [`"nearest" "batched" "batched" "nearest"`, "1 1 0 0", "1 2 1 0", "1 1 0 0", "0 1 1 0"]
    expect whole(town.json_at("blocks.0.mean_wait_seconds")) == 100.0
    expect whole(town.json_at("blocks.1.mean_wait_seconds")) == 70.0
    expect whole(town.json_at("blocks.1.mean_pickup_seconds")) == 60.0

    overall = root.get("/trials/{id}/results")
    expect overall.json_at("batched_minus_nearest") == town.json_at("batched_minus_nearest")
    expect overall.json_at("batched_minus_nearest.cancel_rate.mean") == "0.5"
    expect overall.int_at("batched.requests") == 3 and overall.int_at("nearest.requests") == 1
    for zone in ["port", "Not_A_Name"] {
      expect root.get("/trials/{id}/results/{zone}").status() == 404
    }
  })
}

test "a pair that a stop cut short isn't compared" {
  with_server(() => {
    (root, ann) = (set_up_town(), sign_up("ann"))
    id = add_trial(root, "town", nearest_first).text_at("id")
    for _ in 0..2 {
      move_clock(8m)
      give_up(ann)
    }

    _ = root.post("/trials/{id}/stop", "")
    move_clock(1h)
    results = root.get("/trials/{id}/results")
    expect results.int_at("batched.canceled") == 1 and results.int_at("nearest.canceled") == 1
    expect results.int_at("batched_minus_nearest.cancel_rate.pairs") == 0
  })
}

test "a wait that the clock would make negative counts as zero, and its ride as picked up" {
  with_server(() => {
    (root, dan) = (set_up_town(), driver_at("dan", 0))
    id = add_trial(root, "town", nearest_first).text_at("id")
    move_clock(3m)
    serve(sign_up("bo"), dan, 60s)
    serve(sign_up("ann"), dan, 40s - 5m)

    town = root.get("/trials/{id}/results/town")
    expect town.int_at("blocks.0.picked_up") == 2
    expect whole(town.json_at("blocks.0.mean_wait_seconds")) == 30.0
    expect whole(town.json_at("blocks.0.mean_pickup_seconds")) == 30.0
  })
}
