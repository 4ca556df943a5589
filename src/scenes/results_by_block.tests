// Which block a request counts in, and which pairs of blocks are compared, in examples that were
// worked out by hand.
import server/scenarios { move_clock }
import ./helpers {
  driver_at, request_and_cancel, serve, set_up_town, sign_up, start_trial, with_server,
}

with scenarios

// Pickups come on the half second, so that the time which calls take doesn't change these.
fn whole(number: Str) -> F64 { (number.to_float() else panic("it's a number")).floor() }

test "results count requests in their block of arrival, apart from the minutes after a switch" {
  with_server(() => {
    _ = set_up_town()
    (ann, dan) = (sign_up("ann"), driver_at("dan", 0))
    request_and_cancel(ann)  // before the trial
    trial = start_trial()
    request_and_cancel(ann)  // as the trial settles
    trial.skip_to(9m)
    serve(ann, dan, after: 100_500ms)  // It's picked up in the next block.
    request_and_cancel(ann)            // as the first switch settles
    trial.skip_to(12m)
    serve(ann, dan, after: 70_500ms)  // Ten of those seconds are the wait for a batch.
    request_and_cancel(ann)
    expect trial.get("/results").int_at("batched_minus_nearest.wait_seconds.pairs") == 0

    trial.skip_to(20m)
    request_and_cancel(ann)  // This block is batched like the last, so it needn't settle.
    trial.skip_to(40m)
    request_and_cancel(ann)  // after the trial

    town = trial.get("/results/town")
    column = ["policy", "left_out", "requests", "picked_up", "canceled"].map(field => {
      List.filled_by(4, block => town.json_at("blocks.{block}.{field}")).join(" ")
    })

    expect column
      == [`"nearest" "batched" "batched" "nearest"`, "1 1 0 0", "1 2 1 0", "1 1 0 0", "0 1 1 0"]
    expect whole(town.json_at("blocks.0.mean_wait_seconds")) == 100.0
    expect whole(town.json_at("blocks.1.mean_wait_seconds")) == 70.0
    expect whole(town.json_at("blocks.1.mean_pickup_seconds")) == 60.0

    overall = trial.get("/results")
    expect overall.json_at("batched_minus_nearest") == town.json_at("batched_minus_nearest")
    expect overall.json_at("batched_minus_nearest.cancel_rate.mean") == "0.5"
    expect overall.int_at("batched.requests") == 3 and overall.int_at("nearest.requests") == 1
    for zone in ["port", "Not_A_Name"] { expect trial.get("/results/{zone}").status() == 404 }
  })
}

test "a pair that a stop cut short isn't compared" {
  with_server(() => {
    _ = set_up_town()
    (ann, trial) = (sign_up("ann"), start_trial())
    for _ in 0..2 {
      move_clock(8m)
      request_and_cancel(ann)
    }

    _ = trial.stop()
    move_clock(1h)
    results = trial.get("/results")
    expect results.int_at("batched.canceled") == 1 and results.int_at("nearest.canceled") == 1
    expect results.int_at("batched_minus_nearest.cancel_rate.pairs") == 0
  })
}

test "a wait that the clock would make negative counts as zero, and its ride as picked up" {
  with_server(() => {
    _ = set_up_town()
    (dan, trial) = (driver_at("dan", 0), start_trial())
    move_clock(3m)
    serve(sign_up("bo"), dan, after: 60_500ms)
    serve(sign_up("ann"), dan, after: 40s - 5m)

    town = trial.get("/results/town")
    expect town.int_at("blocks.0.picked_up") == 2
    expect whole(town.json_at("blocks.0.mean_wait_seconds")) == 30.0
    expect whole(town.json_at("blocks.0.mean_pickup_seconds")) == 30.0
  })
}
