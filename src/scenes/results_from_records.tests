// The figures that the results take from the records: percentiles, and recounts by another settling
// time.
import server/scenarios { move_clock }
import ./helpers {
  StartedTrial, cancel_ride, expect_fields, half_hour_plan, moment, request_ride, serve,
  set_up_town, sign_up, sign_up_as, start_trial, with_server,
}

with scenarios

test "the median and the p90 are over the same riders as the mean" {
  with_server(() => {
    _ = set_up_town()
    (trial, ann, dan) = (start_trial(half_hour_plan), sign_up("ann"), sign_up_as("driver", "dan"))
    trial.skip_to(5m)
    for seconds in 10..=100 by 10 { serve(ann, dan, after: 1s * seconds) }
    ride = request_ride(ann, 40).text_at("id")
    move_clock(500s)
    expect cancel_ride(ann, ride).status() == 200
    trial.skip_to(35m)
    for seconds in [200, 20, 40, 30] { serve(ann, dan, after: 1s * seconds) }
    trial.skip_to(60m)
    serve(ann, dan, after: 60s)
    trial.skip_to(70m)

    town = trial.get("/results/town")
    expect_fields(
      town,
      "blocks.0",
      `{"mean_wait_seconds": 55, "median_wait_seconds": 50, "p90_wait_seconds": 90}`,
    )
    expect_fields(
      town,
      "blocks.1",
      `{"mean_wait_seconds": 72.5, "median_wait_seconds": 30, "p90_wait_seconds": 200}`,
    )
    for results in [town, trial.get("/results")] {
      expect_fields(results, "batched", `{"median_wait_seconds": 40, "p90_wait_seconds": 200}`)
      expect_fields(
        results,
        "batched_minus_nearest.median_wait_seconds",
        `{"mean": -20, "pairs": 1, "standard_error": null}`,
      )
      expect_fields(
        results,
        "batched_minus_nearest.p90_wait_seconds",
        `{"mean": 110, "pairs": 1, "standard_error": null}`,
      )
    }
  })
}

// Ann arrived at 130 seconds, and Bo at minute 62.
fn expect_recounts(trial: StartedTrial) {
  for route in ["/results", "/results/town"] {
    for query in ["", "?settling_minutes=3"] {
      left_out = `{"left_out": 1, "requests": 0, "median_wait_seconds": null}`
      expect_fields(trial.get("{route}{query}"), "nearest", left_out)
    }

    sooner = trial.get("{route}?settling_minutes=2")
    expect_fields(sooner, "nearest", `{"left_out": 0, "requests": 1, "mean_wait_seconds": 43}`)
    expect_fields(sooner, "nearest", `{"median_wait_seconds": 43, "p90_wait_seconds": 43}`)
    expect trial.get("{route}?settling_minutes=29").int_at("batched.unserved") == 1
    for wrong in ["30", "-1", "x", "", "2.5", "99999999999999999999"] {
      expect trial.get("{route}?settling_minutes={wrong}").status() == 400
    }
  }

  town = trial.get("/results/town?settling_minutes=2")
  for block, minute in [2, 32, 60, 92] {
    expect moment(town.text_at("blocks.{block}.counted_from")) == trial.starts_at + 1m * minute
  }
}

test "another settling time saves nothing, and works for as long as the records are kept" {
  with_server(() => {
    _ = set_up_town()
    trial = start_trial(half_hour_plan)
    _ = trial.serve_ann()
    trial.strand_bo()
    paths = ["", "/results", "/results/town", "/requests"]
    before = paths.map(path => trial.get(path).body)
    expect_recounts(trial)
    expect paths.map(path => trial.get(path).body) == before

    expect_recounts(trial.restart_at(24h * 31))

    next_year = trial.restart_at(24h * 366)
    for route in ["/results", "/results/town"] {
      expect next_year.get(route).int_at("batched.unserved") == 1
      refusal = next_year.get("{route}?settling_minutes=5")
      expect refusal.status() == 409 and refusal.text_at("error") == "records_missing"
      expect next_year.get("{route}?settling_minutes=30").status() == 400
    }
  })
}
