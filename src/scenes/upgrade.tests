// This release, started on data from before records were kept.
import server/scenarios { move_clock, start }
import ../main
import ./helpers {
  StartedTrial, expect_fields, log_in, moment, move_ride, pick_up_at, serve, sign_up,
}

with scenarios

// The release of saved/0003 wrote this, in a scene with `half_hour_plan`. At minute 6 Ann
// requested, and Dan picked her up after 60 seconds. Then Bo requested, and the server was killed.
const journal: [u8] = embed "before_records.journal"

fn with_old_data(scene: fn()) {
  scenarios.run(main.main, autostart: false, files: [("data/state.1", journal)], () => {
    move_clock(7m + 10s)
    start([])
    scene()
  })
}

fn saved_trial() -> StartedTrial {
  root = log_in("root")
  trials = root.get("/trials")
  starts_at = moment(trials.text_at("trials.0.starts_at"))
  StartedTrial { root, id: trials.text_at("trials.0.id"), starts_at }
}

test "requests from before records were kept get none, and the results say so" {
  with_old_data(() => {
    (trial, dan) = (saved_trial(), log_in("dan"))
    pick_up_at(moment(log_in("bo").get("/rides").text_at("rides.0.requested_at")) + 120s, dan)
    trial.skip_to(36m)
    serve(sign_up("cy"), dan, after: 30s)

    list = trial.get("/requests")
    expect list.int_at("requests.size") == 1 and list.int_at("missing") == 2
    expect_fields(list, "requests.0", `{"number": 1, "block": 1, "wait_seconds": 30}`)

    trial.skip_to(61m)
    results = trial.get("/results")
    for (path, fields) in [
      (
        "nearest",
        `{"mean_wait_seconds": 90, "median_wait_seconds": null, "p90_wait_seconds": null}`,
      ),
      ("batched", `{"mean_wait_seconds": 30, "median_wait_seconds": 30, "p90_wait_seconds": 30}`),
      ("batched_minus_nearest.wait_seconds", `{"pairs": 1, "mean": -60}`),
      ("batched_minus_nearest.median_wait_seconds", `{"pairs": 0}`),
    ] {
      expect_fields(results, path, fields)
    }

    expect trial.get("/results?settling_minutes=0").status() == 409
  })
}

test "a ride from before moves were counted has all five" {
  with_old_data(() => {
    bo = log_in("bo")
    id = bo.get("/rides").text_at("rides.0.id")
    expect List.filled_by(6, at => move_ride(bo, id, at).status()) == [200, 200, 200, 200, 200, 429]
  })
}
