// The figures that the results take from the records.
import server/scenarios { move_clock }
import ./helpers { request_ride, sign_up, sign_up_as, with_server }
import ./study { expect_fields, serve_after, start_study }

with scenarios

test "the median and the p90 are over the same riders as the mean" {
  with_server(() => {
    (study, ann, dan) = (start_study(), sign_up("ann"), sign_up_as("driver", "dan"))
    study.skip_to(5m)
    for seconds in 10..=100 by 10 { serve_after(1s * seconds, ann, dan) }
    ride = request_ride(ann, 40).text_at("id")
    move_clock(500s)
    expect ann.post("/rides/{ride}/cancel", "").status() == 200
    study.skip_to(35m)
    for seconds in [200, 20, 40, 30] { serve_after(1s * seconds, ann, dan) }
    study.skip_to(60m)
    serve_after(60s, ann, dan)
    study.skip_to(70m)

    town = study.get("/results/town")
    expect_fields(
      town,
      "blocks.0",
      `{"mean_wait_seconds": 55, "median_wait_seconds": 50, "p90_wait_seconds": 90}`,
    )
    expect_fields(
      town,
      "blocks.1",
      `{"mean_wait_seconds": 72.5, "median_wait_seconds": 30, "p90_wait_seconds": 200}`,
    )
    for results in [town, study.get("/results")] {
      expect_fields(results, "batched", `{"median_wait_seconds": 40, "p90_wait_seconds": 200}`)
      expect_fields(
        results,
        "batched_minus_nearest.median_wait_seconds",
        `{"mean": -20, "pairs": 1, "standard_error": null}`,
      )
      expect_fields(
        results,
        "batched_minus_nearest.p90_wait_seconds",
        `{"mean": 110, "pairs": 1, "standard_error": null}`,
      )
    }
  })
}
