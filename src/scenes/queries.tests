// Cursors and query names that are mistyped.
import server/scenarios { TestClient, kill, start }
import ./study { Study }
import ./town { cancel, in_town, request, start_trial }

with scenarios

fn request_and_cancel(rider: TestClient, times: Int) {
  for _ in 0..times { expect cancel(rider, request(rider, 51.51)).status() == 200 }
}

fn numbers_from(study: Study, from: Str) -> List<Int> {
  page = study.get("/requests?limit=2&from={from}")
  List.filled_by(page.int_at("requests.size"), at => page.int_at("requests.{at}.number"))
}

test "a real cursor outlasts a restart, and a mistyped query gets 400" {
  in_town((ann, _) => {
    earlier = start_trial()
    request_and_cancel(ann, 3)
    _ = earlier.root.post("/trials/{earlier.id}/stop", "")
    study = start_trial()
    request_and_cancel(ann, 5)
    next = study.get("/requests?limit=2").text_at("next")
    expect numbers_from(study, "") == [1, 2] and numbers_from(study, next) == [3, 4]
    kill()
    start([])
    expect numbers_from(study, next) == [3, 4]

    wrong: List<Text> = [
      "3",
      "junk",
      next[..next.size - 1],
      ann.get("/rides?limit=2").text_at("next"),
      earlier.get("/requests?limit=2").text_at("next"),
    ]

    for from in wrong { expect study.get("/requests?from={from}").status() == 400 }
    expect study.root.get("/trials?from=junk").status() == 400
    expect ann.get("/rides?from=junk").status() == 400
    for (path, status) in [
      ("/requests?zones=town", 400),
      ("/results?zone=town", 400),
      ("/results?settling_minute=3", 400),
      ("/results/town?settling_minute=3", 400),
      ("/results?settling_minutes=3", 200),
      ("/requests?zone=town", 200),
    ] {
      expect study.get(path).status() == status
    }
  })
}
