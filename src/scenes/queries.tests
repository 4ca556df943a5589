// The pages of a list, and cursors and query names that are mistyped.
import server/scenarios { Reply, TestClient, kill, move_clock, start, wait }
import ./helpers {
  Plan, StartedTrial, add_zone, cancel_ride, half_hour_plan, in_town, log_in, no_settling_plan,
  request_and_cancel, request_ride, sign_up, start_trial,
}

with scenarios

fn numbers_from(trial: StartedTrial, from: Str) -> List<Int> {
  page = trial.get("/requests?limit=2&from={from}")
  List.filled_by(page.int_at("requests.size"), at => page.int_at("requests.{at}.number"))
}

test "a real cursor outlasts a restart, and a mistyped query gets 400" {
  in_town((ann, _) => {
    earlier = start_trial(no_settling_plan)
    for _ in 0..3 { request_and_cancel(ann) }
    _ = earlier.stop()
    trial = start_trial(no_settling_plan)
    for _ in 0..5 { request_and_cancel(ann) }
    next = trial.get("/requests?limit=2").text_at("next")
    expect numbers_from(trial, "") == [1, 2] and numbers_from(trial, next) == [3, 4]
    kill()
    start([])
    expect numbers_from(trial, next) == [3, 4]

    wrong: List<Text> = [
      "3",
      "junk",
      next[..next.size - 1],
      ann.get("/rides?limit=2").text_at("next"),
      earlier.get("/requests?limit=2").text_at("next"),
    ]

    for from in wrong { expect trial.get("/requests?from={from}").status() == 400 }
    expect trial.root.get("/trials?from=junk").status() == 400
    expect ann.get("/rides?from=junk").status() == 400
    for (path, status) in [
      ("/requests?zones=town", 400),
      ("/results?zone=town", 400),
      ("/results?settling_minute=3", 400),
      ("/results/town?settling_minute=3", 400),
      ("/results?settling_minutes=3", 200),
      ("/requests?zone=town", 200),
    ] {
      expect trial.get(path).status() == status
    }
  })
}

// `path` ends where a query's next name can go, and `items` is the field that has the page.
data Listing { reader: TestClient, path: Text, items: Text }

fn Listing.get(self, query: Str) -> Reply { @reader.get("{@path}{query}") }

// Gives the scene each kind of list, and two of a kind where there can be. Each has a second page.
fn with_listings(scene: fn([Listing])) {
  in_town((ann, _) => {
    (root, bo) = (log_in("root"), sign_up("bo"))
    expect add_zone(root, "port", 1).status() == 201
    var listings = [ann, bo].map(reader => Listing { reader, path: "/rides?", items: "rides" })
    listings.push(Listing { reader: root, path: "/trials?", items: "trials" })
    for _ in 0..2 {
      trial = start_trial(Plan { ..half_hour_plan, zones: ["port", "town"] })
      for _ in 0..2 { request_and_cancel(ann) }
      for _ in 0..2 { request_and_cancel(bo, west: 1) }
      _ = trial.stop()
      for filter in ["", "zone=port&", "zone=town&"] {
        listings.push(Listing {
          reader: root,
          path: "/trials/{trial.id}/requests?{filter}",
          items: "requests",
        })
      }
    }

    scene(listings)
  })
}

test "a cursor goes on in its own list, and in no other" {
  with_listings(listings => {
    for i, own in listings {
      next = own.get("limit=1").text_at("next")
      expect own.get("from={next}").json_at("{own.items}.0") == own.get("").json_at("{own.items}.1")
      for j, other in listings {
        expect other.get("from={next}").status() == if i == j { 200 } else { 400 }
      }
    }
  })
}

test "a cursor that's cut short, or has any character lost, added or changed, gets 400" {
  with_listings(listings => {
    listing = listings[each(0..listings.size)]
    next = listing.get("limit=1").text_at("next")
    for at in 0..next.size {
      (head, tail) = (next[..at], next[at + 1..])
      other = if next[at] == '0' { "1" } else { "0" }
      damaged: List<Text> = [head, "{head}{tail}", "{head}{other}{tail}", "{next[..at + 1]}0{tail}"]
      for from in damaged {
        expect listing.get("from={from}").status() == if from.is_empty() { 200 } else { 400 }
      }
    }
  })
}

test "a cursor still works once its ride has been deleted" {
  in_town((ann, _) => {
    for _ in 0..2 { request_and_cancel(ann) }
    next = ann.get("/rides?limit=1").text_at("next")
    move_clock(24h * 31)
    wait(3s)
    returning = log_in("ann")
    request_and_cancel(returning)
    expect returning.get("/rides?from={next}").body == `{"rides":[]}`
  })
}

test "each list and each route for results takes its own query names, and no others" {
  in_town((ann, _) => {
    StartedTrial { root, id, .. } = start_trial(no_settling_plan)
    routes: List<(TestClient, Text, List<Text>)> = [
      (ann, "/rides", ["from=", "limit=1"]),
      (root, "/trials", ["from=", "limit=1"]),
      (root, "/trials/{id}/requests", ["from=", "limit=1", "zone=town"]),
      (root, "/trials/{id}/results", ["settling_minutes=3"]),
      (root, "/trials/{id}/results/town", ["settling_minutes=3"]),
    ]

    real: List<Text> = ["from=", "limit=1", "zone=town", "settling_minutes=3"]
    for (reader, path, taken) in routes {
      for query in real + ["Limit=1", "limit%20=1", "limit[]=1", "next=", "x", "=3", "%ff=1"] {
        is_taken = taken.has(query)
        expect reader.get("{path}?{query}").status() == if is_taken { 200 } else { 400 }
        if not is_taken {
          expect reader.get("{path}?{taken.join("&")}&{query}").status() == 400
        }
      }

      expect reader.get("{path}?{taken.join("&")}&").status() == 200
    }

    // A name that's escaped is still read.
    for _ in 0..2 { request_and_cancel(ann) }
    expect ann.get("/rides?%6cimit=1").int_at("rides.size") == 1
  })
}

test "a page has 50 items unless it's asked for more, and up to 200 rides or trials" {
  in_town((ann, _) => {
    trial = start_trial()
    var ids = List<Text>()
    for at in 0..51 {
      ids.push(request_ride(ann, 80).text_at("id"))
      expect cancel_ride(ann, ids[at]).status() == 200
    }

    (latest, records) = (ann.get("/rides"), trial.get("/requests"))
    expect latest.int_at("rides.size") == 50 and records.int_at("requests.size") == 50
    for at in 0..50 {
      expect latest.text_at("rides.{at}.id") == ids[50 - at]
      expect records.int_at("requests.{at}.number") == at + 1
    }

    rest = ann.get("/rides?from={latest.text_at("next")}")
    expect rest.int_at("rides.size") == 1 and rest.text_at("rides.0.id") == ids[0]
    expect not rest.contains("next")
    for (limit, status) in [(200, 200), (0, 400), (201, 400)] {
      expect ann.get("/rides?limit={limit}").status() == status
      expect trial.root.get("/trials?limit={limit}").status() == status
    }
  })
}

test "a role is refused first, then a query name, then an unknown trial, and then a cursor" {
  in_town((ann, _) => {
    root = log_in("root")
    for (path, status) in [
      ("requests?x=1", 400),
      ("results?x=1", 400),
      ("results/town?x=1", 400),
      ("requests?from=junk", 404),
    ] {
      expect root.get("/trials/unknown/{path}").status() == status
      expect ann.get("/trials/unknown/{path}").status() == 403
    }
  })
}

test "a limit can't be empty, and one that's out of range is told the range" {
  with_listings(listings => {
    for listing in listings {
      most = if listing.items == "requests" { 1_000 } else { 200 }
      expect listing.get("limit=0").text_at("message") == "limit: it must be 1 to {most}"
      expect listing.get("limit=").status() == 400
    }
  })
}
