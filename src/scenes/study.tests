// The trial that the scenes about records share. It has the one zone "town", and four blocks of 30
// minutes with 5 settling minutes. They're nearest, batched, batched and nearest.
import json
import server/scenarios { Reply, TestClient, kill, start, wait }
import ./helpers {
  answer, log_in, moment, next_offer, poll, request_ride, set_clock, set_up_town, sign_up,
  sign_up_as,
}

pub data Study { root: TestClient, id: Text, starts_at: Moment }

// Logs in, and finds the latest trial.
pub fn resume_study() -> Study {
  root = log_in("root")
  trials = root.get("/trials")
  Study {
    root,
    id: trials.text_at("trials.0.id"),
    starts_at: moment(trials.text_at("trials.0.starts_at")),
  }
}

// The same trial in other zones.
pub fn start_study_in(zones: [Str]) -> Study {
  plan = json.object()
    .put("zones", zones)
    .put("seed", 2)
    .put("blocks", 4)
    .put("block_minutes", 30)
    .put("settling_minutes", 5)
  expect log_in("root").post("/trials", plan.finish()).status() == 201
  resume_study()
}

pub fn start_study() -> Study {
  _ = set_up_town()
  start_study_in(["town"])
}

// Starts a trial whose first hour uses the nearest driver, and has no settling minutes.
pub fn start_trial() -> Study {
  plan = `{"zones":["town"],"seed":2,"blocks":4,"block_minutes":60,"settling_minutes":0}`
  expect log_in("root").post("/trials", plan).status() == 201
  resume_study()
}

pub fn Study.get(self, path: Str) -> Reply { @root.get("/trials/{@id}{path}") }

pub fn Study.skip_to(self, offset: Duration) { set_clock(@starts_at + offset) }

// Ann requests in the settling minutes. Dan accepts 3 seconds later, and picks her up after 40
// more.
pub fn Study.serve_ann(self) -> Text {
  (ann, dan) = (sign_up("ann"), sign_up_as("driver", "dan"))
  @skip_to(130s)
  _ = poll(dan, 0)
  ride = request_ride(ann, 40).text_at("id")
  offer = next_offer(dan, 0)
  @skip_to(133s)
  expect answer(dan, offer, "accept").status() == 200
  @skip_to(173s)
  expect answer(dan, offer, "pickup").status() == 204
  ride
}

// Bo requests in the third block, with no driver about.
pub fn Study.strand_bo(self) {
  @skip_to(62m)
  expect request_ride(sign_up("bo"), 40).status() == 201
  @skip_to(73m)
  wait(2s)
}

// Restarts the server that long after the trial began, and logs in again.
pub fn Study.restart_at(self, offset: Duration) -> Study {
  kill()
  @skip_to(offset)
  start([])
  wait(2s)
  resume_study()
}
