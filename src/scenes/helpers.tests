// What the scenes share. They run the real server on a simulated network, disk and clock.
//
// Their zones lie side by side, and each has one road, which runs north. A place is given by how
// many seconds a driver takes to get there from the road's start, so a pickup's seconds are the
// difference of two places. A place is in the zone "town", unless `west` gives another's west edge.
import json { Json }
import time
import server/scenarios {
  Reply, StoredRow, TestClient, anonymous, as_user, becomes_true, checkpoint, kill, move_clock,
  start, stored_rows, wait,
}
import ../main

pub fn with_server(scene: fn()) {
  scenarios.run(main.main, settings: ["ADMIN_NAME=root", "ADMIN_PASSWORD=root password"], scene)
}

pub fn sign_up(name: Str) -> TestClient {
  as_user(name).with_login(anonymous().post("/join", "name={name}&password={name}+password", :form))
}

pub fn log_in(name: Str) -> TestClient {
  as_user(name)
    .with_login(anonymous().post("/login", "name={name}&password={name}+password", :form))
}

pub fn set_role(admin: TestClient, name: Str, role: Str) -> Reply {
  admin.put("/members/{name}/role", json.object().put("role", role).finish())
}

pub fn sign_up_as(role: Str, name: Str) -> TestClient {
  client = sign_up(name)
  expect set_role(log_in("root"), name, role).status() == 200
  client
}

// Signs up person0, person1 and so on.
pub fn sign_up_crowd(count: Size) -> List<TestClient> {
  var crowd = List<TestClient>()
  for at in 0..count {
    if at > 0 and at % 500 == 0 { wait(1h) }  // One address can't join any faster.
    crowd.push(sign_up("person{at}"))
  }

  crowd
}

// Adds a zone of one degree on each side, just north of the equator. Its drivers go 10 m a second.
pub fn add_zone(staff: TestClient, name: Str, west: Int) -> Reply {
  area = json.object().put("south", 0).put("west", west).put("north", 1).put("east", west + 1)
  staff.post(
    "/zones",
    json.object().put("name", name).put("speed_kmh", 36).object("area", area).finish(),
  )
}

// Adds the zone "town", and returns the admin.
pub fn set_up_town() -> TestClient {
  root = log_in("root")
  expect add_zone(root, "town", 0).status() == 201
  root
}

// Runs a scene in town with the rider Ann, and the driver Dan, who hasn't polled yet.
pub fn in_town(scene: fn(TestClient, TestClient)) {
  with_server(() => {
    _ = set_up_town()
    scene(sign_up("ann"), sign_up_as("driver", "dan"))
  })
}

// The point that's this many seconds along the road, in the zone that has this west edge.
pub fn point_at(seconds: Int, west: Int = 0) -> Text {
  lat = 0.1 + F64(seconds) * 10.0 / 111_195.0
  json.object().put("lat", lat).put("lon", F64(west) + 0.5).finish()
}

pub const out_of_town = 20_000     // north of every zone
pub const off_the_map = 1_011_000  // at latitude 91

pub fn request_ride(rider: TestClient, at: Int, west: Int = 0) -> Reply {
  rider.post("/rides", "\{\"pickup\":{point_at(at, west)}\}")
}

pub fn move_ride(rider: TestClient, id: Str, to: Int) -> Reply {
  rider.post("/rides/{id}/move", "\{\"pickup\":{point_at(to)}\}")
}

pub fn cancel_ride(rider: TestClient, id: Str) -> Reply { rider.post("/rides/{id}/cancel", "") }

pub fn request_and_cancel(rider: TestClient, west: Int = 0) {
  expect cancel_ride(rider, request_ride(rider, 40, west).text_at("id")).status() == 200
}

// The status of the rider's latest ride.
pub fn status_of(rider: TestClient) -> Text { rider.get("/rides").text_at("rides.0.status") }

pub fn poll(driver: TestClient, at: Int, west: Int = 0) -> Reply {
  driver.post("/driver/poll", point_at(at, west))
}

// Polls, and returns the pickup seconds of the driver's offer.
pub fn offer_to(driver: TestClient, at: Int) -> Int? {
  reply = poll(driver, at)
  if reply.json_at("offer") == "null" { none } else { reply.int_at("offer.pickup_seconds") }
}

pub fn driver_at(name: Str, place: Int) -> TestClient {
  driver = sign_up_as("driver", name)
  expect offer_to(driver, place) is none
  driver
}

// Waits for a round, and returns the id of the offer that it gave the driver.
pub fn next_offer(driver: TestClient, at: Int) -> Text {
  expect becomes_true(12s, () => offer_to(driver, at) is not none)
  poll(driver, at).text_at("offer.id")
}

// Polls, and again a second later. Returns the offer's id.
pub fn expect_offer(driver: TestClient, at: Int, pickup: Int, seconds: Int) -> Text {
  _ = poll(driver, at)
  wait(1_050ms)
  polled = poll(driver, at)
  expect polled.json_at("offer.pickup") == point_at(pickup)
  expect polled.int_at("offer.pickup_seconds") == seconds
  polled.text_at("offer.id")
}

pub fn expect_no_offer(driver: TestClient, at: Int, for_seconds: Int = 1) {
  for _ in 0..for_seconds {
    wait(1s)
    expect offer_to(driver, at) is none
  }
}

pub fn answer(driver: TestClient, offer: Str, action: Str) -> Reply {
  driver.post("/offers/{offer}/{action}", "")
}

// Accepts the driver's next offer, and picks its rider up at that time.
pub fn pick_up_at(at: Moment, driver: TestClient) {
  offer = next_offer(driver, 0)
  expect answer(driver, offer, "accept").status() == 200
  set_clock(at)
  expect answer(driver, offer, "pickup").status() == 204
}

// Takes a ride from its request to a pickup that long afterward.
pub fn serve(rider: TestClient, driver: TestClient, after: Duration) {
  _ = poll(driver, 0)
  pick_up_at(moment(request_ride(rider, 40).text_at("requested_at")) + after, driver)
}

pub fn under_key(client: TestClient, key: Str) -> TestClient {
  client.with_header("idempotency-key", key)
}

// A reply's status and error code, as in "409 ended".
pub fn refusal(reply: Reply) -> Text { "{reply.status()} {reply.text_at("error")}" }

// Checks the fields that `wanted` has, in the object at that path. Seconds are right to within one.
pub fn expect_fields(reply: Reply, path: Str, wanted: Str) {
  (found, fields) = (json.parse(reply.json_at(path)), json.parse(wanted))
  for json.Member { name, value } in fields.root().entries() {
    if "{path}.{name}".contains("seconds")
        and name != "pairs"
        and value.as_float() is some(seconds) {
      expect (found.at(name).float() - seconds).abs() < 1.0
    } else {
      expect (name, found.at(name).json()) == (name, value.json())
    }
  }
}

pub fn moment(text: Str) -> Moment { time.parse(text) else panic("it's a time") }

pub fn clock_time() -> Moment { Moment.from_ms(checkpoint().at) }

pub fn set_clock(to: Moment) { move_clock(to - clock_time()) }

// Rounds and the clock's readings are left out, since they go on by themselves.
pub fn lasting_rows() -> List<StoredRow> {
  stored_rows().filter(row => row.table != "rounds" and row.table != "clock_read_at")
}

// The blocks of these seeds are nearest, batched, batched, nearest, and the reverse.
pub const nearest_first = 2
pub const batched_first = 0

// The body of `POST /trials`. A field that's none is left to the server, which makes batches of 10
// seconds and starts now.
pub data Plan is Json {
  zones: List<Text> = ["town"],
  seed: Int = nearest_first,
  blocks: Int = 4,
  block_minutes: Int = 10,
  settling_minutes: Int = 2,
  batch_seconds: Int? = none,
  starts_at: Moment? = none,
}

pub const half_hour_plan = Plan { block_minutes: 30, settling_minutes: 5 }

// Each request in its first hour gets the nearest driver, and is counted.
pub const no_settling_plan = Plan { block_minutes: 60, settling_minutes: 0 }

pub fn post_plan(staff: TestClient, plan: Plan) -> Reply {
  staff.post("/trials", json.encode(plan))
}

// A trial that the server has, and the admin who reads it.
pub data StartedTrial { root: TestClient, id: Text, starts_at: Moment }

pub fn start_trial(plan: Plan = Plan {}) -> StartedTrial {
  root = log_in("root")
  made = post_plan(root, plan)
  expect made.status() == 201
  StartedTrial { root, id: made.text_at("id"), starts_at: moment(made.text_at("starts_at")) }
}

pub fn StartedTrial.get(self, path: Str) -> Reply { @root.get("/trials/{@id}{path}") }

pub fn StartedTrial.stop(self) -> Reply { @root.post("/trials/{@id}/stop", "") }

pub fn StartedTrial.skip_to(self, offset: Duration) { set_clock(@starts_at + offset) }

// Restarts the server that long after the trial began, and logs in again.
pub fn StartedTrial.restart_at(self, offset: Duration) -> StartedTrial {
  kill()
  @skip_to(offset)
  start([])
  wait(2s)
  StartedTrial { ..self, root: log_in("root") }
}

// Ann requests in `half_hour_plan`'s first settling minutes. Dan accepts 3 seconds later, and picks
// her up after 40 more. Returns her ride's id.
pub fn StartedTrial.serve_ann(self) -> Text {
  (ann, dan) = (sign_up("ann"), sign_up_as("driver", "dan"))
  @skip_to(130s)
  _ = poll(dan, 0)
  ride = request_ride(ann, 40).text_at("id")
  offer = next_offer(dan, 0)
  @skip_to(133s)
  expect answer(dan, offer, "accept").status() == 200
  @skip_to(173s)
  expect answer(dan, offer, "pickup").status() == 204
  ride
}

// Bo requests in `half_hour_plan`'s third block, with no driver about.
pub fn StartedTrial.strand_bo(self) {
  @skip_to(62m)
  expect request_ride(sign_up("bo"), 40).status() == 201
  @skip_to(73m)
  wait(2s)
}
