// The town that the tickets' cases are set in. Every point is on one meridian, and is given by its
// latitude.
import json
import server/scenarios { Reply, TestClient, wait }
import ./helpers { log_in, sign_up, sign_up_as, with_server }
import ./study { Study, resume_study }

pub fn add_zone(name: Str, south: F64, north: F64) {
  area = json.object().put("south", south).put("west", -0.15).put("north", north).put("east", -0.10)
  zone = json.object().put("name", name).object("area", area)
  expect log_in("root").post("/zones", zone.finish()).status() == 201
}

// Gives the scene the rider Ann, and the driver Dan, who hasn't polled yet.
pub fn in_town(scene: fn(TestClient, TestClient)) {
  with_server(() => {
    add_zone("town", 51.50, 51.56)
    scene(sign_up("ann"), sign_up_as("driver", "dan"))
  })
}

// Starts a trial whose first hour uses the nearest driver, and has no settling minutes.
pub fn start_trial() -> Study {
  plan = `{"zones":["town"],"seed":2,"blocks":4,"block_minutes":60,"settling_minutes":0}`
  expect log_in("root").post("/trials", plan).status() == 201
  resume_study()
}

pub fn point(lat: F64) -> Text { json.object().put("lat", lat).put("lon", -0.12).finish() }

pub fn request(rider: TestClient, lat: F64) -> Reply {
  rider.post("/rides", "\{\"pickup\":{point(lat)}\}")
}

// `ride` is the reply to its request.
pub fn move(rider: TestClient, ride: Reply, lat: F64) -> Reply {
  rider.post("/rides/{ride.text_at("id")}/move", "\{\"pickup\":{point(lat)}\}")
}

pub fn cancel(rider: TestClient, ride: Reply) -> Reply {
  rider.post("/rides/{ride.text_at("id")}/cancel", "")
}

pub fn poll(driver: TestClient, lat: F64) -> Reply { driver.post("/driver/poll", point(lat)) }

pub fn expect_no_offer(driver: TestClient, lat: F64, for_seconds: Int = 1) {
  for _ in 0..for_seconds {
    wait(1s)
    expect poll(driver, lat).json_at("offer") == "null"
  }
}

// Polls, and again a second later. Returns the offer's id.
pub fn expect_offer(driver: TestClient, lat: F64, pickup: F64, seconds: Int) -> Text {
  _ = poll(driver, lat)
  wait(1_050ms)
  polled = poll(driver, lat)
  expect polled.json_at("offer.pickup") == point(pickup)
  expect polled.int_at("offer.pickup_seconds") == seconds
  polled.text_at("offer.id")
}

pub fn refusal(reply: Reply) -> Text { "{reply.status()} {reply.text_at("error")}" }
