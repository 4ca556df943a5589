// Runs the built server through the largest trial and one batch, and another once every rider has
// moved. They all leave one stadium and so want the same drivers, which is the slowest case for the
// search.
import codec
import exec
import json
import random
import settings
import tasks
import web

const zone_count = 100
const callers_at_once = 16

pub fn start(more_settings: List<exec.Variable> = []) -> exec.Child {
  program = settings.program("PROGRAM") else panic("PROGRAM isn't set")
  options = exec.Start {
    output: :pipe,
    overrides: exec.any_environment(),
    env: [
      exec.Variable { name: "ADMIN_NAME", value: "root" },
      exec.Variable { name: "ADMIN_PASSWORD", value: "a long password" },
      exec.Variable { name: "STET_BEHIND_PROXY", value: "http" },
    ] + more_settings,
  }

  :started(server) = exec.start(program, options) else panic("the server didn't start")
  if Exec.stream(server, :output)?.next() is none { panic("the server didn't start") }
  server
}

// Each person has an address of their own, since the server limits sign-ups from any one.
pub fn sign_in(url: Url, path: Url, name: Str, number: Int) -> web.Client {
  address = "10.0.{number / 250}.{number % 250 + 1}"
  var client = web.Client { site: web.site(url), headers: [("x-forwarded-for", address)] }
  login = json.object().put("name", name).put("password", "a long password").finish()
  client.auth = web.bearer_from_secret(post(client, path, login).at("token").text(), url)
  client
}

pub fn post(client: web.Client, path: Url, body: Str) -> json.Doc {
  json.parse(client.post(path, :json(body)).body)
}

fn get(client: web.Client, path: Url) -> json.Doc {
  started = Clock.monotonic()
  reply = client.get(path)
  Console.print("a read of {reply.body.size} bytes took {Clock.monotonic() - started}")
  json.parse(reply.body)
}

fn point(lat: F64, lon: F64) -> json.Writer { json.object().put("lat", lat).put("lon", lon) }

// Returns the trial's id, and the longitude of a zone whose first block is batched.
fn start_largest_trial(root: web.Client) -> (Text, F64) {
  names = List.filled_by(zone_count, at => "zone-{at.zero_pad(2)}")
  for at, name in names {
    area = json.object().put("south", 0).put("north", 1).put("west", at).put("east", at + 1)
    _ = post(root, "/zones", json.object().put("name", name).object("area", area).finish())
  }

  plan = json.object()
    .put("zones", names)
    .put("seed", 7)
    .put("blocks", 2_000)
    .put("block_minutes", 30)
    .put("settling_minutes", 0)
    .put("batch_seconds", 15)
  id = post(root, "/trials", plan.finish()).at("id").text()
  schedule = get(root, "/trials/{id}/schedule")
  for at, zone in schedule.at("zones").items() {
    if zone.at("policies").item(0).text() == "batched" { return (id, F64(at) + 0.5) }
  }

  panic("half of the zones start with batches")
}

fn under_new_key(take client: web.Client) -> web.Client {
  client.headers.push(("idempotency-key", codec.hex(Random.bytes(16))))
  client
}

// Every driver polls. Returns the pickup of each offer, and how long the slowest poll took.
fn poll_all(drivers: [web.Client], lon: F64) -> (List<Text>, Duration) {
  polls = tasks.map_index(drivers.size, max_tasks: callers_at_once, at => {
    var rng = random.new(at)
    position = point(0.48 + 0.04 * rng.float(), lon - 0.02 + 0.04 * rng.float())
    started = Clock.monotonic()
    reply = post(under_new_key(drivers[at]), "/driver/poll", position.finish())
    (
      reply.at("offer").at("pickup").at("lat").as_float().map(lat => "{lat}"),
      Clock.monotonic() - started,
    )
  })

  (
    polls.filter_map(poll => poll.0),
    polls.map(poll => poll.1).max() else panic("there are drivers"),
  )
}

// Each rider has a point of their own.
fn pickup_near(lat: F64, lon: F64, rider: Int) -> Text {
  json.object().object("pickup", point(lat + F64(rider) * 1e-7, lon)).finish()
}

fn await_offers(drivers: [web.Client], lon: F64, rider_count: Size) {
  deadline = Clock.monotonic() + 60s
  var slowest = 0s
  loop {
    (pickups, longest) = poll_all(drivers, lon)
    slowest = max(slowest, longest)
    if pickups.size == rider_count and Set.of(pickups).size == rider_count { break }
    if Clock.monotonic() > deadline { panic("each rider should have been offered to one driver") }
  }

  Console.print("the slowest poll, which waited for the batch, took {slowest}")
}

pub fn make_driver(root: web.Client, name: Str) {
  _ = root.request("/members/{name}/role", web.Request {
    method: "PUT",
    body: :json(`{"role":"driver"}`),
  })
}

fn expect_no_room(client: web.Client, path: Url, body: Str) {
  sent = client.send(path, web.Request { method: "POST", body: :json(body) })
  if sent.status() != some(429) { panic("a full zone should have refused one more") }
}

// `is_at_limits` says that the zone should then have no room for one more rider or driver.
pub fn run(rider_count: Size, driver_count: Size, is_at_limits: Bool) {
  url = settings.url("URL") else panic("URL isn't set")
  var server = start()
  root = sign_in(url, "/login", "root", 0)
  people = tasks.map_index(rider_count + driver_count, max_tasks: 4, at => {
    person = sign_in(url, "/join", "person{at}", at)
    if at >= rider_count { make_driver(root, "person{at}") }
    person
  })

  (riders, drivers) = (people[..rider_count], people[rider_count..])
  (trial, lon) = start_largest_trial(root)
  _ = poll_all(drivers, lon)
  rides = tasks.map_index(rider_count, max_tasks: callers_at_once, at => {
    post(riders[at], "/rides", pickup_near(0.5, lon, at)).at("id").text()
  })

  await_offers(drivers, lon, rider_count)
  started = Clock.monotonic()
  _ = tasks.map_index(rider_count, max_tasks: callers_at_once, at => {
    post(under_new_key(riders[at]), "/rides/{rides[at]}/move", pickup_near(0.501, lon, at))
  })

  Console.print("{rider_count} moves took {Clock.monotonic() - started}")
  await_offers(drivers, lon, rider_count)

  if is_at_limits {
    late = sign_in(url, "/join", "late", 0)
    expect_no_room(late, "/rides", json.object().object("pickup", point(0.5, lon)).finish())
    make_driver(root, "late")
    _ = poll_all(drivers, lon)
    expect_no_room(late, "/driver/poll", point(0.5, lon).finish())

    // A refusal doesn't use up its key, or the second try would get 200 as a repeat.
    keyed = under_new_key(late)
    for _ in 0..2 {
      expect_no_room(keyed, "/driver/poll", point(0.5, lon).finish())
    }
  }

  // The requests are really on the disk.
  _ = exec.stop(server, :kill, 0s)
  server = start()
  if get(root, "/trials/{trial}/results").at("batched").at("requests").int() != rider_count {
    panic("some requests were lost")
  }

  _ = get(root, "/trials/{trial}/results/zone-00")
  if exec.stop(server, :term, 10s) is not :exited(0) { panic("the server didn't stop cleanly") }
}
