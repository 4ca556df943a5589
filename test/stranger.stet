// One address tries to fill a built server that has little memory, under 400 names.
import exec
import json
import settings
import tasks
import web
import ./support/stadium { post, sign_in }

const point = `{"lat":51.51,"lon":-0.12}`
const pickup = `{"pickup":{"lat":51.51,"lon":-0.12}}`

// Returns how many rides they got.
fn ride_until_refused(rider: web.Client) -> Int {
  request = web.Request { method: "POST", body: :json(pickup) }
  var rides = 0
  loop {
    sent = rider.send("/rides", request)
    if sent.status() == some(429) { return rides }
    id = json.parse(sent.require_success(request).body).at("id").text()
    _ = post(rider, "/rides/{id}/cancel", `{}`)
    rides += 1
  }
}

fn main() {
  url = settings.url("URL") else panic("URL isn't set")
  server = stadium.start([exec.Variable { name: "STET_MEMORY", value: "256M" }])
  root = sign_in(url, "/login", "root", 0)
  town = `{"name":"town","area":{"south":51.50,"west":-0.15,"north":51.56,"east":-0.10}}`
  plan = `{"zones":["town"],"seed":2,"blocks":4,"block_minutes":60,"settling_minutes":0}`
  _ = (post(root, "/zones", town), post(root, "/trials", plan))

  aliases = tasks.map_index(400, max_tasks: 4, at => sign_in(url, "/join", "stranger{at}", 1))
  rides = tasks.map(aliases, max_tasks: 16, alias => ride_until_refused(alias)).sum()
  Console.print("the stranger got {rides} rides")
  if not (2_000 <= rides <= 2_007) { panic("one address should get just its allowance") }

  _ = post(sign_in(url, "/join", "ann", 2), "/rides", pickup)
  dan = sign_in(url, "/join", "dan", 3)
  stadium.make_driver(root, "dan")
  _ = post(dan, "/driver/poll", point)
  if exec.stop(server, :term, 10s) is not :exited(0) { panic("the server didn't stop cleanly") }
}
