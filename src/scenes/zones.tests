// Adding and deleting zones.
import json
import server/scenarios { kill, start }
import ./helpers {
  Plan, add_zone, cancel_ride, log_in, refusal, request_ride, set_up_town, sign_up, start_trial,
  with_server,
}

with scenarios

test "zones may touch, but can't overlap or share a name, even after a crash" {
  with_server(() => {
    root = log_in("root")
    expect add_zone(root, "town", 0).int_at("max_pickup_seconds") == 600
    kill()
    start([])
    expect add_zone(root, "port", 1).status() == 201
    expect add_zone(root, "town", 5).text_at("error") == "taken"
    expect add_zone(root, "hill", 0).text_at("error") == "overlap"
  })
}

test "a zone needs a plain name, a real area and a caller who is staff" {
  with_server(() => {
    root = log_in("root")
    expect add_zone(root, "Old Town", 0).status() == 400
    expect add_zone(root, "town", 180).status() == 400
    flat = `{"name":"town","area":{"south":1,"west":0,"north":1,"east":1}}`
    expect root.post("/zones", flat).status() == 400
    expect add_zone(sign_up("ann"), "town", 0).status() == 403
  })
}

test "a zone can be deleted once its trials and rides have ended" {
  with_server(() => {
    (root, ann) = (set_up_town(), sign_up("ann"))
    trial = start_trial(Plan { seed: 7 })
    expect root.delete("/zones/town").text_at("error") == "in_use"
    ride = request_ride(ann, 0).text_at("id")
    _ = trial.stop()
    expect root.delete("/zones/town").text_at("error") == "in_use"
    _ = cancel_ride(ann, ride)

    expect root.delete("/zones/town").status() == 204 and root.delete("/zones/town").status() == 404
    expect request_ride(ann, 0).text_at("error") == "no_service"
    expect trial.get("/results/town").int_at("blocks.0.left_out") == 1
  })
}

test "there's room for 1,000 zones, and deleting one makes room for another" {
  with_server(() => {
    root = log_in("root")
    for at in 0..1_000 {
      (south, west) = (1 + at / 100, at % 100)
      area = json.object()
        .put("south", south)
        .put("west", west)
        .put("north", south + 1)
        .put("east", west + 1)
      zone = json.object().put("name", "zone-{at}").object("area", area)
      expect root.post("/zones", zone.finish()).status() == 201
    }

    expect add_zone(root, "town", 0).text_at("error") == "too_many"
    expect root.get("/zones").int_at("zones.size") == 1_000
    expect root.delete("/zones/zone-0").status() == 204
    expect add_zone(root, "town", 0).status() == 201
  })
}

test "a zone has its south and west edges, but not the other two" {
  with_server(() => {
    zone = `{"name":"town","area":{"south":51.50,"west":-0.15,"north":51.56,"east":-0.10}}`
    expect log_in("root").post("/zones", zone).status() == 201
    ann = sign_up("ann")
    for body in [`{"pickup":{"lat":51.56,"lon":-0.12}}`, `{"pickup":{"lat":51.51,"lon":-0.10}}`] {
      expect refusal(ann.post("/rides", body)) == "422 no_service"
    }

    expect ann.post("/rides", `{"pickup":{"lat":51.50,"lon":-0.15}}`).status() == 201
  })
}
