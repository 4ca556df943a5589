// The routes by which economists define zones.
import error
import json { Json }
import server/http { Created, Reply, Request, Response, Staff }
import server/verbs { Verbs }
import ./geo { Area }
import ./state { database }
import ./zone { PickupLimit, Speed, Zone, ZoneName }

const max_zones = 1_000

pub fn add_routes(edit router: http.Router<Text>) {
  router.read("GET /zones", list)
  router.write("POST /zones", create)
  router.write("DELETE /zones/:name", delete)
}

data ZoneBody is Json {
  name: ZoneName,
  area: Area,
  speed_kmh: Speed = 25,
  max_pickup_seconds: PickupLimit = 600,
}

data ZoneList is Json { zones: List<ZoneBody> }

fn list(_: Staff<Text>, request: Request) -> ZoneList {
  database.read(request, state => {
    zones = state.zones.all().to_list().map(((name, zone)) => {
      Zone { area, speed_kmh, max_pickup_seconds } = zone
      ZoneBody { name, area, speed_kmh, max_pickup_seconds }
    })

    ZoneList { zones }
  })
}

fn create(caller: Staff<Text>, request: Request, body: ZoneBody) -> Response {
  ZoneBody { name, area, speed_kmh, max_pickup_seconds } = body
  database.write(request, caller, (state, _) => {
    if state.zones.has(name) { fail error.conflict("A zone has that name.", code: "taken") }
    if state.zones.all().values().any(zone => zone.area.overlaps(area)) {
      fail error.conflict("That area overlaps another zone.", code: "overlap")
    }

    if state.zones.size() >= max_zones {
      fail error.conflict("There are too many zones.", code: "too_many")
    }

    state.zones.insert(name, Zone { area, speed_kmh, max_pickup_seconds })
    Created(body).respond()
  })
}

// To redraw a zone, delete it and add it again. Its past trials keep their results.
fn delete(caller: Staff<Text>, request: Request, name: Str) -> Response {
  database.write(request, caller, (state, tx) => {
    if not state.zones.has(name) { fail error.not_found() }
    unfinished_trials =
      state.trials.all_by(it => it.ends_in_zone).under(name).after((name, tx.now)).count()
    if unfinished_trials > 0 or state.rides.count_by(it => it.open_in, name) > 0 {
      fail error.conflict("That zone has a trial or a ride that hasn't ended.", code: "in_use")
    }

    for driver in state.shifts.all_with_key(it => it.zone, name).keys() {
      state.shifts.remove(driver)
    }

    state.rounds.remove(name)
    state.zones.remove(name)
    http.empty(204)
  })
}
