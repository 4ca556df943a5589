// The routes by which economists define zones.
import error
import json { Json }
import server/http { Created, Reply, Request, Response, Staff }
import server/verbs { Verbs }
import ./geo { Area }
import ./state { database }
import ./zone { PickupLimit, Speed, Zone, ZoneName }

const max_zones = 1_000

pub fn add_routes(edit router: http.Router<Text>) {
  router.read("GET /zones", list)
  router.write("POST /zones", create)
}

data ZoneBody is Json {
  name: ZoneName,
  area: Area,
  speed_kmh: Speed = 25,
  max_pickup_seconds: PickupLimit = 600,
}

data ZoneList is Json { zones: List<ZoneBody> }

fn list(_: Staff<Text>, request: Request) -> ZoneList {
  database.read(request, state => {
    zones = state.zones.all().to_list().map(((name, zone)) => {
      Zone { area, speed_kmh, max_pickup_seconds } = zone
      ZoneBody { name, area, speed_kmh, max_pickup_seconds }
    })

    ZoneList { zones }
  })
}

fn create(caller: Staff<Text>, request: Request, body: ZoneBody) -> Response {
  ZoneBody { name, area, speed_kmh, max_pickup_seconds } = body
  database.write(request, caller, (state, _) => {
    if state.zones.has(name) { fail error.conflict("A zone has that name.", code: "taken") }
    if state.zones.all().values().any(zone => zone.area.overlaps(area)) {
      fail error.conflict("That area overlaps another zone.", code: "overlap")
    }

    if state.zones.size() >= max_zones {
      fail error.conflict("There are too many zones.", code: "too_many")
    }

    state.zones.insert(name, Zone { area, speed_kmh, max_pickup_seconds })
    Created(body).respond()
  })
}
