// The route by which economists list the records of a trial's requests.
import error
import json { Json }
import server/http { Request, Staff }
import server/verbs { Verbs }
import ./paging { Listing }
import ./query
import ./record { Record }
import ./state { database }
import ./trial { Policy }
import ./views { RiderStatus }

pub fn add_routes(edit router: http.Router<Text>) { router.read("GET /trials/:id/requests", list) }

data RecordView {
  number: Int,
  zone: Text,
  block: Int,
  policy: Policy,
  requested_at: Moment,
  seconds_since_switch: F64,
  left_out: Bool,
  status: RiderStatus,
  wait_seconds: F64?,
  pickup_seconds: F64?,
  had_driver: Bool,
  offers: Int,
  declined: Int,
  lapsed: Int,
}

RecordView is Json { writes_null = true }

fn seconds(ms: Int) -> F64 { F64(ms) / 1_000.0 }

fn view(number: Int, record: Record) -> RecordView {
  RecordView {
    number,
    zone: record.zone,
    block: record.block,
    policy: record.policy,
    requested_at: record.requested_at,
    seconds_since_switch: seconds(record.since_switch_ms),
    left_out: record.left_out,
    status: record.status,
    wait_seconds: record.wait_ms.map(ms => seconds(ms)),
    pickup_seconds: record.pickup_ms.map(ms => seconds(ms)),
    had_driver: record.had_driver,
    offers: record.offers,
    declined: record.declined,
    lapsed: record.lapsed,
  }
}

type PageSize = Int where 1 <= it <= 1_000
data Wanted { from: Text = "", limit: PageSize = 50, zone: Text? }

// Otherwise a script whose zone was left blank would get the whole trial.
Wanted is http.Query { null_is_none = false }

data RecordList is Json { requests: List<RecordView>, missing: Int, next: Text? }

fn list(_: Staff<Text>, request: Request, id: Str, wanted: Wanted) -> RecordList {
  query.allow_only(request, ["from", "limit", "zone"])
  database.read(request, state => {
    trial = error.found(state.trials.get(id))
    zones = trial.zones.filter(name => wanted.zone is none or wanted.zone == name)
    if zones.is_empty() { fail error.not_found() }
    listing = Listing.records(id, wanted.zone)
    cursor = listing.cursor(wanted.from)
    page = if wanted.zone is some(zone) {
      state.records
        .all_with_key(it => it.in_zone, (id, zone))
        .page(cursor, wanted.limit, (key, record) => view(key.1, record))
    } else {
      state.records.all().under(id).page(cursor, wanted.limit, (key, record) => view(key.1, record))
    }

    missing = zones.sum(zone => state.missing_records(id, zone))
    RecordList { requests: page.items, missing, next: listing.next(page.next) }
  })
}
