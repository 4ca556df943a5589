// The route by which economists list the records of a trial's requests.
import error
import format
import json { Json }
import server/http { Request, Staff }
import server/verbs { Verbs }
import ./paging { Listing, PageQuery, UpTo1000 }
import ./query
import ./record { Record }
import ./state { database }
import ./trial { Policy }
import ./views { RiderStatus }

pub fn add_routes(edit router: http.Router<Text>) { router.read("GET /trials/:id/requests", list) }

data RecordView {
  number: Int,
  zone: Text,
  block: Int,
  policy: Policy,
  requested_at: Moment,
  seconds_since_switch: F64,
  left_out: Bool,
  status: RiderStatus,
  wait_seconds: F64?,
  pickup_seconds: F64?,
  had_driver: Bool,
  offers: Int,
  declined: Int,
  lapsed: Int,
}

RecordView is Json { writes_null = true }

fn seconds(ms: Int) -> F64 { F64(ms) / 1_000.0 }

fn view(number: Int, record: Record) -> RecordView {
  RecordView {
    number,
    zone: record.zone,
    block: record.block,
    policy: record.policy,
    requested_at: record.requested_at,
    seconds_since_switch: seconds(record.since_switch_ms),
    left_out: record.left_out,
    status: record.status,
    wait_seconds: record.wait_ms.map(ms => seconds(ms)),
    pickup_seconds: record.pickup_ms.map(ms => seconds(ms)),
    had_driver: record.had_driver,
    offers: record.offers,
    declined: record.declined,
    lapsed: record.lapsed,
  }
}

// Which page of the records to list, and whether of one zone or of the whole trial.
data RecordsQuery { page: format.Flat<PageQuery<UpTo1000>>, zone: Text? }

// Otherwise a script whose zone was left blank would get the whole trial.
RecordsQuery is http.Query { null_is_none = false }

data RecordList is Json { requests: List<RecordView>, missing: Int, next: Text? }

fn list(_: Staff<Text>, request: Request, id: Str, asked: RecordsQuery) -> RecordList {
  query.refuse_other_names(request, asked)
  PageQuery { from, limit } = asked.page.value
  database.read(request, state => {
    trial = error.found(state.trials.get(id))
    zones = trial.zones.filter(name => asked.zone is none or asked.zone == name)
    if zones.is_empty() { fail error.not_found() }
    listing = Listing.records(id, asked.zone)
    (cursor, size) = (listing.cursor(from), paging.page_size(limit))
    page = if asked.zone is some(zone) {
      state.records
        .all_with_key(it => it.in_zone, (id, zone))
        .page(cursor, size, (key, record) => view(key.1, record))
    } else {
      state.records.all().under(id).page(cursor, size, (key, record) => view(key.1, record))
    }

    missing = zones.sum(zone => state.missing_records(id, zone))
    RecordList { requests: page.items, missing, next: listing.next(page.next) }
  })
}
