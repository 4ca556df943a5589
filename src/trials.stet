// The routes by which economists plan and stop trials.
import error
import json { Json }
import server/http { Created, Reply, Request, Response, Staff }
import server/verbs { Verbs }
import ./paging { Listing, PageQuery, UpTo200 }
import ./query
import ./state { database }
import ./trial {
  BatchSeconds, BlockCount, BlockMinutes, Policy, SettlingMinutes, Trial, TrialZones,
}

const max_trials = 10_000
const max_notice = 24h * 366

pub fn add_routes(edit router: http.Router<Text>) {
  router.write("POST /trials", create)
  router.read("GET /trials", list)
  router.read("GET /trials/:id", show)
  router.read("GET /trials/:id/schedule", schedule)
  router.write("POST /trials/:id/stop", stop)
}

data TrialView is Json {
  id: Text,
  zones: List<Text>,
  starts_at: Moment,
  ends_at: Moment,
  stopped_at: Moment?,
  blocks: Int,
  block_minutes: Int,
  settling_minutes: Int,
  batch_seconds: Int,
  seed: Int,
}

fn view(id: Str, trial: Trial) -> TrialView {
  TrialView {
    id,
    zones: trial.zones.map(zone => zone),
    starts_at: trial.starts_at,
    ends_at: trial.ends_at(),
    stopped_at: trial.stopped_at,
    blocks: trial.blocks,
    block_minutes: trial.block_minutes,
    settling_minutes: trial.settling_minutes,
    batch_seconds: trial.batch_seconds,
    seed: trial.seed,
  }
}

data NewTrial is Json {
  zones: TrialZones,
  starts_at: Moment?,
  blocks: BlockCount,
  block_minutes: BlockMinutes,
  settling_minutes: SettlingMinutes,
  batch_seconds: BatchSeconds = 10,
  seed: Int,
} where settling_minutes < block_minutes, "must have settling_minutes below block_minutes"

fn create(caller: Staff<Text>, request: Request, new: NewTrial) -> Response {
  database.write(request, caller, (state, tx) => {
    trial = Trial {
      zones: new.zones.sorted(),  // so that the order they're listed in can't alter the schedule
      starts_at: new.starts_at else tx.now,
      blocks: new.blocks,
      block_minutes: new.block_minutes,
      settling_minutes: new.settling_minutes,
      batch_seconds: new.batch_seconds,
      seed: new.seed,
    }

    error.check(
      tx.now <= trial.starts_at <= tx.now + max_notice,
      "A trial has to start within the coming year.",
    )
    error.check(trial.zones.all(zone => state.zones.has(zone)), "One of those zones doesn't exist.")
    if state.has_clash_with(trial) {
      fail error.conflict("Another trial has one of those zones at that time.", code: "overlap")
    }

    if state.trials.size() >= max_trials {
      fail error.conflict("There are too many trials.", code: "too_many")
    }

    id = tx.new_id()
    state.trials.insert(id, trial)
    Created(view(id, trial)).respond()
  })
}

data TrialList is Json { trials: List<TrialView>, next: Text? }

fn list(_: Staff<Text>, request: Request, asked: PageQuery<UpTo200>) -> TrialList {
  query.refuse_other_names(request, asked)
  (cursor, size) = (Listing.trials.cursor(asked.from), paging.page_size(asked.limit))
  database.read(request, state => {
    page = state.trials.all().reversed().page(cursor, size, (id, trial) => view(id, trial))
    TrialList { trials: page.items, next: Listing.trials.next(page.next) }
  })
}

fn show(_: Staff<Text>, request: Request, id: Str) -> TrialView {
  database.read(request, state => view(id, error.found(state.trials.get(id))))
}

data ZoneSchedule { zone: Text, policies: List<Policy> }
data Schedule is Json { block_starts: List<Moment>, zones: List<ZoneSchedule> }

fn schedule(_: Staff<Text>, request: Request, id: Str) -> Schedule {
  database.read(request, state => {
    trial = error.found(state.trials.get(id))
    zones = List.filled_by(trial.zones.size, at => {
      policies = List.filled_by(trial.blocks, block => trial.policy(at, block))
      ZoneSchedule { zone: trial.zones[at], policies }
    })

    Schedule {
      block_starts: List.filled_by(trial.blocks, block => trial.block_start(block)),
      zones,
    }
  })
}

// Stopping a trial that is already over changes nothing.
fn stop(caller: Staff<Text>, request: Request, id: Str) -> Response {
  database.write(request, caller, (state, tx) => {
    var trial = error.found(state.trials.get(id))
    if trial.stopped_at is none and tx.now < trial.ends_at() {
      trial.stopped_at = tx.now
      state.trials.put(id, trial)
    }

    http.json_of(200, view(id, trial))
  })
}
