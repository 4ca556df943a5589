// Times the built server's reads of a trial that has 200,000 records. They're all in one block of
// one trial, and one in each block of the largest trial that there can be.
import exec
import json
import random
import settings
import web
import server/rules
import server/saved_state
import server/store
import ../src/record { Record }
import ../src/tally { Tally }
import ../src/trial { Trial }
import ./support/stadium

const record_count = 200_000
const rows_per_change = 5_000

// The server's tables that these reads use. So many real rides would take too long.
type Seeded {
  trials: store.Table<Text, Trial> = store.Table(),
  tallies: store.Table<(Text, Text, Int), Tally> = store.Table(),
  records: store.Table<(Text, Int), Record> = store.Table(),
}

Seeded is store.Tables

Seeded is saved_state.Stored {
  fn rules(_before: Seeded, _after: Seeded, edit _tx: saved_state.Tx) {}
}

const database = saved_state.Database<Seeded>.new()

// Adds a pickup, in the `place`th of all the zones' blocks.
fn Seeded.add(edit self, id: Str, trial: Trial, number: Int, place: Size) {
  (zone, block) = (place % trial.zones.size, place / trial.zones.size)
  var rng = random.new(number)
  requested_at = trial.block_start(block) + 10m
  record = Record {
    zone: trial.zones[zone],
    block,
    policy: trial.policy(zone, block),
    requested_at,
    since_switch_ms: (requested_at - trial.switched_at(zone, block)).ms(),
    left_out: false,
    status: :picked_up,
    wait_ms: 100_000 + rng.below(500_000),
    pickup_ms: rng.below(100_000),
    had_driver: true,
    offers: 1,
    expires_at: requested_at + 24h * 365,
  }

  var tally = @tallies.get((id, record.zone, block)) else Tally {}
  tally.add_record(record, is_settling: false)
  @tallies.put((id, record.zone, block), tally)
  @records.insert((id, number), record)
}

// Returns the trial's id.
fn add_trial(zone_count: Size, blocks_in_use: Size) -> Text {
  trial = Trial {
    zones: List.filled_by(zone_count, at => "zone-{at.zero_pad(2)}"),
    starts_at: Clock.now() - 24h * (50 + zone_count),
    blocks: 2_000,
    block_minutes: 30,
    settling_minutes: 5,
    batch_seconds: 10,
    seed: 7,
  }

  id = database.change(rules.no_caller(), (state, tx) => {
    new_id = tx.new_id()
    state.trials.insert(new_id, trial)
    new_id
  })

  for first in 0..record_count by rows_per_change {
    database.change(rules.no_caller(), (state, _) => {
      for at in first..first + rows_per_change { state.add(id, trial, at + 1, at % blocks_in_use) }
    })
  }

  id
}

// Takes the best of three tries, since other tests may be sharing the machine.
fn read_quickly(root: web.Client, path: Url) -> json.Doc {
  for _ in 0..3 {
    started = Clock.monotonic()
    reply = root.get(path)
    took = Clock.monotonic() - started
    Console.print("{Str(path)} took {took}")
    if took < 1s { return json.parse(reply.body) }
  }

  panic("a read should take under a second")
}

fn check_reads(root: web.Client, id: Str, in_first_zone: Int) {
  lists: List<Url> = [
    "/trials/{id}/requests?limit=1000",
    "/trials/{id}/requests?limit=1000&zone=zone-00",
  ]
  for path in lists {
    page = read_quickly(root, path)
    if page.at("requests").items().count() != 1_000 or page.at("missing").int() != 0 {
      panic("the page should be full, with nothing missing")
    }
  }

  results: List<(Url, Int)> = [
    ("/trials/{id}/results", record_count),
    ("/trials/{id}/results?settling_minutes=9", record_count),
    ("/trials/{id}/results/zone-00", in_first_zone),
    ("/trials/{id}/results/zone-00?settling_minutes=9", in_first_zone),
  ]

  for (path, pickups) in results {
    found = read_quickly(root, path)
    timed = ["nearest", "batched"].filter(
      policy => found.at(policy).at("p90_wait_seconds").opt_float() is not none
    )
    if timed.sum(policy => found.at(policy).at("picked_up").int()) != pickups {
      panic("each pickup should be counted, with its wait")
    }
  }
}

fn main() {
  var trials = List<(Text, Int)>()
  with saved_state.Store = database.open() {
    trials.push((add_trial(zone_count: 1, blocks_in_use: 1), record_count))
    trials.push((add_trial(zone_count: 100, blocks_in_use: record_count), record_count / 100))
    database.close()
  }

  server = stadium.start()
  root = stadium.sign_in(settings.url("URL") else panic("URL isn't set"), "/login", "root", 0)
  for (id, in_first_zone) in trials { check_reads(root, id, in_first_zone) }
  if exec.stop(server, :term, 30s) is not :exited(0) { panic("the server didn't stop cleanly") }
}
