# Ride Dispatch Policy Trials

An HTTP dispatch service that alternates between nearest-driver and batched matching by zone and
time, so that economists can compare the two fairly. NOTES.md has its open questions and finer rules.

## Run it

    stet build
    ADMIN_NAME=root ADMIN_PASSWORD='a long password' tmp/main

It listens on `HOST` (127.0.0.1) and `PORT` (8080), and keeps its data in the folder `DATA` (data).
In another shell, this takes one ride through a trial:

```sh
call() { curl -s -X "$2" "127.0.0.1:8080$3" -H "Authorization: Bearer $1" ${4:+--json "$4"}; echo; }
field() { sed -E "s/.*\"$1\":\"([^\"]*)\".*/\1/"; }
enter() { curl -s "127.0.0.1:8080/$1" --json "{\"name\":\"$2\",\"password\":\"a long password\"}" | field token; }
root=$(enter login root) ann=$(enter join ann) dan=$(enter join dan)

call $root PUT /members/dan/role '{"role":"driver"}'
call $root POST /zones '{"name":"soho","area":{"south":51.50,"west":-0.15,"north":51.52,"east":-0.12}}'
trial=$(call $root POST /trials '{"zones":["soho"],"seed":7,"blocks":48,"block_minutes":30,
  "settling_minutes":0,"batch_seconds":3}' | field id)

call $dan POST /driver/poll '{"lat":51.510,"lon":-0.14}'
call $ann POST /rides '{"pickup":{"lat":51.513,"lon":-0.13}}'
sleep 4
offer=$(call $dan POST /driver/poll '{"lat":51.510,"lon":-0.14}' | field id)
call $dan POST /offers/$offer/accept
call $dan POST /offers/$offer/pickup
call $root GET /trials/$trial/results
```

## Routes

Bodies are JSON, and a `?` marks a field that may be left out. An error is `{"error", "message"}`.
A write may be retried safely under an `idempotency-key` header. The lists of rides and trials take
`?limit=`, and `?from=` with the last page's `next`.

| Who | Route | Body, or what it does |
|-|-|-|
| Anyone | `POST /join`, `/login` | `name`, `password`. Returns a bearer `token`. Everyone joins as a rider |
| Signed in | `POST /logout` | |
| Admin | `PUT /members/:name/role` | `role`: `rider`, `driver`, `economist` or `admin` |
| Economist or admin | `POST /zones` | `name`, `area` (`south`, `west`, `north`, `east`), `speed_kmh`? (25), `max_pickup_seconds`? (600) |
| | `GET /zones`, `DELETE /zones/:name` | |
| | `POST /trials` | `zones`, `seed`, `blocks` (even), `block_minutes`, `settling_minutes`, `batch_seconds`? (10), `starts_at`? (now) |
| | `GET /trials`, `/trials/:id`, `POST /trials/:id/stop` | |
| | `GET /trials/:id/schedule` | Each zone's policy in each block |
| | `GET /trials/:id/results` | The comparison over all of the trial's zones |
| | `GET /trials/:id/results/:zone` | The same for one zone, and each of its blocks |
| Rider | `POST /rides` | `pickup` (`lat`, `lon`) |
| | `GET /rides`, `/rides/:id` | `status` is `waiting`, `accepted`, `picked_up`, `canceled` or `unserved` |
| | `POST /rides/:id/cancel` | |
| Driver | `POST /driver/poll` | `lat`, `lon`. Returns the `offer` that they hold, or null |
| | `POST /offers/:id/accept`, `/decline`, `/pickup` | |
| | `DELETE /driver/shift` | Goes off shift, and gives up any offer |

## Reading the results

Blocks come in pairs. In each pair a zone gets one block of each policy, in an order that's drawn
from the seed, and at any moment the zones are split as evenly as they can be between the two.

- A request counts in the block where it arrived. One that arrived in the settling minutes counts
  only in `left_out`.
- `mean_wait_seconds` runs from request to pickup, so it includes the wait for a batch.
  `mean_pickup_seconds` runs from the driver's acceptance. Both cover only those who were picked
  up, so read them beside `cancel_rate` and `unserved_rate`.
- `nearest` and `batched` pool all the requests so far. `batched_minus_nearest` is the mean
  difference within pairs of blocks, so a negative wait favors batching. It uses the pairs that have
  run in full, have no open rides, and have that measure in both blocks. Its `standard_error` takes
  the pairs as independent.

## What's proved, checked and tested

**Proved**
- No route or job changes a request's policy, block or time of arrival, edits a ride that has
  ended, or changes a trial's plan other than by stopping it.
- Each pair of a zone's blocks has one of each policy.
- Given its trial, a request gets the block that has its time, and that block's policy. Finding the
  trial, and which blocks have settling minutes, are only tested.
- The record that a rider or a driver is sent about a ride is the same whatever policy is stored
  with it. That their routes send nothing else is only tested, and timing isn't covered.
- Of the drivers that it's given, nearest-driver matching picks one with the least pickup time.
- A round of offers names no driver twice, and has no batched rider unless it closes their batch.
- Recording a ride's change in a tally counts a new request once, and an ending under the right
  outcome, with its wait. A request from the settling minutes changes only `left_out`. Choosing the
  tally, and working out the results from tallies, are only tested.

**Checked on every call**
- No driver holds two offers, and no rider has two open rides. The store refuses any such change.
- A batch serves as many riders as possible, with the least total pickup seconds. The search isn't
  proved, but its answer is checked before any offer is made, and it's proved that no matching beats
  one that passes. Gathering its riders, drivers and pickup times is only tested.

**Only tested**
- Batches against brute force, the balance across zones, deadlines, roles and quotas.
- The results against a ledger of what riders saw, callers who race, and crashes and disk faults.
- The built server, by test/run.stet. slow/full_size.stet runs the largest batch, of 1,000 riders
  and 2,000 drivers, which held up other writes for about 0.3 s on four cores.
