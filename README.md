# Ride Dispatch Policy Trials

This HTTP service matches riders with drivers, and lets economists find out whether waiting briefly
to match several riders together shortens pickups. It switches between two matching policies by zone
and time, and compares the waits and cancellations under each.

## How a trial works

A **zone** is a rectangle on the map, within which riders and drivers are matched. A rider requests
a ride, and the server makes an **offer** of it to one driver. Drivers poll for offers, accept or
decline them, and report pickups. Which driver gets the offer depends on the **policy**:

- **`nearest`** offers each request at once to the nearest free driver.
- **`batched`** collects requests for a few seconds, and then matches them together. It serves as
  many riders as it can, with the least total pickup time.

A **trial** divides its zones' time into **blocks** of equal length, which come in **pairs**. In
each pair a zone gets one block of each policy, in an order that's drawn from the trial's seed. At
any moment, the zones are split as evenly as they can be between the two. A request keeps the policy
under which it arrived, and neither its rider nor its driver is told which that is.

Just after a zone switches policy, its drivers are still where the other policy left them. So the
results leave out the requests that arrive in the first few minutes after a switch, or after the
trial's start. These are the **settling minutes**. A block that repeats the policy before it has
none.

## Run a trial

Build the server, and start it with its first admin:

    stet build
    ADMIN_NAME=root ADMIN_PASSWORD='a long password' tmp/main

It listens on `HOST` (127.0.0.1) and `PORT` (8080), and keeps its data in the folder `DATA` (data).
In another shell, this runs a two-minute trial, with one ride in each of its two blocks:

```sh
call() { curl -s -X "$2" "127.0.0.1:8080$3" -H "Authorization: Bearer $1" --json "$4"; echo; }
field() { sed -E "s/.*\"$1\":\"([^\"]*)\".*/\1/"; }
enter() { curl -s "127.0.0.1:8080/$1" --json "{\"name\":\"$2\",\"password\":\"a long password\"}" | field token; }
root=$(enter login root) ann=$(enter join ann) dan=$(enter join dan)

call $root PUT /members/dan/role '{"role":"driver"}'
call $root POST /zones '{"name":"soho","area":{"south":51.50,"west":-0.15,"north":51.52,"east":-0.12}}'
trial=$(call $root POST /trials '{"zones":["soho"],"seed":7,"blocks":2,"block_minutes":1,
  "settling_minutes":0,"batch_seconds":3}' | field id)

poll() { call $dan POST /driver/poll '{"lat":51.510,"lon":-0.14}'; }
for block in 0 1; do
  poll
  call $ann POST /rides '{"pickup":{"lat":51.513,"lon":-0.13}}'
  until poll | grep offered; do sleep 0.1; done
  offer=$(poll | field id)
  call $dan POST /offers/$offer/accept
  sleep 5
  call $dan POST /offers/$offer/pickup
  sleep 55
done
call $root GET /trials/$trial/results
```

## Read the results

Here is part of what that last call prints, laid out and rounded:

```json
{
  "nearest": {"requests": 1, "left_out": 0, "picked_up": 1, "mean_wait_seconds": 5.0, "cancel_rate": 0},
  "batched": {"requests": 1, "left_out": 0, "picked_up": 1, "mean_wait_seconds": 8.1, "cancel_rate": 0},
  "batched_minus_nearest": {"wait_seconds": {"pairs": 1, "mean": 3.1, "standard_error": null}}
}
```

Ann waited three seconds longer under batching, since a batch of one has nothing to gain. A real
trial has many riders and many pairs of blocks, and with two pairs or more it has a standard error.

- `nearest` and `batched` pool all the requests so far. A request counts in the block where it
  arrived, and one that arrived in the settling minutes counts only in `left_out`.
- `batched_minus_nearest` is the mean difference within pairs of blocks, so a negative wait favors
  batching. It uses the pairs that have run in full, have no open rides, and have that measure in
  both blocks. Its `standard_error` takes the pairs as independent.
- `mean_wait_seconds` runs from request to pickup, so it includes the wait for a batch.
  `mean_pickup_seconds` runs from the driver's acceptance. Both cover only those who were picked up,
  so read them beside `cancel_rate` and `unserved_rate`. A ride **runs out**, and is `unserved`, if
  nobody takes it in 10 minutes or its driver is 30 minutes late.
- `median_wait_seconds` and `p90_wait_seconds` cover the same riders as the mean. Of their n waits,
  shortest first, they're those at n/2 and 9n/10, rounded up. Both are null if there are none, or if
  any of those riders' requests has no record.
- `?settling_minutes=`, from 0 to one less than `block_minutes`, gives every figure as if the trial
  had been planned with that number. It saves nothing. If any request in the route's zones has no
  record, it gets 409 `records_missing`.

Read the [warnings for economists](#warnings-for-economists) before you report a finding.

### Records

Each request in a trial gets a **record**, which names no rider, driver, ride or pickup point.
`GET /trials/:id/requests` lists them, for an analysis of your own.

| Field | What it is |
|-|-|
| `number` | 1, 2, 3 and so on, in order of arrival in that trial |
| `zone`, `block`, `policy`, `requested_at` | Where and when it arrived |
| `seconds_since_switch` | From its zone's latest change of policy, or the trial's start, to its arrival |
| `left_out` | Whether it arrived in the planned settling minutes |
| `status` | As its rider sees it |
| `wait_seconds` | From the request to its pickup, its cancellation or its running out. Null while it's open |
| `pickup_seconds` | From the last driver's acceptance to the pickup. Null without one |
| `had_driver` | Whether it's `accepted`, or was just before it ended |
| `offers` | How many were made for it |
| `declined` | How many a driver gave up, by declining, going off shift or a change of role |
| `lapsed` | How many went unanswered for their 15 seconds |

A record is deleted 365 days after its ride ended, and then counts as `missing`. So do requests from
before records were kept.

## Routes

Bodies are JSON, and a `?` marks a field that may be left out. An error is `{"error", "message"}`.

| Who | Route | Body, or what it does |
|-|-|-|
| Anyone | `POST /join`, `/login` | `name`, `password`. Returns a bearer `token`. Everyone joins as a rider |
| Signed in | `POST /logout` | |
| Admin | `PUT /members/:name/role` | `role`: `rider`, `driver`, `economist` or `admin`. Not their own |
| Economist or admin | `POST /zones` | `name`, `area` (`south`, `west`, `north`, `east`), `speed_kmh`? (25), `max_pickup_seconds`? (600) |
| | `GET /zones`, `DELETE /zones/:name` | |
| | `POST /trials` | `zones`, `seed`, `blocks` (even), `block_minutes`, `settling_minutes`, `batch_seconds`? (10), `starts_at`? (now) |
| | `GET /trials`, `/trials/:id`, `POST /trials/:id/stop` | |
| | `GET /trials/:id/schedule` | Each zone's policy in each block |
| | `GET /trials/:id/results` | The comparison over all of the trial's zones. Takes `?settling_minutes=` |
| | `GET /trials/:id/results/:zone` | The same for one zone, and each of its blocks |
| | `GET /trials/:id/requests` | The record of each request, and how many are `missing`. Takes `?zone=` |
| Rider | `POST /rides` | `pickup` (`lat`, `lon`) |
| | `GET /rides`, `/rides/:id` | `status` is `waiting`, `accepted`, `picked_up`, `canceled` or `unserved` |
| | `POST /rides/:id/move` | `pickup` (`lat`, `lon`). Moves a `waiting` ride within its zone, and returns it. It keeps its place in line. A ride can move five times |
| | `POST /rides/:id/cancel` | |
| Driver | `POST /driver/poll` | `lat`, `lon`. Returns the `offer` that they hold, or null |
| | `POST /offers/:id/accept`, `/decline`, `/pickup` | |
| | `DELETE /driver/shift` | Goes off shift, and gives up any offer |

The lists of rides, trials and records come in pages of 50. `?limit=` asks for up to 200 rides or
trials, or 1,000 records. Every page but the last has a `next`, which you pass as `?from=` to go on.
Those lists and the results answer 400 to a query name that they don't take.

A signed-in write may be retried safely under an `idempotency-key` header. Give each new call a new
key, since a repeated poll doesn't keep a driver available, and a repeated move moves nothing. If
the reply to `/join` is lost, log in. [NOTES.md](NOTES.md) has the finer rules for keys, pages,
dispatch, moves and limits.

## Warnings for economists

- **Don't choose a settling time by the answer that it gives.** Try enough of them and one may favor
  a policy by chance, which `standard_error` doesn't allow for. Report the planned one, and use the
  others only to see whether the finding holds up.
- **Blocks under 10 minutes can favor batching.** A batch has its earliest rider's place in line. So
  one batched rider whom nobody can reach lets the next batched block's riders go ahead of the
  nearest-driver ones in between.
- **Batches don't favor left-over riders, which can flatter batching's mean wait.** A rider who is
  passed over for nearer ones until they're unserved isn't in the mean.
- **Everyone's requests count in a trial,** even those of a stranger who only requests and cancels.
  Records name nobody, so those can't be taken out afterward.
- **A moved ride's wait runs from its request,** and not from the move. Its record doesn't show that
  it moved. An offer that a move withdrew counts in `offers`, but not as `declined` or `lapsed`.
- **Outages count as unserved.** The results don't leave out a time when the server was down, or the
  requests that ran out in it.
- **Outages lengthen recorded waits.** A pickup or a cancellation that had to wait for one to end is
  timed from when it was saved.
- **Waits that span a setting back of the clock read short.** The true time can't be known. A wait
  or a pickup time that would be below zero counts as zero, and the ride still counts as picked up.
  Totals that an earlier release saved stay as they are, even if they're negative.
- **A dismissed economist still knows the seed,** and so the schedule. Stop their running trials.

## Warnings for operators

- **Nobody checks who owns a name, even an email address.** Anyone can join as `dan@example.com`, so
  before you give a name a role, ask the person whether that account is theirs.
- **`/healthz` doesn't show whether saving works.** It says `ok` while a full or failing disk has
  every write refused, so watch for 503 and 507 too. Reads may lag in such an outage, and show a
  ride as open after it has run out.
- **A fast clock deletes data early, for good.** Rides and records that seem old enough go within
  seconds, and putting the clock right doesn't bring them back.
- **Riders at one address share an allowance** of 2,000 new rides, which refills evenly over 24
  hours. Past it, `POST /rides` gets 429 `too_many`. An address is an IPv4 address or a whole IPv6
  /48, so one rider at an office or on a mobile carrier can use up the others' allowance.
  `RIDES_PER_ADDRESS` sets another number.
- **Behind a proxy, set `STET_BEHIND_PROXY`,** or everyone shares the proxy's allowance. Use `https`
  or `http`, as callers reach the proxy, and have it add each caller's address to the end of
  `x-forwarded-for`. For two proxies in a row, use `https,2`. The header is believed only from this
  machine or a private address. If the nearest proxy has a public one, use `https,1,public`, and let
  nobody else reach the port.
- **A stranger with many addresses can fill the store,** and other people's writes then get 507.
  About 255,000 rides fill a server that has `STET_MEMORY=256M`, which is 128 addresses' worth at
  once. Given months, two or three would do, since rides stay for 30 days and records for 365.
- **So can one who joins endlessly.** An address may join 600 times at once and 600 more each hour,
  and members are never deleted.
- **One address can take all 1,000 of a zone's open rides,** until its allowance is spent.
- **A driver whose poll gets 429 `zone_full` stays where they were.** They can get offers there
  until 30 seconds after their last poll that succeeded.
- **Equally near drivers don't take turns,** so the same one may get every offer.
- **You can't always go back to an earlier release.** One from before records were kept can't open
  data that has records, and one from before moves were counted can't open data with a counted move.
- **Records are kept in memory, where 200,000 take about 25 MB.** With that many in a trial, a page
  of the list took under 10 ms, and the results 0.1 s. For the largest trial, of 100 zones and 2,000
  blocks, the results took 0.25 s, and 50 MB more while they were worked out.
- **A large batch holds up other writes.** The largest, of 1,000 riders and 2,000 drivers, did so
  for 0.1 to 0.3 s on four cores.

## What's proved and what's only tested

`stet prove --thorough` checks the proofs, and `stet test --thorough --scripts` runs the tests. The
proofs take the store's library at its word, and cover calls that don't panic. They don't vouch for
data that an earlier release saved. That each route passes the right caller, key and body to the
proved code, and sends its answer as it is, is only tested.

These are the rules that must always hold, as [NOTES.md](NOTES.md) numbers them. "Proved of every
change" covers whatever any route or background job saves, whatever the clock says.

1. **No driver holds two offers.** This is proved of every change. A ride can't be offered to two
   drivers, since it has room for only one offer.
2. **A request keeps the policy and block that it arrived under.** It's proved of every change that
   a request joins its pickup's zone, that one in a trial gets what the schedule gives, and that
   neither that nor the trial's plan is altered, other than by a stop. It's also proved that no zone
   is in two trials at once. That the search for a running trial misses none is only tested.
3. **Riders and drivers can't see the policy.** It's proved that their routes' replies and refusals
   don't depend on policies, trials, results or records. The proof leaves out timing, an offer's
   `expires_at` and which offers are made, from which a driver can work the policy out. Time-outs,
   which rides are on a page of `GET /rides`, and who may use the economists' routes are only
   tested.
4. **A batch is the best there is,** among the drivers whom earlier riders didn't take. This is
   checked on every call, before any offer is made. The search isn't proved, but it's proved that no
   batch beats one that passes the check, and that those offers are the ones saved. Working out a
   pickup's seconds, whether it's in reach and who has passed it up are only tested.
5. **The schedule is balanced and repeatable.** It's proved that each pair of blocks has one of each
   policy. That the seed decides their order, and the balance across zones, are only tested.
6. **The results count each request once, and agree with the records.** It's proved of every change
   that a block's stored counts and total times follow its rides, and that a record has its ride's
   block, status and times for a pickup. It's also proved that a whole trial's results start from
   those counts, unless `?settling_minutes=` is given. Which blocks have settling minutes, a
   record's other fields, and the figures that are sent are only tested, against plain models.
7. **No time is negative.** This is proved of every change to the totals, and a record's times are
   checked whenever they're set.
8. **Each request in a trial gets a record, under the next number.** This is proved of every change.
9. **A record names nobody.** This is only tested.
10. **What has ended stays as it ended.** This is proved of every change, for rides and for records.
    That a crash loses nothing which was acknowledged is only tested, with simulated faults.
11. **A deadline counts from when it passes.** It's proved of every change that a ride which has run
    out can only end as `unserved`, with its wait running to its deadline. So is that a change to a
    ride whose offer lapsed leaves that driver unavailable, unless they've polled since. What the
    caller is told, and when a ride's 10 minutes begin, are only tested.
12. **Moves are limited, and leave no stale offer.** It's proved of every change that a pickup moves
    at most five times, within its zone and while its rider waits, and that no offer outlasts a
    move. It's also proved that a refused move changes no ride, offer or record. That it leaves its
    key unused, and that a driver's answer has to name the offer that they hold, are only tested.
13. **A repeat changes nothing.** It's proved that a poll, going off shift or a move under one of
    its caller's last 20 keys changes nothing. What the repeat is sent is only tested.
14. **Repeating calls can't fill the store,** and an address gets only its allowance. Both are only
    tested.

It's also proved that a `nearest` rider is offered a nearest driver of those whom nobody ahead in
line took or is keeping, and that a batch stays open for its `batch_seconds` unless the clock is set
back. That no rider has two open rides is checked on every change. Take the other rules as only
tested. Most tests run the whole server on a simulated clock, disk and network, and the scripts in
test/ and slow/ run the built one.
