# Ride Dispatch Policy Trials

An HTTP dispatch service that alternates between nearest-driver and batched matching by zone and
time, so that economists can compare the two fairly. NOTES.md has its finer rules.

## Run it

    stet build
    ADMIN_NAME=root ADMIN_PASSWORD='a long password' tmp/main

It listens on `HOST` (127.0.0.1) and `PORT` (8080), and keeps its data in the folder `DATA` (data).
In another shell, this takes one ride through a trial:

```sh
call() { curl -s -X "$2" "127.0.0.1:8080$3" -H "Authorization: Bearer $1" ${4:+--json "$4"}; echo; }
field() { sed -E "s/.*\"$1\":\"([^\"]*)\".*/\1/"; }
enter() { curl -s "127.0.0.1:8080/$1" --json "{\"name\":\"$2\",\"password\":\"a long password\"}" | field token; }
root=$(enter login root) ann=$(enter join ann) dan=$(enter join dan)

call $root PUT /members/dan/role '{"role":"driver"}'
call $root POST /zones '{"name":"soho","area":{"south":51.50,"west":-0.15,"north":51.52,"east":-0.12}}'
trial=$(call $root POST /trials '{"zones":["soho"],"seed":7,"blocks":48,"block_minutes":30,
  "settling_minutes":0,"batch_seconds":3}' | field id)

call $dan POST /driver/poll '{"lat":51.510,"lon":-0.14}'
call $ann POST /rides '{"pickup":{"lat":51.513,"lon":-0.13}}'
sleep 4
offer=$(call $dan POST /driver/poll '{"lat":51.510,"lon":-0.14}' | field id)
call $dan POST /offers/$offer/accept
call $dan POST /offers/$offer/pickup
call $root GET /trials/$trial/results
call $root GET /trials/$trial/requests
```

Whoever runs it should know that:
- **`/healthz` doesn't show whether saving works.** It says `ok` while a full or failing disk has
  every write refused, so watch for 503 and 507 too. Reads may lag in such an outage, and show a
  ride as open after it has run out.
- **A fast clock deletes data early, for good.** Rides and records that seem old enough go within
  seconds, and putting the clock right doesn't bring them back.

## Strangers and proxies

**Nobody checks who owns a name, even an email address.** Anyone can join as `dan@example.com`, so
before you give a name a role, ask the person whether that account is theirs.

Each address has an allowance of new rides, which all of its accounts share: **2,000 at once,
refilling evenly over 24 hours.** Past it, `POST /rides` gets 429 `too_many`. A refused request uses
none, and a keyed repeat still gets its first reply. A restart refills every allowance.
`RIDES_PER_ADDRESS` sets another number, and the server won't start unless it's a positive integer.

As for joining, an address is an IPv4 address or a whole IPv6 /48. An office or a mobile carrier can
put many riders behind one, and any of them can use up the others' allowance.

**Behind a proxy, set `STET_BEHIND_PROXY`,** or everyone shares the proxy's allowance. Use `https`
or `http`, as callers reach the proxy, and have it add each caller's address to the end of
`x-forwarded-for`. For two proxies in a row, use `https,2`. The header is believed only from this
machine or a private address. If the nearest proxy has a public one, use `https,1,public`, and let
nobody else reach the port.

A stranger can still fill the store, and other people's writes then get 507:
- **With many addresses.** Each has its own allowance. About 255,000 rides fill a server that has
  `STET_MEMORY=256M`, which is 128 addresses' worth at once. Given months, two or three would do,
  since rides stay for 30 days and records for 365.
- **By joining endlessly.** An address may join 600 times at once and 600 more each hour, and
  members are never deleted.

Even one address can take all 1,000 of a zone's open rides, until its allowance is spent.

## Routes

Bodies are JSON, and a `?` marks a field that may be left out. An error is `{"error", "message"}`.
The lists of rides, trials and records take `?limit=`, and `?from=` with the last page's `next`. A
page has up to 200 rides or trials, or 1,000 records.
- An empty `from` is the first page. A real one still works after a restart, or its item's deletion.
- One that's damaged, from another list, or from a release that didn't check them gets 400. Each
  rider's rides are a list of their own, as are each trial's records, and each `?zone=` of them.
- On those lists and both routes for results, a query name that the route doesn't take gets 400.

A signed-in write may be retried safely under an `idempotency-key` header. If the reply to `/join`
is lost, log in.
- Polling and going off shift each remember a driver's **last 20 keys** that succeeded, even across
  a restart. A repeat under one of those changes nothing: a poll gets 200 with the offer that the
  driver holds now, or null, and going off shift gets 204. An older key runs again. Give each new
  poll a new key, since a repeat doesn't keep a driver available.
- Moving a pickup remembers a rider's **last 20 keys** in the same way. A repeat for the same ride
  changes nothing, and gets 200 with the ride as it is now. Give each new move a new key.
- Canceling and accepting ignore the key, and just run again.

| Who | Route | Body, or what it does |
|-|-|-|
| Anyone | `POST /join`, `/login` | `name`, `password`. Returns a bearer `token`. Everyone joins as a rider |
| Signed in | `POST /logout` | |
| Admin | `PUT /members/:name/role` | `role`: `rider`, `driver`, `economist` or `admin`. Not their own |
| Economist or admin | `POST /zones` | `name`, `area` (`south`, `west`, `north`, `east`), `speed_kmh`? (25), `max_pickup_seconds`? (600) |
| | `GET /zones`, `DELETE /zones/:name` | |
| | `POST /trials` | `zones`, `seed`, `blocks` (even), `block_minutes`, `settling_minutes`, `batch_seconds`? (10), `starts_at`? (now) |
| | `GET /trials`, `/trials/:id`, `POST /trials/:id/stop` | |
| | `GET /trials/:id/schedule` | Each zone's policy in each block |
| | `GET /trials/:id/results` | The comparison over all of the trial's zones. Takes `?settling_minutes=` |
| | `GET /trials/:id/results/:zone` | The same for one zone, and each of its blocks |
| | `GET /trials/:id/requests` | The record of each request, and how many are `missing`. Takes `?zone=` |
| Rider | `POST /rides` | `pickup` (`lat`, `lon`) |
| | `GET /rides`, `/rides/:id` | `status` is `waiting`, `accepted`, `picked_up`, `canceled` or `unserved` |
| | `POST /rides/:id/move` | `pickup` (`lat`, `lon`). Moves a `waiting` ride within its zone, and returns it. It keeps its place in line. A ride can move five times |
| | `POST /rides/:id/cancel` | |
| Driver | `POST /driver/poll` | `lat`, `lon`. Returns the `offer` that they hold, or null |
| | `POST /offers/:id/accept`, `/decline`, `/pickup` | |
| | `DELETE /driver/shift` | Goes off shift, and gives up any offer |

A move gets the first of these refusals that applies: 403 for a member who isn't a rider, 400 for a
bad point, 404 for an unknown ride or someone else's, 409 `has_driver` or `ended`, 422
`outside_zone`, and 429 `too_many_moves` for a sixth. A keyed repeat, or a move to the same point,
doesn't count and still gets 200. Releases from before moves were counted can't open data that has
a counted move.

A deadline counts from when it passes, even if an outage kept the server from noticing. Canceling or
moving a ride that has run out gets 409 `ended`.

A poll that's refused for a full zone, with 429 `zone_full`, leaves the driver where they were. They
can get offers there until 30 seconds after their last poll that succeeded. Equally near drivers
don't take turns, so the same one may get every offer.

## Reading the results

Blocks come in pairs. In each pair a zone gets one block of each policy, in an order that's drawn
from the seed, and at any moment the zones are split as evenly as they can be between the two.

- A request counts in the block where it arrived. One that arrived in the settling minutes counts
  only in `left_out`.
- `mean_wait_seconds` runs from request to pickup, so it includes the wait for a batch.
  `mean_pickup_seconds` runs from the driver's acceptance. Both cover only those who were picked
  up, so read them beside `cancel_rate` and `unserved_rate`.
- `median_wait_seconds` and `p90_wait_seconds` cover the same riders as the mean. Of their n waits,
  shortest first, they're those at n/2 and 9n/10, rounded up. Both are null if there are none, or if
  any of those riders' requests has no record.
- `nearest` and `batched` pool all the requests so far. `batched_minus_nearest` is the mean
  difference within pairs of blocks, so a negative wait favors batching. It uses the pairs that have
  run in full, have no open rides, and have that measure in both blocks. Its `standard_error` takes
  the pairs as independent.
- `?settling_minutes=`, from 0 to one less than `block_minutes`, gives every figure as if the trial
  had been planned with that number. It saves nothing. If any request in the route's zones has no
  record, it gets 409 `records_missing`.

Economists should beware of these:
- **Don't choose a settling time by the answer that it gives.** Try enough of them and one may favor
  a policy by chance, which `standard_error` doesn't allow for. Report the planned one, and use the
  others only to see whether the finding holds up.
- **Blocks under 10 minutes can favor batching.** A batch has its earliest rider's place in line. So
  one batched rider whom nobody can reach lets the next batched block's riders go ahead of the
  nearest-driver ones in between.
- **Batches don't favor left-over riders, which can flatter batching's mean wait.** A rider who is
  passed over for nearer ones until they're unserved isn't in the mean.
- **Everyone's requests count in a trial,** even those of a stranger who only requests and cancels.
  Records name nobody, so those can't be taken out afterward.
- **A moved ride's wait runs from its request,** and not from the move. Its record doesn't show that
  it moved. An offer that a move withdrew counts in `offers`, but not as `declined` or `lapsed`.
- **Outages count as unserved.** The results don't leave out a time when the server was down, or the
  requests that ran out in it.
- **Outages lengthen recorded waits.** A pickup or a cancellation that had to wait for one to end is
  timed from when it was saved.
- **Waits that span a setting back of the clock read short.** The true time can't be known. A wait
  or a pickup time that would be below zero counts as zero, and the ride still counts as picked up.
  Totals that an earlier release saved stay as they are, even if they're negative.
- **A dismissed economist still knows the seed,** and so the schedule. Stop their running trials.

## Records

Each request that arrives in a trial gets a record at once. It has no rider, driver, ride id or
pickup point.

| Field | What it is |
|-|-|
| `number` | 1, 2, 3 and so on, in order of arrival in that trial |
| `zone`, `block`, `policy`, `requested_at` | Where and when it arrived |
| `seconds_since_switch` | From its zone's latest change of policy, or the trial's start, to its arrival |
| `left_out` | Whether it arrived in the planned settling minutes |
| `status` | As its rider sees it |
| `wait_seconds` | From the request to its pickup, its cancellation or its running out. Null while it's open |
| `pickup_seconds` | From the last driver's acceptance to the pickup. Null without one |
| `had_driver` | Whether it's `accepted`, or was just before it ended |
| `offers` | How many were made for it |
| `declined` | How many a driver gave up, by declining, going off shift or a change of role |
| `lapsed` | How many ran out unanswered |

A record is deleted 365 days after its ride ended, and then counts as `missing`. So do requests from
before records were kept. Releases from before then can't open data that has records.

Records are kept in memory, where **200,000 take about 25 MB.** With that many in a trial, a page of
the list took under 10 ms, and the results 0.1 s. For the largest trial, of 100 zones and 2,000
blocks, the results took 0.25 s, and 50 MB more while they were worked out.

## What's proved, checked and tested

The proofs take the store's library at its word, and cover calls that don't panic. Those under the
first heading cover every change that's saved. The others cover the functions that do the work. That
each route calls its function with the right caller, key and body, and sends the answer as it is, is
only tested.

A *tally* is the stored counts and total times of one zone's block, which the results are worked out
from. A *round* is one try at matching a zone's waiting riders with its free drivers.

**Proved of every route and job,** whatever the clock says
- No driver holds two offers, and no zone is in two trials at once. These hold of a new server, and
  every change keeps them true.
- A new request is saved in the zone that has its pickup. If it's saved in a trial, it has the
  block, the policy, the settling flag and the batch time that the trial gives that zone at that
  moment. It's saved outside a trial only if the search for a running one finds none. That the
  search misses none, and which blocks have settling minutes, are only tested.
- Nothing changes a request's policy, block or time of arrival, edits a ride that has ended, or
  changes a trial's plan other than by stopping it.
- A pickup moves only within its ride's zone, and only while its rider sees `waiting`. No offer
  outlasts a move, and a ride is accepted only under the offer that it has. That an answer has to
  come from that offer's driver, and name that offer, is only tested. That check is what stops a
  late answer to a withdrawn offer from accepting the new pickup.
- No ride's pickup moves more than five times, not counting moves under an earlier release.
- Once a ride has run out, the only change that can be saved ends it as `unserved` where it is, with
  its record's wait running to its deadline. What the caller is told is only tested, as is when a
  ride's 10 minutes begin.
- A change to a ride whose offer has lapsed leaves that driver unavailable, unless they've polled
  since the lapse.
- The tallies change only along with the rides. Each request in a trial is counted once, in its own
  trial, zone and block: as left out if it arrived in the settling minutes, and otherwise under its
  status, with its wait and pickup time. Deleting a ride leaves its tally as it was. This is proved
  of each change, so it doesn't vouch for tallies that an earlier release saved.
- No ride adds a negative wait or pickup time to a tally.
- A new request in a trial gets a new record, under the number after that trial's last, and no
  change takes a number back.
- A record is added or edited only along with its ride. It then has the ride's zone, block, policy,
  time of arrival, settling flag and status, and after a pickup, the same wait and pickup time as
  the tallies count. A record that has ended never changes, and an open one is never deleted. Its
  other fields, a canceled ride's wait, and when it's deleted are only tested.

**Proved of dispatch**
- A round takes all of its zone's waiting riders, in order of their ids, and all of its free
  drivers. It saves each offer that it plans on that rider's request, for that driver, and changes
  no other ride. That the ids are in order of arrival, and that rounds come when they should, are
  only tested.
- Each offer is for a driver who is in reach and isn't listed as having passed that ride up, and
  nobody is in two. Keeping that list is only tested. So is working out a pickup's seconds, and
  whether they're within the zone's `max_pickup_seconds`, which is what "in reach" means.
- A nearest-driver rider gets a nearest driver of those whom nobody ahead in line took or is
  keeping, if there's one in reach. An open batch keeps just the drivers that it would use if it
  closed.
- A batched rider is offered only by a round that closes the batch. A round does that once
  `batch_seconds` have passed since the batch's longest wait began, and since the last batch closed,
  or if the clock was set back to before either. Remembering when the last one closed is only
  tested. Setting the clock back can also start a wait over.
- Each pair of a zone's blocks has one of each policy. That the seed decides their order is only
  tested.
- Once a ride or a shift has been timed out, it's no longer overdue. What the ride becomes is only
  tested.
- If a round schedules another for its zone, that one is due within a second.
- After the clock is set back, a search finds any round, unanswered offer, waiting rider or shift
  that now seems to be in the future. If there's none, it changes none of them. That it runs every
  second, and starts over those that it finds, is only tested.

**Proved of moves**
- A move that's carried out is of the caller's own ride. It gives that ride the new pickup, leaves
  the end of its 10 minutes alone, and changes no other ride.
- A move that's refused, or is to the point that the ride already has, changes no ride, offer or
  record.
- The rest is only tested: which moves get which refusal, and that any other move is carried out
  unless it's a repeat. So is that a move which withdraws an offer after the 10 minutes ends the
  ride, and that a move lets every driver be asked again and doesn't put off a batch.

**Proved of retries,** for a poll, going off shift and a move
- A call under one of the caller's remembered keys for that route changes nothing, and such a poll
  isn't refused for a full zone. What a repeat is sent is only tested.
- A call that succeeds under a new key has it remembered. Remembering a key keeps exactly the last
  20, and disturbs no other member's or route's keys. That a refusal leaves its key unused is only
  tested.

**Proved of what's sent**
- On the riders' and drivers' routes, a reply or a refusal is the same whatever the trials, the
  tallies, the records and a request's policy are. None of those calls leaves a policy where a later
  one could show it. That riders and drivers are kept out of the economists' routes is only tested.
- That proof doesn't cover timing, an offer's `expires_at` or which offers are made, since a policy
  decides those. A driver can work the policy out from them, which is accepted. Nor does it cover
  time-outs, including the late ones that a new request runs first.
- For `GET /rides`, it's only proved that each item is the caller's own ride, shown without regard
  to its policy. Which ones are on a page is only tested.
- A rider's view of a ride doesn't change when it's offered, or when that offer is declined.
- Without `?settling_minutes=`, a whole trial's results start from each zone's tally for each block,
  under the policy that the zone had then. Which pairs are finished, the means, percentiles, rates
  and differences, and the results for a single zone are only tested.
- With `?settling_minutes=`, a request is left out exactly when a trial that was planned with that
  number would have left it out. This is proved of its record as it's first saved. That later edits
  keep it true, and adding the records up, are only tested.

**Checked on every call**
- A batch serves as many riders as possible, with the least total pickup seconds, from the drivers
  that riders ahead of it in line didn't take. The search isn't proved, but its answer is checked
  before any offer is made. It's proved that no batch beats one that passes, and that the round's
  offers are that batch.
- No rider has two open rides. The store refuses any such change, as it would a driver's second
  offer.
- A change to a ride that has a number is refused if its record is gone, or had stopped matching it.

**Only tested**
- Batches against brute force, the balance across zones, deadlines, roles and quotas, and that zones
  don't overlap.
- Every figure in the results, against a diary of trips in three zones and three trials, by the
  planned settling time and three others, and their counts against a ledger of what riders saw.
- Each block's counts, means and percentiles against its records, after each step of generated runs
  that include crashes.
- That an address gets its allowance and no more, against a plain count through generated runs, and
  with racing callers and a failing disk. test/stranger.stet tries 400 names on the built server.
- That each call by a rider or a driver that writes, and a change of role, gets the same status and
  leaves the same record just after an outage as it would without one.
- Giving a role to odd names, and refusing unknown query names, another list's cursor and one with a
  slip at any character.
- The list of records, `missing`, that a record names nobody, and starting on the previous release's
  data.
- That a rider and a driver are sent the same bytes under either policy, from the request through an
  offer to a pickup, a move, a decline, a lapse or a cancellation. The scene has both offers made at
  one time.
- That a call which a rider or a driver repeats doesn't store more each time, and that a repeat of
  any of a driver's recent calls changes nothing, whatever came between.
- That setting the clock back, by anything from a second to 400 days, delays an offer or a lapse by
  at most 65 seconds. The clock in these tests is simulated.
- Callers who race, and crashes and disk faults.
- The built server, by test/run.stet. slow/full_size.stet runs the largest batch, of 1,000 riders
  and 2,000 drivers, which held up other writes for 0.1 to 0.3 s on four cores. All of those riders
  then move, which took 0.15 s in all.
  test/many_records.stet times the reads of 200,000 records, which it writes straight to the store.
