# Reviews

## 2027-01-08, after "Let a waiting rider move their pickup"
I found one bug, which is older than moves, and none in moving itself.

### What I tried
All of it was on the built server, in real time.
- Moves by each role and by a stranger, with bad bodies and ids, to each kind of zone edge, from 0
  to -0, under repeated keys, and just before and after the 10 minutes under both policies.
- 16 riders and 8 drivers who requested, moved, canceled, declined and picked up at once through a
  switch and 8 kills. All 1,467 rides matched what their callers were told, and the results matched
  my own sums of the records. Every pickup was at the point that its driver had been offered.
- A zone with 1,000 riders and 2,000 drivers, with moves flooding in as its batch closed, and then a
  kill. No driver or ride was in two offers, and every offer survived.
- Extreme seeds and start times, paging across a restart, changes of role, and the staff's routes
  called by riders and drivers.

I didn't try setting the clock back, disk faults, or the 30-day and 365-day deletions.

### Bug: a stranger can fill the store, and other people's calls then get 507
- **Input:** Start with `STET_MEMORY=256M`, and a zone that's in a trial. From one address,
  `POST /join` under 400 names. As each of them, repeat `POST /rides` and its cancellation 1,000
  times, with no idempotency keys.
- **Right answer:** The stranger is refused before the store is full, and everyone else is still
  served. Rule 8 in NOTES.md says that nobody can fill the store by repeating calls.
- **What it did:** The stranger never got a 429. The store was full after 135 seconds and about
  255,000 rides. Another rider's `POST /rides` and a driver's `POST /driver/poll`, both in another
  zone, then got 507 `memory`. It did that in both runs.
- **How far it goes:** Nothing was lost, and those two calls worked 20 seconds after the stranger
  stopped. But the store was still close to full after a restart, since the rides stay for 30 days
  and their records for 365. I lowered the memory to save time. The server library allows one
  address 600 sign-ups an hour, so by my estimate each further GB would hold out for two or three
  hours.

### For the owner to decide
Each of these is as the ticket, README.md or NOTES.md has it, but could hurt someone.
1. **Should a stranger's requests count in a trial?** In the bug above, all of them did, and
   `nearest` showed a `cancel_rate` of 1. Records name nobody, so economists can't take one person's
   requests out afterward. Even one account may add 1,000 cancellations.
2. **Should moves be capped?** Nothing limits them, and that had three effects.
   - **One rider can tie up a driver.** Ann moved by a centimeter every 5 seconds, which withdrew
     the only driver's offer each time and got her a new one. The driver never answered, and none of
     the 121 offers lapsed. Bo, who requested after her from where the driver stood, got no offer
     and ended `unserved`. Declining doesn't free a driver, since the next move asks them again.
   - **One rider can slow every zone.** With 999 riders in an open batch, 2,000 drivers and one
     nearest-driver rider behind them, one rider moved in a loop. The median poll in another zone
     went from 1 ms to 240 ms.
   - **A driver's keyed declines are no longer limited by the number of rides.** One ride was moved
     and declined 21,793 times in 4 minutes, which left 6 MB of keys on disk. The library's limit is
     100,000 keys a day for each caller.
3. **Should a batch favor a rider who was left over?** With one driver, a rider 32 seconds away was
   left out of 29 batches in a row for newcomers 16 seconds away, and ended `unserved`. SPEC.md asks
   for the least pickup seconds, and nearest-driver matching would have served her first. Her wait
   isn't in `mean_wait_seconds`, so this flatters batching unless it's read beside `unserved_rate`.
4. **Should a move under a used key, but to another point, be refused?** It gets 200 and doesn't
   move the pickup, even if the point is outside the zone. An app that reuses a key and reads only
   the status would leave its rider waiting in the wrong place. `POST /rides` gives 409
   `key_reused`.

## 2027-01-08, a second review of the same code
I looked where the one above didn't, and found two more bugs. I didn't try its bug again.

### What I tried
On the built server, in real time:
- Odd names for members and zones, replacing an admin, odd keys, cursors and query strings, staff's
  repeats after a later change, back-to-back trials, and README.md's example.
- An outage of over 11 minutes with 1 to 3,000 open rides, while riders kept trying to cancel.
- Each data file cut short, altered or removed, the folder linked or replaced while in use, and two
  servers on one folder. It kept every request, or refused to start or to write.
- Going from the release before moves to this one and back, with an offer out and a moved ride.
- Batches of 1,000 riders in six hard layouts, which held up other writes for under 0.2 s, and 1,000
  zones with 9,991 trials. The schedules of 300 seeds all differed, and split the zones evenly.

In scenes that I didn't commit, with a simulated clock and disk:
- A full disk and a failing one for 12 minutes, with rides under way, and then a power cut.
- Each side of the 30-day and 365-day deletions.
- The clock set back while the server was down and then a move, set back into a stopped trial whose
  zone had been deleted and added again, and set forward and put right.

### Bug 1: a member who joins under an email address can never be given a role
- **Input:** `POST /join` with the name `dan@example.com`. As the admin,
  `PUT /members/dan@example.com/role` with `{"role":"driver"}`.
- **Right answer:** 200, and Dan can then poll. NOTES.md says that an admin may change any role but
  their own, and no page rules out such a name. If it isn't allowed, joining should refuse it.
- **What it did:** Dan joined, logged in and requested a ride, but the admin got 404 `not_found`, as
  if he didn't exist, and his poll got 403. It was the same for every role. `%40` for the `@`, his
  member id for his name, and a restart didn't help.
- **How far it goes:** `dan@home`, `dan@` and `d@n` got 404 too, though `@dan` worked. No route
  changes a name, so such a driver or economist has to join again under another. An `ADMIN_NAME`
  that's an address isn't affected, and that admin could be dismissed.

### Bug 2: a request that ran out in an outage can be counted as canceled
- **Input:** In a trial with no drivers, 300 riders request. Kill the server, and start it again
  11.5 minutes later. Meanwhile 100 of them try `POST /rides/:id/cancel` once a second until they
  get a reply.
- **Right answer:** Each gets 409 `ended`, and all 300 are `unserved` with `wait_seconds` 600.
  NOTES.md says that a request that runs out in an outage counts as unserved, and both it and the
  ticket say that its wait runs to its deadline.
- **What it did:** In one run of three, 2 riders got 200. Their records were `canceled` with
  `wait_seconds` 690, and the results counted them as cancellations. With 3,000 open rides it
  happened in all three runs, to 5 to 8 of the 100.
- **How far it goes:** Only a cancellation in the first moments after the outage gets through, and
  none did with 1 or 20 open rides. A scene shows it with one rider: request,
  `set_disk_fault(:full)`, wait 12 minutes, `set_disk_fault(:ok)` and cancel at once. That gave 200
  and a wait of 720, while canceling 200 ms later gave 409.

### For the owner to decide
I saw each of these happen. None breaks a written rule for certain.
1. **Should `/healthz` fail when nothing can be saved?** It gave 200 `ok` while polls, pickups, moves
   and cancellations got 503 or 507 on a bad disk, and while requests got 503 after the data folder
   was replaced. A monitor wouldn't notice that dispatch had stopped. A rider still saw `waiting`
   12 minutes after his request.
2. **Should a clock that's briefly fast delete records for good?** With the clock 366 days ahead for
   3 seconds, a running trial lost its finished record, and the rider lost her past ride. Once the
   clock was right, that policy's median and p90 were null, and `?settling_minutes=` got 409.
3. **Should a pickup that's reported late because of an outage count in the means?** One that was
   refused 30 seconds after its request, and sent again when the disk recovered, had `wait_seconds`
   753. README.md warns that outages count as unserved, but not that they lengthen the waits.
4. **Should a driver who crosses into a full zone stay available where they were?** Dan's poll there
   got 429. He was then offered a ride in the zone that he'd left, timed from his old position,
   ahead of a driver who was really there. NOTES.md says that a driver serves only the zone that
   they're in, but also that a poll makes them available for 30 seconds.
5. **Should drivers at one rank take turns?** Of three who kept polling from the same point, the one
   who had joined first got all 20 nearest-driver offers.
6. **Should a bad cursor or an unknown query name be refused?** A `?from=` that was cut short got the
   first page of records again, so an export could count them twice. `?settling_minute=3` and
   `?zone=` on a trial's results got 200, though that route takes neither. An unknown name in a body
   gets 400.
