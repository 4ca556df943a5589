# Reviews

## 2027-01-08, after "Let a waiting rider move their pickup"
I found one bug, which is older than moves, and none in moving itself.

### What I tried
All of it was on the built server, in real time.
- Moves by each role and by a stranger, with bad bodies and ids, to each kind of zone edge, from 0
  to -0, under repeated keys, and just before and after the 10 minutes under both policies.
- 16 riders and 8 drivers who requested, moved, canceled, declined and picked up at once through a
  switch and 8 kills. All 1,467 rides matched what their callers were told, and the results matched
  my own sums of the records. Every pickup was at the point that its driver had been offered.
- A zone with 1,000 riders and 2,000 drivers, with moves flooding in as its batch closed, and then a
  kill. No driver or ride was in two offers, and every offer survived.
- Extreme seeds and start times, paging across a restart, changes of role, and the staff's routes
  called by riders and drivers.

I didn't try setting the clock back, disk faults, or the 30-day and 365-day deletions.

### Bug: a stranger can fill the store, and other people's calls then get 507
- **Input:** Start with `STET_MEMORY=256M`, and a zone that's in a trial. From one address,
  `POST /join` under 400 names. As each of them, repeat `POST /rides` and its cancellation 1,000
  times, with no idempotency keys.
- **Right answer:** The stranger is refused before the store is full, and everyone else is still
  served. Rule 8 in NOTES.md says that nobody can fill the store by repeating calls.
- **What it did:** The stranger never got a 429. The store was full after 135 seconds and about
  255,000 rides. Another rider's `POST /rides` and a driver's `POST /driver/poll`, both in another
  zone, then got 507 `memory`. It did that in both runs.
- **How far it goes:** Nothing was lost, and those two calls worked 20 seconds after the stranger
  stopped. But the store was still close to full after a restart, since the rides stay for 30 days
  and their records for 365. I lowered the memory to save time. The server library allows one
  address 600 sign-ups an hour, so by my estimate each further GB would hold out for two or three
  hours.

### For the owner to decide
Each of these is as the ticket, README.md or NOTES.md has it, but could hurt someone.
1. **Should a stranger's requests count in a trial?** In the bug above, all of them did, and
   `nearest` showed a `cancel_rate` of 1. Records name nobody, so economists can't take one person's
   requests out afterward. Even one account may add 1,000 cancellations.
2. **Should moves be capped?** Nothing limits them, and that had three effects.
   - **One rider can tie up a driver.** Ann moved by a centimeter every 5 seconds, which withdrew
     the only driver's offer each time and got her a new one. The driver never answered, and none of
     the 121 offers lapsed. Bo, who requested after her from where the driver stood, got no offer
     and ended `unserved`. Declining doesn't free a driver, since the next move asks them again.
   - **One rider can slow every zone.** With 999 riders in an open batch, 2,000 drivers and one
     nearest-driver rider behind them, one rider moved in a loop. The median poll in another zone
     went from 1 ms to 240 ms.
   - **A driver's keyed declines are no longer limited by the number of rides.** One ride was moved
     and declined 21,793 times in 4 minutes, which left 6 MB of keys on disk. The library's limit is
     100,000 keys a day for each caller.
3. **Should a batch favor a rider who was left over?** With one driver, a rider 32 seconds away was
   left out of 29 batches in a row for newcomers 16 seconds away, and ended `unserved`. SPEC.md asks
   for the least pickup seconds, and nearest-driver matching would have served her first. Her wait
   isn't in `mean_wait_seconds`, so this flatters batching unless it's read beside `unserved_rate`.
4. **Should a move under a used key, but to another point, be refused?** It gets 200 and doesn't
   move the pickup, even if the point is outside the zone. An app that reuses a key and reads only
   the status would leave its rider waiting in the wrong place. `POST /rides` gives 409
   `key_reused`.
