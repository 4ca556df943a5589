# Notes

## Rules that must always hold
README.md says what checks each of these, under the same number.

1. Whatever the clock does, no driver holds two offers at once, and no request is offered to two
   drivers at once.
2. A request gets the policy and the block that its zone's schedule gives when it arrives, and keeps
   them whatever the clock does.
3. No reply shows a rider or a driver a request's policy, the schedule, the results or anything from
   the records. It's accepted that the timing of offers gives the policy away, so nearest-driver
   offers aren't delayed to hide it.
4. A batch serves as many riders as possible, with the least total pickup seconds.
5. Each zone gets as many blocks of one policy as of the other, and the same seed always gives the
   same schedule.
6. The results count each request once, in the block where it arrived, unless it arrived in the
   settling minutes after a switch. Where no record is missing, every count, mean and percentile of
   a block is what its records give, at every moment and after a crash.
7. No ride adds a negative wait or pickup time to the results, and no record has a negative time.
8. Each request that arrives in a trial gets one record at once, under that trial's next number. A
   number is never changed or reused.
9. A record holds no rider, driver, ride id or place finer than its zone.
10. A ride that has ended stays as it ended, and nothing that was acknowledged is lost in a crash.
11. A deadline counts from when it passes, even in an outage, for a change of role and for every
    call by a rider or a driver that writes. So a ride that has run out ends as `unserved`, with its
    wait running to its deadline, whatever call comes next. It doesn't stand in a new request's way,
    and an offer whose time is up has `lapsed`, so no poll shows it. Only reads, deleting a zone,
    and a request that comes while nothing can be saved go by what the server has noticed.
12. No ride moves more than five times, and a refused move changes nothing. A driver can only accept
    an offer that was made for the pickup which the ride has now.
13. A repeat of a driver's recent keyed poll or going off shift changes nothing.
14. Nobody can fill the store by repeating calls, other than by joining endlessly or calling from
    many addresses. While the server runs, no address gets more new rides than its allowance.

## Other rules
**People**
- A member has one role. Economists and admins can't ride or drive, since they can see the schedule.
- An admin may change any role but their own, including another admin's. If no admin can be reached
  or trusted, start the server with a new `ADMIN_NAME` to add one.
- A change of role cancels the member's open ride, and gives up any offer that they hold. A
  request, a move or a poll of theirs that it overtakes gets 403.

**Zones and trials**
- Zones don't overlap or cross the 180th meridian. One has its south and west edges, but not the
  other two.
- A zone can't be edited. It can be deleted when it has no open ride and no unfinished trial.
- A zone is in one trial at a time. Outside a trial it uses the nearest driver, and nothing's
  counted.
- A trial starts within the coming year, and never in the past. Once it's stopped, new requests are
  outside it, and the earlier ones carry on and are counted.
- A schedule depends on the seed and on the set of zones, but not on the order they're listed in.

**Dispatch**
- A request outside every zone gets 422, and a rider's second open request gets 409.
- Pickup seconds are the straight-line distance, at the zone's speed.
- A driver serves only the zone that they're in, even if a rider across its border is closer.
- Nearest-driver requests choose in order of arrival. While any wait, they're tried every second.
- A batch closes `batch_seconds` after the first of its remaining riders began to wait. Those who
  are left over go into the next one. Between equally good batches, either may be chosen, so it may
  be the earlier rider who is left over.
- While both policies have riders waiting, as after a switch, earlier arrivals go first. A batch has
  its earliest rider's place in line, and isn't split. The drivers it would use aren't offered to
  later nearest-driver requests.
- Nobody is offered a pickup that would take longer than the zone's `max_pickup_seconds`.
- A poll makes a driver available for 30 seconds. A pickup ends that, so a driver's app shouldn't
  poll again until the passenger has been dropped off.
- A driver who lets an offer lapse gets no more until they next poll.
- A driver holds an accepted offer until the pickup, and may still decline it. An offer that has
  lapsed, or whose rider has canceled, gets 404.
- A ride that's declined or lapses keeps its place in line, and isn't offered to that driver again
  unless its pickup moves.
- A rider sees `waiting` until a driver accepts, and is never told about offers.
- A request's 10 minutes start over when a driver backs out after accepting. An offer that's out
  when they end still gets its 15 seconds. A move in that time gets 200, and ends the ride as
  `unserved`.
- Canceling a ride that has run out or been picked up gets 409 `ended`.
- A ride is deleted 30 days after it ends, and the results keep their counts. If it ran out in an
  outage, those 30 days and its record's 365 run from the end of the outage.

**Moving a pickup**
- A moved ride is matched as a new request from that point would be. It keeps its policy, its place
  in line and the end of its 10 minutes, and its wait still runs from its request.
- A move withdraws an unanswered offer. Its driver is free again, and answering it gets 404.
- A move doesn't put off an open batch. A batched ride whose offer it withdraws waits for another
  batch, as after a decline.
- A move gets the first of these refusals that applies: 403 for a member who isn't a rider, 400 for
  a bad point, 404 for an unknown ride or someone else's, 409 `has_driver` or `ended`, 422
  `outside_zone`, and 429 `too_many_moves` for a sixth. A ride that has run out counts as ended.
- Only a move that changes the pickup counts toward the five, and nothing gives one back. One to the
  point that a waiting ride already has gets 200, and changes nothing about the ride. A ride from
  before moves were counted starts with all five.

**Idempotency keys**
- Polling, going off shift and moving each remember a member's last 20 keys that succeeded, and an
  older key runs again. These keys don't expire, and outlast a restart and a change of role. A
  repeat doesn't make its key more recent, and an empty key is no key.
- A call under one of them is a repeat even if its point differs, or the first move went nowhere,
  but a move's key holds only for its own ride. A repeat changes nothing. A poll gets 200 with the
  offer that the driver holds now, going off shift gets 204, and a move gets 200 with the ride as it
  is now.
- Canceling and accepting ignore the key, and just run again.
- A repeated request gets its first reply, and another pickup under its key gets 409 `key_reused`.

**Records**
- Requests from before records were kept have none, even if they were still open.
- An offer that a cancellation or a move cuts short within its 15 seconds is neither `lapsed` nor
  `declined`, and nor is one whose driver accepted and never came.

**Pages and queries**
- An empty `from` is the first page. A real one still works after a restart, or its item's deletion.
- One that's damaged, from another list, or from a release that didn't check them gets 400. Each
  rider's rides are a list of their own, as are each trial's records, and each `?zone=` of them.
- An empty `?settling_minutes=` gets 400, and an empty `?zone=` gets 404.
- An unknown query name gets its 400 before any 404. A bad `from` gets its 400 after.

**When the clock is set back**
- However far it goes, a waiting rider's offer, or an unanswered offer's lapse, is at most 65
  seconds late.
- Through a step of up to a minute, the server's time stands still. After a longer one, an
  unanswered offer's 15 seconds and a driver's 30 start over, and an open batch starts over or
  closes early.
- Other deadlines follow the clock, such as a request's 10 minutes and an accepted ride's pickup. So
  do trials: a new request joins the block that the clock then shows, even in a trial that had ended
  or been stopped.
- After a step of over 30 days, people have to log in again.

**Limits**
- A zone has up to 1,000 open rides and 2,000 available drivers, and a rider has up to 1,000 rides
  that haven't been deleted yet. One more gets 429.
- A driver who holds an offer is still shown it when they poll from a full zone, or from outside
  every zone, though neither poll makes them available.
- An address's allowance is a request's last check, so any other refusal comes first. A refused
  request uses none, and a keyed repeat still gets its first reply. A restart refills it, but
  setting the clock neither refills it nor holds it back.
- The server won't start with a `RIDES_PER_ADDRESS` that isn't a positive integer.
- There are up to 1,000 zones and 10,000 trials. A trial has up to 100 zones, and 2,000 blocks of up
  to a week each. A batch waits up to 60 seconds, and a zone's longest pickup is up to an hour.
- Trials are never deleted, so those that have ended count toward the limit.
