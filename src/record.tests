import ./geo { Point }
import ./ride { Offer, Status }

const offer = Offer { id: "o", driver: "dan", pickup_seconds: 40 }
const offered = Status.offered(offer)
const accepted = Status.accepted(offer)

// Its blocks are nearest, batched, batched and nearest.
const plan = Trial {
  zones: ["town"],
  starts_at: Moment.epoch(),
  blocks: 4,
  block_minutes: 30,
  settling_minutes: 5,
  batch_seconds: 10,
  seed: 2,
}

fn arrival_in(trial: Trial, at: Moment) -> Arrival {
  enrollment = ride.enroll("t", trial, "town", at, 1)
  Arrival { rider: "ann", zone: "town", pickup: Point { lat: 0.0, lon: 0.0 }, at, enrollment }
}

// Follows one ride through these statuses, each at so many seconds after its arrival.
fn record_of(steps: [(Status, Int)]) -> Record {
  var current = Ride(arrival_in(plan, plan.starts_at))
  var record = Record(plan, current.arrival)
  for (status, seconds) in steps {
    next = current.with_status(status, plan.starts_at + 1s * seconds)
    record.follow_ride(current, next)
    current = next
  }

  record
}

test "a new record is timed from the switch, even one in the block before" {
  at = plan.starts_at + 62m + 7ms
  expect Record(plan, arrival_in(plan, at)) == Record {
    zone: "town",
    block: 2,
    policy: :batched,
    requested_at: at,
    since_switch_ms: 1_920_007,
    left_out: false,
  }
}

test "the time since a switch agrees with left_out, even if a trial starts inside a millisecond" {
  trial = Trial { ..plan, starts_at: plan.starts_at + each(0us, 500us) }
  record = Record(trial, arrival_in(trial, plan.starts_at + 5m + each(-1ms, 0ms, 1ms)))
  expect record.left_out == (record.since_switch_ms < 300_000)
}

test "a wait runs from the request to any end, and a pickup from the last acceptance" {
  served = record_of([(accepted, 5), (:waiting, 9), (accepted, 20), (:picked_up, 70)])
  expect served.wait_ms == 70_000 and served.pickup_ms == 50_000
  canceled = record_of([(accepted, 5), (:canceled, 9)])
  expect canceled.wait_ms == 9_000 and canceled.pickup_ms is none
  expect record_of([(accepted, 5)]).wait_ms is none
}

test "a time that would be below zero is zero" {
  expect record_of([(each(Status.picked_up, :canceled), -260)]).wait_ms == 0
  expect record_of([(accepted, 400), (:picked_up, 140)]).pickup_ms == 0
}

test "an unserved wait ends when the request ran out, and not when that was noticed" {
  noticed = (Status.unserved, 9_000)
  expect record_of([noticed]).wait_ms == 600_000
  expect record_of([(offered, 100), noticed]).wait_ms == 600_000
  expect record_of([(offered, 595), noticed]).wait_ms == 610_000
  expect record_of([(offered, 595), (:waiting, 605), noticed]).wait_ms == 605_000
  expect record_of([(accepted, 5), noticed]).wait_ms == 1_845_000
}

test "a request had a driver only if it's accepted, or was just before it ended" {
  ended = (each(Status.canceled, :unserved), 9_000)
  expect record_of([(accepted, 5)]).had_driver and record_of([(accepted, 5), ended]).had_driver
  expect not record_of([(offered, 5)]).had_driver
    and not record_of([(offered, 5), ended]).had_driver
  expect not record_of([(accepted, 5), (:waiting, 9)]).had_driver
  expect not record_of([(accepted, 5), (:waiting, 9), ended]).had_driver
}

// How many offers were made, declined and lapsed, when the first is made at once.
fn offer_counts(steps: [(Status, Int)]) -> (Int, Int, Int) {
  record = record_of([(offered, 0)] + steps)
  (record.offers, record.declined, record.lapsed)
}

test "an offer is declined if its driver gives it up in time, or after accepting" {
  expect offer_counts([(:waiting, 14), (offered, 15)]) == (2, 1, 0)
  expect offer_counts([(accepted, 1), (accepted, 1), (:waiting, 60)]) == (1, 1, 0)
}

test "an offer whose time is up has lapsed, whatever ends it" {
  expect offer_counts([(each(Status.waiting, :canceled, :unserved), 15)]) == (1, 0, 1)
}

test "an offer that's cut short, started over or never driven is neither" {
  expect offer_counts([(:canceled, 14)]) == (1, 0, 0)
  expect offer_counts([(offered, -300)]) == (1, 0, 0)
  expect offer_counts([(accepted, 1), (:unserved, 9_000)]) == (1, 0, 0)
}

// The record of a ride that's offered and then moved, each at so many seconds after its arrival.
fn record_of_move(offered_at: Int, moved_at: Int) -> Record {
  arrival = arrival_in(plan, plan.starts_at)
  held = Ride(arrival).with_status(offered, arrival.at + 1s * offered_at)
  var record = record_of([(offered, offered_at)])
  record.follow_ride(held, held.moved_to(Point { lat: 0.1, lon: 0.0 }, arrival.at + 1s * moved_at))
  record
}

test "an offer that a move withdraws counts like one that a cancellation cuts short" {
  (offered_at, age) = (each(0, 595), each(0, 14, 15))
  moved = record_of_move(offered_at, offered_at + age)
  canceled = record_of([(offered, offered_at), (:canceled, offered_at + age)])
  expect (moved.offers, moved.declined, moved.lapsed) == (1, 0, canceled.lapsed)
}

test "a move after the ten minutes ends the wait then, unless the offer had already lapsed" {
  expect record_of_move(595, 599).wait_ms is none
  expect record_of_move(595, 600).wait_ms == 600_000
  expect record_of_move(595, 603).wait_ms == 603_000
  expect record_of_move(595, 9_000).wait_ms == 610_000
}
