// One rider's request, from its arrival to its end.
import ./geo { Point }
import ./matching { Seconds }
import ./trial { BatchSeconds, Block, Policy, Trial }
import ./zone { ZoneName }

// How long a request looks for a driver before it ends as unserved.
pub const search_time = 10m

// How long a driver has to answer an offer.
pub const answer_time = 15s

// How late a driver may be for a pickup before the ride ends as unserved.
pub const max_lateness = 30m

// How long a ride is kept once it has ended.
pub const ride_retention = 24h * 30

// Each move withdraws an offer and asks every driver again, so endless ones would tie a driver up.
pub const max_moves = 5

pub type MoveCount = Int where 0 <= it <= max_moves

// Where in a trial a request arrived.
pub data Enrollment {
  trial: Text,
  block: Block,
  policy: Policy,
  batch_seconds: BatchSeconds,
  is_settling: Bool,
  number: Int? = none,  // its record's, or none if it arrived before records were kept
}

// Returns none if the trial doesn't cover that zone at that time.
pub fn enroll(
  trial_id: Str,
  trial: Trial,
  zone_name: ZoneName,
  time: Moment,
  number: Int,
) -> Enrollment? {
  claim (result is not none)
    == (trial.zones.has(zone_name) and trial.starts_at <= time < trial.ends_at())
  claim if result is some(found) and trial.zones.find(zone_name) is some(zone) {
    trial.block_start(found.block) <= time < trial.block_start(found.block + 1)
      and found.policy == trial.policy(zone, found.block)
      and found.is_settling == (time < trial.settled_at(zone, found.block))
  }

  claim if result is some(found) {
    found.trial == trial_id
      and found.batch_seconds == trial.batch_seconds
      and found.number == number
  }

  zone = try trial.zones.find(zone_name)
  block = try trial.block_at(time)
  Enrollment {
    trial: trial_id,
    block,
    policy: trial.policy(zone, block),
    batch_seconds: trial.batch_seconds,
    is_settling: time < trial.settled_at(zone, block),
    number,
  }
}

// All that's decided when a request arrives. Only the pickup can change afterward.
pub data Arrival { rider: Text, zone: Text, pickup: Point, at: Moment, enrollment: Enrollment? }

pub data Offer { id: Text, driver: Text, pickup_seconds: Seconds }

pub type Status = waiting | offered(Offer) | accepted(Offer) | picked_up | canceled | unserved

pub data Ride {
  arrival: Arrival,
  status: Status,
  since: Moment,  // when it took that status, or when clock_watch started it over
  search_ends_at: Moment,
  passed_by: Set<Text> = Set(),  // the drivers who are not to be asked again
  moves: MoveCount = 0,
}

pub fn Ride.new(take arrival: Arrival) -> Ride {
  Ride { status: :waiting, since: arrival.at, search_ends_at: arrival.at + search_time, arrival }
}

// Outside a trial, a zone uses the nearest driver.
pub fn Ride.policy(self) -> Policy { @arrival.enrollment?.policy else :nearest }

// Its trial and its number there, if it has a record.
pub fn Ride.record_key(self) -> (Text, Int)? {
  enrollment = try @arrival.enrollment
  (enrollment.trial, try enrollment.number)
}

pub fn Ride.is_open(self) -> Bool {
  match @status {
    :waiting | :offered(_) | :accepted(_) => true
    :picked_up | :canceled | :unserved => false
  }
}

// The offer that a driver holds for this ride, whether or not they've accepted it yet.
pub fn Ride.offer(self) -> Offer? {
  match @status {
    :offered(offer) | :accepted(offer) => offer
    :waiting | :picked_up | :canceled | :unserved => none
  }
}

// When its status runs out. For a ride that has ended, that's when it's deleted.
pub fn Ride.due_at(self) -> Moment {
  match @status {
    :waiting => @search_ends_at
    :offered(_) => @since + answer_time
    :accepted(offer) => @since + 1s * Int(offer.pickup_seconds) + max_lateness
    :picked_up | :canceled | :unserved => @since + ride_retention
  }
}

// deadlines.stet says what follows from this.
pub fn Ride.is_overdue(self, now: Moment) -> Bool { @due_at() <= now }

pub fn Ride.with_status(take self, take status: Status, now: Moment) -> Ride {
  Ride { ..self, status, since: now }
}

// Puts a ride back in line, at its old place, for a driver other than the one who has it. If that
// one had accepted, the search starts over, since it may have run out while they drove.
pub fn Ride.released(take self, now: Moment) -> Ride {
  offer = @offer() else panic("only a ride that a driver holds is released")
  @passed_by.add(offer.driver)
  if @status is :accepted(_) { @search_ends_at = now + search_time }
  @with_status(:waiting, now)
}

// Moves the pickup, which withdraws any offer and lets every driver be asked again. The search
// doesn't start over, so the ride ends if that has run out.
pub fn Ride.moved_to(take self, pickup: Point, now: Moment) -> Ride {
  require @status is :waiting | :offered(_), @moves < max_moves

  @arrival.pickup = pickup
  @moves += 1
  @passed_by = Set()
  if now >= @search_ends_at { return @with_status(:unserved, now) }

  // A batch is timed from `since`, so a rider who kept moving could otherwise hold it open.
  if @status is :waiting { self } else { @with_status(:waiting, now) }
}
