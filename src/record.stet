// What became of one request in a trial. A record outlasts its ride, so it mustn't hold a rider, a
// driver, a ride's id or any place finer than its zone.
import ./ride { Arrival, Ride }
import ./trial { Block, Policy, SettlingMinutes, Trial }
import ./views { RiderStatus }
import ./zone { ZoneName }

// How long a record is kept once its ride has ended.
pub const record_retention = 24h * 365

pub type Milliseconds = Int where it >= 0

pub data Record {
  zone: Text,
  block: Block,
  policy: Policy,
  requested_at: Moment,
  since_switch_ms: Milliseconds,
  left_out: Bool,  // by the settling minutes that the trial was planned with
  status: RiderStatus = :waiting,
  wait_ms: Milliseconds? = none,
  pickup_ms: Milliseconds? = none,
  had_driver: Bool = false,
  offers: Int = 0,
  declined: Int = 0,
  lapsed: Int = 0,
  expires_at: Moment? = none,
}

// If the clock was set back, the true time can't be known, and one below zero counts as zero.
fn ms_between(start: Moment, end: Moment) -> Milliseconds { max(end.ms() - start.ms(), 0) }

// The record of a request that has just arrived in this trial.
pub fn Record.new(trial: Trial, arrival: Arrival) -> Record {
  enrollment = arrival.enrollment else panic("only a request in a trial has a record")
  zone = trial.zones.find_where(name => name == arrival.zone) else panic("the trial has that zone")
  Record {
    zone: arrival.zone,
    block: enrollment.block,
    policy: enrollment.policy,
    requested_at: arrival.at,
    since_switch_ms: (arrival.at - trial.switched_at(zone, enrollment.block)).ms(),
    left_out: enrollment.is_settling,
  }
}

pub fn Record.is_open(self) -> Bool { @status is :waiting | :accepted }

// Whether it has this ride's arrival and status.
pub fn Record.describes(self, ride: Ride) -> Bool {
  enrollment = ride.arrival.enrollment else return false
  @zone == ride.arrival.zone
    and @block == enrollment.block
    and @policy == enrollment.policy
    and @requested_at == ride.arrival.at
    and @left_out == enrollment.is_settling
    and @status == views.rider_status(ride)
}

pub fn Record.is_settling(self, minutes: SettlingMinutes) -> Bool {
  @since_switch_ms < minutes * 60_000
}

// A record is settling by some number of minutes just if a trial that was planned with that number
// would have left its request out.
pub proof fn settles_as_if_planned(
  trial: Trial,
  minutes: SettlingMinutes,
  zone: ZoneName,
  arrival: Arrival,
  id: Str,
  number: Int,
) {
  require minutes < trial.block_minutes, arrival.zone == zone

  spec replanned = Trial { ..trial, settling_minutes: minutes }
  claim if arrival.enrollment == ride.enroll(id, trial, zone, arrival.at, number)
      and ride.enroll(id, replanned, zone, arrival.at, number) is some(as_if) {
    Record(trial, arrival).is_settling(minutes) == as_if.is_settling
  }
}

// Records that an open ride which was `before` is now `after`.
pub fn Record.follow_ride(edit self, before: Ride, after: Ride) {
  @status = views.rider_status(after)
  @had_driver = (if after.is_open() { after.status } else { before.status }) is :accepted(_)
  is_move = after.arrival.pickup != before.arrival.pickup

  // Time-outs can run late, so it may be a driver's or a rider's call that finds an offer lapsed.
  match (before.status, after.status) {
    (:waiting, :offered(_)) => @offers += 1
    (:offered(_), _) if after.offer() is none and before.is_overdue(after.since) => @lapsed += 1
    (:offered(_) | :accepted(_), :waiting) if not is_move => @declined += 1
    else => {}
  }

  if after.is_open() { return }
  @wait_ms = ms_between(after.arrival.at, end_of_wait(before, after))
  if after.status is :picked_up { @pickup_ms = ms_between(before.since, after.since) }
  @expires_at = after.since + record_retention
}

// An unserved rider waited until their request ran out, however much later that was noticed.
fn end_of_wait(before: Ride, ended: Ride) -> Moment {
  if ended.status is not :unserved { return ended.since }
  match before.status {
    // `since` is the later one if a driver handed the ride back after its search had ended.
    :waiting => max(before.search_ends_at, before.since)
    // An offer holds off the end of the search, until it lapses or is withdrawn.
    :offered(_) => max(before.search_ends_at, min(before.due_at(), ended.since))
    else => before.due_at()
  }
}
