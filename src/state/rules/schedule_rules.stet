// The rules that tie a new request to its zone's schedule.
part of state

// Whether an enrollment says what the trial's schedule does for that zone and time.
fn is_scheduled(plan: Trial?, zone_name: Str, time: Moment, enrollment: Enrollment) -> Bool {
  trial = plan else return false
  zone = trial.zones.find_where(name => name == zone_name) else return false
  trial.block_at(time) == enrollment.block
    and enrollment.policy == trial.policy(zone, enrollment.block)
    and enrollment.is_settling == (time < trial.settled_at(zone, enrollment.block))
    and enrollment.batch_seconds == trial.batch_seconds
}

// Whether a request that arrives now is in the zone that has its pickup, and in that zone's trial.
pub fn State.is_placed_right(self, arrival: Arrival, now: Moment) -> Bool {
  zone = @zones.get(arrival.zone) else return false
  if arrival.at != now or not zone.area.contains(arrival.pickup) { return false }
  enrollment = arrival.enrollment else return @enrollment(arrival.zone, now) is none
  is_scheduled(@trials.get(enrollment.trial), arrival.zone, now, enrollment)
}

// A zone is in one trial at a time.
spec fn State.has_no_clash(self) -> Bool {
  every (id, trial) in @trials.entries() {
    every (other_id, other) in @trials.entries() { id == other_id or not trial.clashes_with(other) }
  }
}

pub proof fn new_state_has_no_clash() { claim State {}.has_no_clash() }
