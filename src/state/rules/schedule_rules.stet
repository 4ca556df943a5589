// The rules that keep zones and trials as they were planned, and tie a request to their schedule.
part of state

fn keep_schedule_rules(before: State, after: State, edit tx: Tx) {
  kept_zones = tx.keeps_rule("a zone is never redrawn", zones_are_fixed(before, after))
  proved require kept_zones

  kept_plans = tx.keeps_rule(
    "a trial can be stopped, but its plan never changes",
    plans_are_fixed(before, after, tx.now),
  )
  proved require kept_plans

  kept_schedules = tx.keeps_rule(
    "a request arrives under its zone's schedule",
    arrivals_are_scheduled(before, after, tx.now),
  )
  proved require kept_schedules

  kept_arrivals = tx.keeps_rule(
    "a request keeps the policy under which it arrived",
    arrivals_are_fixed(before, after),
  )
  proved require kept_arrivals
}

fn zones_are_fixed(before: State, after: State) -> Bool {
  after.zones.all_changes(before.zones, (_, old_row, new_row) => old_row is none or new_row is none)
}

fn plans_are_fixed(before: State, after: State, now: Moment) -> Bool {
  after.trials.all_changes(before.trials, (_, old_row, new_row) => match (old_row, new_row) {
    (none, _) => true
    (some(plan), some(edited)) => plan.stopped_at is none
      and edited == Trial { ..plan, stopped_at: now }
    (some(_), none) => false
  })
}

fn arrivals_are_scheduled(before: State, after: State, now: Moment) -> Bool {
  after.rides.all_changes(before.rides, (_, old_row, new_row) => match (old_row, new_row) {
    (none, some(new)) => before.is_placed_right(new.arrival, now)
    else => true
  })
}

fn arrivals_are_fixed(before: State, after: State) -> Bool {
  after.rides.all_changes(before.rides, (_, old_row, new_row) => {
    (some(earlier), some(later)) = (old_row, new_row) else return true
    later.arrival == Arrival { ..earlier.arrival, pickup: later.arrival.pickup }
  })
}

// Whether an enrollment says what the trial's schedule does for that zone and time.
fn is_scheduled(plan: Trial?, zone_name: Str, time: Moment, enrollment: Enrollment) -> Bool {
  trial = plan else return false
  zone = trial.zones.find_where(name => name == zone_name) else return false
  trial.block_at(time) == enrollment.block
    and enrollment.policy == trial.policy(zone, enrollment.block)
    and enrollment.is_settling == (time < trial.settled_at(zone, enrollment.block))
    and enrollment.batch_seconds == trial.batch_seconds
}

// Whether a request that arrives now is in the zone that has its pickup, and in that zone's trial.
pub fn State.is_placed_right(self, arrival: Arrival, now: Moment) -> Bool {
  zone = @zones.get(arrival.zone) else return false
  if arrival.at != now or not zone.area.contains(arrival.pickup) { return false }
  enrollment = arrival.enrollment else return @enrollment(arrival.zone, now) is none
  is_scheduled(@trials.get(enrollment.trial), arrival.zone, now, enrollment)
}

// A zone is in one trial at a time.
spec fn State.has_no_clash(self) -> Bool {
  every (id, trial) in @trials.entries() {
    every (other_id, other) in @trials.entries() { id == other_id or not trial.clashes_with(other) }
  }
}

pub proof fn new_state_has_no_clash() { claim State {}.has_no_clash() }
