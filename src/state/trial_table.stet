// Finds the trial that a zone is in.
part of state

pub data TrialIndexes { ends_in_zone: store.Index<(Text, Moment)> }

pub TrialIndexes is store.Indexes<Text, Trial> {
  fn add_keys(edit self, _id: Text, trial: Trial) {
    if trial.ends_at() == trial.starts_at { return }
    for zone in trial.zones { @ends_in_zone.add((zone, trial.ends_at())) }
  }
}

pub fn State.has_clash_with(self, trial: Trial) -> Bool {
  claim result or every (_, other) in @trials.entries() {
    not other.clashes_with(trial) and not trial.clashes_with(other)
  }

  @trials.all().values().any(other => other.clashes_with(trial))
}

// A zone's trials don't overlap, so only the next one to end can be running.
pub fn State.enrollment(self, zone: Str, time: Moment) -> Enrollment? {
  claim if result is some(found) { is_scheduled(@trials.row(found.trial), zone, time, found) }
  claim if result is some(found) {
    found.number is some(number) and number == @last_number(found.trial) + 1
  }

  // A proof can't follow this walk, since a trial has many keys in the index. One that it could
  // follow would read all of the zone's past trials for every request.
  tested claim if result is none and @has_no_clash() {
    every (_, trial) in @trials.entries() {
      trial.block_at(time) is none or not trial.zones.any(name => name == zone)
    }
  }

  unfinished = @trials.all_by(it => it.ends_in_zone).under(zone).after((zone, time))
  [(id, trial)] = unfinished.limit(1).to_list() else return none
  ride.enroll(id, trial, ZoneName(zone), time, @last_number(id) + 1)
}
