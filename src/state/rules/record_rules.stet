// The rules that keep the records in step with the rides and the tallies.
part of state

// A new request in a trial takes the next number, and no change takes one back.
inline fn requests_are_numbered(before: State, after: State) -> Bool {
  after.last_numbers.all_changes(before.last_numbers, (_, was, now) => (was else 0) <= (now else 0))
    and after.rides.all_changes(before.rides, (_, was, now) => {
      ride = now else return true
      if was is not none or ride.arrival.enrollment is none { return true }
      (trial, number) = ride.record_key() else return false
      before.last_number(trial).checked_add(1) == number
        and after.last_number(trial) == number
        and not before.records.has((trial, number))
    })
}

// A ride's record has all that tally_rules.stet counts the ride by, so the two can't disagree.
inline fn records_follow_rides(before: State, after: State) -> Bool {
  after.rides.all_changes(before.rides, (_, was, now) => {
    ride = now else return true
    key = ride.record_key() else return true
    record = after.records.get(key) else return false
    if not record.describes(ride) { return false }
    if ride.status is not :picked_up { return true }
    accepted = was else return false
    record.wait_ms == max(ride.since.ms() - ride.arrival.at.ms(), 0)
      and record.pickup_ms == max(ride.since.ms() - accepted.since.ms(), 0)
  })
}

// No record is added or edited unless its ride is too. This can't run, since a record doesn't say
// which ride is its own.
spec fn records_change_only_with_rides(before: State, after: State) -> Bool {
  every key: (Text, Int) {
    after.records.row(key) is none
      or identical(after.records.row(key), before.records.row(key))
      or any id: Text {
        after.rides.row(id) is some(ride)
          and ride.record_key() == key
          and not identical(before.rides.row(id), some(ride))
      }
  }
}
