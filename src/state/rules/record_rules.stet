// The rules that keep the records in step with the rides and the tallies.
part of state

fn keep_record_rules(before: State, after: State, edit tx: Tx) {
  kept_numbers = tx.keeps_rule(
    "a request in a trial takes the next number",
    requests_are_numbered(before, after),
  )
  proved require kept_numbers

  kept_agreement =
    tx.keeps_rule("a record agrees with its ride", records_follow_rides(before, after))
  proved require kept_agreement

  kept_endings = tx.keeps_rule(
    "a record has to end before it's deleted, and then can't change",
    records_are_final(before, after),
  )
  proved require kept_endings
}

// A new request in a trial takes the next number, and no change takes one back.
fn requests_are_numbered(before: State, after: State) -> Bool {
  after.last_numbers.all_changes(
    before.last_numbers,
    (_, old_row, new_row) => (old_row else 0) <= (new_row else 0),
  )
    and after.rides.all_changes(before.rides, (_, old_row, new_row) => {
      ride = new_row else return true
      if old_row is not none or ride.arrival.enrollment is none { return true }
      (trial, number) = ride.record_key() else return false
      before.last_number(trial).checked_add(1) == number
        and after.last_number(trial) == number
        and not before.records.has((trial, number))
    })
}

// A ride's record has all that tally_rules.stet counts the ride by, so the two can't disagree.
fn records_follow_rides(before: State, after: State) -> Bool {
  after.rides.all_changes(before.rides, (_, old_row, new_row) => {
    ride = new_row else return true
    key = ride.record_key() else return true
    record = after.records.get(key) else return false
    if not record.describes(ride) { return false }
    if ride.status is not :picked_up { return true }
    accepted = old_row else return false
    record.wait_ms == max(ride.since.ms() - ride.arrival.at.ms(), 0)
      and record.pickup_ms == max(ride.since.ms() - accepted.since.ms(), 0)
  })
}

fn records_are_final(before: State, after: State) -> Bool {
  after.records.all_changes(before.records, (_, old_row, new_row) => {
    earlier = old_row else return true
    earlier.is_open() == (new_row is not none)
  })
}

// No record is added or edited unless its ride is too. This can't run, since a record doesn't say
// which ride is its own.
spec fn records_change_only_with_rides(before: State, after: State) -> Bool {
  every key: (Text, Int) {
    after.records.row(key) is none
      or identical(after.records.row(key), before.records.row(key))
      or any id: Text {
        after.rides.row(id) is some(ride)
          and ride.record_key() == key
          and not identical(before.rides.row(id), some(ride))
      }
  }
}
