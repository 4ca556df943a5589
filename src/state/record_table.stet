// Keeps a record of each request in a trial. A ride has its record's number, but nothing leads back
// from a record to its ride.
part of state

pub data RecordIndexes {
  in_zone: store.Index<(Text, Text)>,  // by trial and zone
  due: store.Due,
}

pub RecordIndexes is store.Indexes<(Text, Int), Record> {
  fn add_keys(edit self, key: (Text, Int), record: Record) {
    @in_zone.add((key.0, record.zone))
    @due.add(record.expires_at)
  }
}

fn State.last_number(self, trial: Str) -> Int { @last_numbers.get(trial) else 0 }

// What the rules ask of the record of a ride which was `before` and is now `after`.
spec fn is_kept_up(record: Record, before: Ride?, after: Ride) -> Bool {
  if not record.describes(after) { return false }
  was = before else return true
  deadline = runs_out_at(was) else return true
  if after.status is not :unserved or after.since < deadline { return true }
  record.wait_ms == max(deadline.ms() - after.arrival.at.ms(), 0)
}

// Records that a ride which was `before` is now `after`. `before` is none for a new request.
fn State.update_record(edit self, before: Ride?, after: Ride) {
  claim identical(self, State { ..old self, records: @records, last_numbers: @last_numbers })
  claim if after.record_key() is some(key) {
    @records.differs_only_at(old @records, key)
      and if before is some(was) and was != after and was.arrival == after.arrival {
        @records.row(key) is some(record) and is_kept_up(record, before, after)
      }
  } else {
    identical(self, old self)
  }

  (trial, number) = after.record_key() else return
  if before is some(was) {
    if was == after { return }  // as when an offer is accepted again
    var record = @records.get((trial, number)) else panic("a record outlasts its open ride")

    // The proofs start from any stored rows, so they need this test, and `delete_record`'s.
    if not record.describes(was) { panic("a record agrees with its ride") }
    record.follow_ride(was, after)
    @records.put((trial, number), record)
  } else {
    plan = @trials.get(trial) else panic("a trial is never deleted")
    @records.insert((trial, number), Record(plan, after.arrival))
    @last_numbers.put(trial, number)
  }
}

pub fn State.delete_record(edit self, key: (Text, Int)) {
  if @records.get(key) is some(record) and record.is_open() {
    panic("an open ride needs its record")
  }

  @records.remove(key)
}

// How many of a trial's requests in one zone have no record. The tallies have them all.
pub fn State.missing_records(self, trial: Str, zone: Str) -> Int {
  requests = @tallies.all().under((trial, zone)).values().sum(it => it.left_out + it.requests())
  requests - @records.count_by(it => it.in_zone, (trial, zone))
}
