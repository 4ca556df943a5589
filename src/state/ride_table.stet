// Saves rides, and finds them by their riders and drivers.
part of state

pub data RideIndexes {
  rider: store.Index<Text>,
  open_for: store.Index<Text>,
  open_in: store.Index<Text>,
  waiting_in: store.Index<Text>,
  held_by: store.Index<Text>,
  unanswered_since: store.Index<Moment>,
  due: store.Due,
}

pub RideIndexes is store.Indexes<Text, Ride> {
  fn add_keys(edit self, _id: Text, ride: Ride) {
    @rider.add(ride.arrival.rider)
    @due.add(ride.due_at())
    if ride.status is :waiting { @waiting_in.add(ride.arrival.zone) }
    if ride.status is :waiting | :offered(_) { @unanswered_since.add(ride.since) }
    if ride.is_open() {
      @open_for.add_unique(ride.arrival.rider)
      @open_in.add(ride.arrival.zone)
    }

    // The store refuses any change that would leave a driver with two offers.
    if ride.offer() is some(offer) { @held_by.add_unique(offer.driver) }
  }
}

// Saves a new or a changed ride. The change may be the first to find that its offer had lapsed.
pub fn State.save_ride(edit self, id: Str, take ride: Ride, now: Moment) {
  if @rides.get(id) is some(was) { deadlines.end_lapsed_shift(edit self, was, now) }
  @write_ride(id, ride, now)
}

// Every ride is written through this, so that the tallies and the records miss nothing, and so that
// a ride that's waiting always has a round coming.
fn State.write_ride(edit self, id: Str, take ride: Ride, now: Moment) {
  before = @rides.get(id)
  if ride.arrival.enrollment is some(enrollment) {
    key = (enrollment.trial, ride.arrival.zone, Int(enrollment.block))
    var tally = @tallies.get(key) else Tally {}
    tally.follow_ride(before, ride, enrollment.is_settling)
    @tallies.put(key, tally)
  }

  @update_record(before, ride)
  if ride.status is :waiting {
    last_batch_at = @rounds.get(ride.arrival.zone)?.last_batch_at
    @rounds.put(ride.arrival.zone, NextRound { at: now, last_batch_at })
  }

  @rides.put(id, ride)
}

pub fn State.delete_ride(edit self, id: Str) { @rides.remove(id) }

// Any open ride may go back to waiting, and a batch has to have room for them all.
pub fn State.is_full_of_rides(self, zone: Str) -> Bool {
  @rides.count_by(it => it.open_in, zone) >= matching.max_riders
}

pub fn State.ride_held_by(self, driver: Str) -> (Text, Ride)? {
  @rides.find(it => it.held_by, driver)
}

pub fn State.open_ride_of(self, rider: Str) -> (Text, Ride)? {
  claim if result is some((id, ride)) { identical(@rides.row(id), some(ride)) }
  claim every id: Text {
    (result?.0 == id)
      == (@rides.row(id) is some(ride) and ride.is_open() and ride.arrival.rider == rider)
  }

  @rides.find(it => it.open_for, rider)
}

pub spec fn State.holder_of(self, id: Str) -> Text? { @rides.row(id)?.offer()?.driver }

pub fn State.holds_offer(self, driver: Str) -> Bool {
  claim result == any id: Text { @holder_of(id) is some(holder) and holder == driver }

  @rides.count_by(it => it.held_by, driver) > 0
}
