// Which drivers are available, and where.
part of state

// How long a poll keeps a driver available.
pub const shift_time = 30s

// A driver who has polled lately, and so can be sent offers.
pub data Shift { zone: Text, position: Point, ends_at: Moment }
pub data ShiftIndexes { zone: store.Index<Text>, due: store.Due }

pub ShiftIndexes is store.Indexes<Text, Shift> {
  fn add_keys(edit self, _driver: Text, shift: Shift) {
    @zone.add(shift.zone)
    @due.add(shift.ends_at)
  }
}

// A driver who let an offer lapse may be gone, so they get no more unless they've polled since.
pub fn State.end_lapsed_shift(edit self, ride: Ride, now: Moment) {
  :offered(offer) = ride.status else return
  shift = @shifts.get(offer.driver) else return
  if shift.ends_at - shift_time < ride.due_at() <= now { @shifts.remove(offer.driver) }
}
