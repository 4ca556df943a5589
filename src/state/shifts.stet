// Which drivers are available, and where.
part of state

// How long a poll keeps a driver available.
pub const shift_time = 30s

// A driver who has polled lately, and so can be sent offers.
pub data Shift { zone: Text, position: Point, ends_at: Moment }
pub data ShiftIndexes { zone: store.Index<Text>, due: store.Due }

pub ShiftIndexes is store.Indexes<Text, Shift> {
  fn add_keys(edit self, _driver: Text, shift: Shift) {
    @zone.add(shift.zone)
    @due.add(shift.ends_at)
  }
}
