// What became of the requests that arrived in one zone during one block. A tally names nobody, and
// outlasts its rides.
import ./record { Record }
import ./ride { Ride }

pub data Tally {
  // the requests that arrived in the settling minutes, which nothing else counts
  left_out: Int = 0,
  open: Int = 0,
  picked_up: Int = 0,
  canceled: Int = 0,
  unserved: Int = 0,
  wait_ms: Int = 0,    // from request to pickup, added up over those who were picked up
  pickup_ms: Int = 0,  // the same, from the driver's acceptance
}

pub fn Tally.requests(self) -> Int { @open + @picked_up + @canceled + @unserved }

// Counts a ride that was `before` and is now `after`. `before` is none for a new request.
pub fn Tally.follow_ride(edit self, before: Ride?, after: Ride, is_settling: Bool) {
  // A request is counted as it arrives, and never again.
  claim @left_out + @requests()
    == old @left_out + old @requests() + if before is none { 1 } else { 0 }
  claim if is_settling {
    self == Tally { ..old self, left_out: @left_out }
  } else {
    @left_out == old @left_out
  }

  spec ends = not is_settling and before is some(was) and was.is_open() and not after.is_open()
  spec is_pickup = ends and after.status is :picked_up
  claim @picked_up == old @picked_up + if is_pickup { 1 } else { 0 }
  claim @canceled == old @canceled + if ends and after.status is :canceled { 1 } else { 0 }
  claim @unserved == old @unserved + if ends and after.status is :unserved { 1 } else { 0 }
  claim @wait_ms
    == old @wait_ms + if is_pickup { max(after.since.ms() - after.arrival.at.ms(), 0) } else { 0 }

  if is_settling {
    if before is none { @left_out += 1 }
    return
  }

  if before is none { @open += 1 }
  earlier = before else return
  if not earlier.is_open() or after.is_open() { return }
  @open -= 1
  match after.status {
    :picked_up => {
      @picked_up += 1

      // If the clock was set back, the true times can't be known, and one below zero counts as
      // zero.
      @wait_ms += max(after.since.ms() - after.arrival.at.ms(), 0)
      @pickup_ms += max(after.since.ms() - earlier.since.ms(), 0)
    }
    :canceled => @canceled += 1
    :unserved => @unserved += 1
    :waiting | :offered(_) | :accepted(_) => panic("the ride has ended")
  }
}

// Counts a request as its record now has it.
pub fn Tally.add_record(edit self, record: Record, is_settling: Bool) {
  if is_settling {
    @left_out += 1
    return
  }

  match record.status {
    :waiting | :accepted => @open += 1
    :picked_up => {
      @picked_up += 1
      @wait_ms += record.wait_ms else panic("a pickup ends a wait")
      @pickup_ms += record.pickup_ms else panic("a pickup is timed")
    }
    :canceled => @canceled += 1
    :unserved => @unserved += 1
  }
}
