// Takes a member out of dispatch, when they go off shift or are given another role.
part of state

// This ends the shifts itself, and `give_up_rides` uses `write_ride`, only for the proof of
// `agree_on_leave` in privacy.stet. That can't follow the shifts through two calls of `save_ride`.
pub fn State.take_out_of_dispatch(edit self, member: Str, now: Moment) {
  if @open_ride_of(member) is some((_, own)) { deadlines.end_lapsed_shift(edit self, own, now) }
  @shifts.remove(member)
  @give_up_rides(member, now)
}

// A ride that they were to serve goes back in line, and one that they asked for is canceled, unless
// it has run out.
fn State.give_up_rides(edit self, member: Str, now: Moment) {
  claim @has_given_up_rides(old self, member, now)
  claim tallies_follow_rides(old self, self)
  claim every id: Text {
    if @rides.row(id) is some(ride) and ride.record_key() is some(key) {
      identical(@rides.row(id), (old self).rides.row(id))
        or (@records.row(key) is some(record)
          and is_kept_up(record, (old self).rides.row(id), ride))
    }
  }

  serving = @ride_held_by(member)
  if serving is some((id, held)) { @write_ride(id, deadlines.left_by_driver(held, now), now) }

  // This is `open_ride_of`, written out only for the proof. With that function's claims to search
  // too, the one about the tallies takes eight times as long, and barely passes.
  if @rides.find(it => it.open_for, member) is some((id, own)) {
    // This test is only for the proof, which doesn't know that rides' numbers differ.
    if serving is some((held_id, held)) and held_id != id and own.record_key() is some(key) {
      if held.record_key() == key { panic("no two rides share a record") }
    }

    @write_ride(id, deadlines.left_by_rider(own, now), now)
  }
}

spec fn is_given_up(was: Ride, ride: Ride, member: Str, now: Moment) -> Bool {
  is_held = was.offer() is some(offer) and offer.driver == member
  if is_held and deadlines.has_run_out(was, now) {
    return identical(ride, was.with_status(:unserved, now))
  }

  if is_held and not (was.released(now) returns _) { return false }
  freed = if is_held { was.released(now) } else { was }
  is_theirs = was.is_open() and was.arrival.rider == member
  ended =
    freed.with_status(if deadlines.has_run_out(freed, now) { :unserved } else { :canceled }, now)
  identical(ride, if is_theirs { ended } else { freed })
}

pub spec fn State.has_given_up_rides(self, before: State, member: Str, now: Moment) -> Bool {
  every id: Text {
    if before.rides.row(id) is some(was) {
      @rides.row(id) is some(ride) and is_given_up(was, ride, member, now)
    } else {
      @rides.row(id) is none
    }
  }
}
