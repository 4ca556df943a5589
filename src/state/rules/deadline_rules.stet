// The rules that a deadline counts from when it passes, whichever change is the first to find that
// it has. They work the deadlines out without `Ride.due_at`, so that a mistake can't be in both.
part of state

fn keep_deadline_rules(before: State, after: State, edit tx: Tx) {
  kept_deadlines = tx.keeps_rule(
    "a ride that has run out ends as unserved, at its deadline",
    run_out_rides_are_unserved(before, after, tx.now),
  )
  proved require kept_deadlines

  kept_lapses = tx.keeps_rule(
    "a driver whose offer lapsed has to poll again",
    lapses_end_shifts(before, after, tx.now),
  )
  proved require kept_lapses
}

// When a ride runs out, if nobody does anything more about it.
fn runs_out_at(ride: Ride) -> Moment? {
  match ride.status {
    // An offer can outlast the search. If it's then given up, the ride runs out at that moment,
    // which is its `since`, and its rider really did wait until then.
    :waiting => max(ride.search_ends_at, ride.since)
    :offered(_) => max(ride.search_ends_at, ride.since + 15s)
    :accepted(offer) => ride.since + 1s * Int(offer.pickup_seconds) + 30m
    :picked_up | :canceled | :unserved => none
  }
}

fn run_out_rides_are_unserved(before: State, after: State, now: Moment) -> Bool {
  after.rides.all_changes(before.rides, (_, old_row, new_row) => {
    (some(earlier), some(later)) = (old_row, new_row) else return true
    deadline = runs_out_at(earlier) else return true
    if now < deadline { return true }
    if later.status is not :unserved or later.moves != earlier.moves { return false }
    key = later.record_key() else return true
    after.records.get(key)?.wait_ms == max(deadline.ms() - later.arrival.at.ms(), 0)
  })
}

fn lapses_end_shifts(before: State, after: State, now: Moment) -> Bool {
  after.rides.all_changes(before.rides, (_, old_row, _) => {
    earlier = old_row else return true
    :offered(offer) = earlier.status else return true
    shift = after.shifts.get(offer.driver) else return true
    (lapses_at, polled_at) = (earlier.since + 15s, shift.ends_at - 30s)
    now < lapses_at or lapses_at <= polled_at
  })
}
