// The rules that keep the stored tallies in step with the rides. They say what each ride is worth
// to a tally without using `Tally.follow_ride`, so that a mistake there can't be in both.
part of state

fn keep_tally_rules(before: State, after: State, edit tx: Tx) {
  kept_times = tx.keeps_rule("no wait or pickup time is negative", times_only_grow(before, after))
  proved require kept_times

  kept_totals = tx.keeps_rule("the tallies add up the rides", tallies_follow_rides(before, after))
  proved require kept_totals

  kept_pickups =
    tx.keeps_rule("a pickup is timed from its acceptance", pickups_are_timed(before, after))
  proved require kept_pickups
}

// A ride outside a trial adds nothing, so its key doesn't matter.
fn tally_key(ride: Ride) -> (Text, Text, Int) {
  enrollment = ride.arrival.enrollment else return ("", "", 0)
  (enrollment.trial, ride.arrival.zone, Int(enrollment.block))
}

// What one ride adds to its block's tally. This has no `pickup_ms`, since a ride that has ended no
// longer says when it was accepted.
fn share_of(ride: Ride) -> Tally {
  enrollment = ride.arrival.enrollment else return Tally {}
  if enrollment.is_settling { return Tally { left_out: 1 } }
  match ride.status {
    :waiting | :offered(_) | :accepted(_) => Tally { open: 1 }
    :picked_up => Tally { picked_up: 1, wait_ms: max(ride.since.ms() - ride.arrival.at.ms(), 0) }
    :canceled => Tally { canceled: 1 }
    :unserved => Tally { unserved: 1 }
  }
}

fn adds_up(before: State, after: State, field: readonly fn(Tally) -> Int) -> Bool {
  after.rides.totals_match(
    before.rides,
    key: ride => tally_key(ride),
    amount: ride => field(share_of(ride)),
    totals: after.tallies,
    totals_before: before.tallies,
    total: tally => field(tally),
  )
}

// Each tally changes by as much as its rides' shares. But a ride that's deleted leaves its share
// behind, so a change that deletes one can't do anything else to the rides or the tallies.
pub inline fn tallies_follow_rides(before: State, after: State) -> Bool {
  if after.rides.all_changes(before.rides, (_, _, new_row) => new_row is not none) {
    return adds_up(before, after, it => it.left_out)
      and adds_up(before, after, it => it.open)
      and adds_up(before, after, it => it.picked_up)
      and adds_up(before, after, it => it.canceled)
      and adds_up(before, after, it => it.unserved)
      and adds_up(before, after, it => it.wait_ms)
  }

  after.rides.all_changes(before.rides, (_, _, new_row) => new_row is none)
    and after.tallies.all_changes(
      before.tallies,
      (_, old_row, new_row) => (new_row else Tally {}) == (old_row else Tally {}),
    )
}

// A tally's `pickup_ms` changes only with a pickup, and by the time since that ride was accepted.
// So a change can count only one pickup in each tally.
fn pickups_are_timed(before: State, after: State) -> Bool {
  changes_with_pickups = after.tallies.all_changes(before.tallies, (_, old_row, new_row) => {
    (earlier, later) = (old_row else Tally {}, new_row else Tally {})
    later.pickup_ms == earlier.pickup_ms or later.picked_up != earlier.picked_up
  })

  changes_with_pickups and after.rides.all_changes(before.rides, (_, old_row, new_row) => {
    ride = new_row else return true
    if share_of(ride).picked_up == 0 { return true }
    accepted = old_row else return false
    earlier = before.tallies.get(tally_key(ride)) else Tally {}
    later = after.tallies.get(tally_key(ride)) else Tally {}
    accepted.status is :accepted(_)
      and later.picked_up == earlier.picked_up + 1
      and later.pickup_ms == earlier.pickup_ms + max(ride.since.ms() - accepted.since.ms(), 0)
  })
}

// However a ride's times are worked out, they never take anything off a tally.
fn times_only_grow(before: State, after: State) -> Bool {
  after.tallies.all_changes(before.tallies, (_, old_row, new_row) => {
    (earlier, later) = (old_row else Tally {}, new_row else Tally {})
    later.wait_ms >= earlier.wait_ms and later.pickup_ms >= earlier.pickup_ms
  })
}
