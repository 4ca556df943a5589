// The rules that every change to the stored data has to keep.
part of state

pub State is saved_state.Stored {
  keeps_members = true

  // This runs after every change, whichever route or job made it. If a rule is broken, nothing is
  // saved.
  fn rules(before: State, after: State, edit tx: Tx) {
    // A new table won't compile until it's listed here.
    State {
      zones,
      trials,
      rides,
      tallies: _,
      records,
      last_numbers: _,
      shifts: _,
      rounds: _,
      recent_keys: _,
      allowances: _,
      clock_read_at: _,
    } = after

    zones_are_fixed = zones.all_changes(before.zones, (_, was, now) => was is none or now is none)
    kept_zones_are_fixed = tx.keeps_rule("a zone is never redrawn", zones_are_fixed)
    proved require kept_zones_are_fixed

    plans_are_fixed = trials.all_changes(before.trials, (_, was, now) => match (was, now) {
      (none, _) => true
      (some(plan), some(edited)) => plan.stopped_at is none
        and edited == Trial { ..plan, stopped_at: tx.now }
      (some(_), none) => false
    })

    kept_plans_are_fixed =
      tx.keeps_rule("a trial can be stopped, but its plan never changes", plans_are_fixed)
    proved require kept_plans_are_fixed

    // These are about all of the rows, so they're proved, and don't run.
    if not tx.skips_proof {
      proved require if before.has_no_clash() { after.has_no_clash() }
      proved require if before.has_one_offer_each() { after.has_one_offer_each() }
      proved require records_change_only_with_rides(before, after)
    }

    arrivals_are_scheduled = rides.all_changes(before.rides, (_, was, now) => match (was, now) {
      (none, some(new)) => before.is_placed_right(new.arrival, tx.now)
      else => true
    })

    kept_arrivals_are_scheduled =
      tx.keeps_rule("a request arrives under its zone's schedule", arrivals_are_scheduled)
    proved require kept_arrivals_are_scheduled

    arrivals_are_fixed = rides.all_changes(before.rides, (_, was, now) => match (was, now) {
      (some(earlier), some(later)) => later.arrival
        == Arrival { ..earlier.arrival, pickup: later.arrival.pickup }
      else => true
    })

    kept_arrivals_are_fixed =
      tx.keeps_rule("a request keeps the policy under which it arrived", arrivals_are_fixed)
    proved require kept_arrivals_are_fixed

    kept_moves_are_allowed = tx.keeps_rule(
      "a pickup moves only within its zone, and while its rider waits",
      moves_are_allowed(before, after),
    )
    proved require kept_moves_are_allowed

    kept_offers_keep_their_pickups = tx.keeps_rule(
      "an offer is held and accepted only for the pickup that it was made for",
      offers_keep_their_pickups(before, after),
    )
    proved require kept_offers_keep_their_pickups

    kept_moves_are_counted =
      tx.keeps_rule("each move uses one of its ride's five", moves_are_counted(before, after))
    proved require kept_moves_are_counted

    endings_are_final = rides.all_changes(before.rides, (_, was, now) => match was {
      none => true
      some(earlier) => earlier.is_open() == (now is not none)
    })

    kept_endings_are_final = tx.keeps_rule(
      "a ride has to end before it's deleted, and then can't change",
      endings_are_final,
    )
    proved require kept_endings_are_final

    kept_times_only_grow =
      tx.keeps_rule("no wait or pickup time is negative", times_only_grow(before, after))
    proved require kept_times_only_grow

    kept_tallies_add_up =
      tx.keeps_rule("the tallies add up the rides", tallies_follow_rides(before, after))
    proved require kept_tallies_add_up

    kept_pickups_are_timed =
      tx.keeps_rule("a pickup is timed from its acceptance", pickups_are_timed(before, after))
    proved require kept_pickups_are_timed

    kept_requests_are_numbered = tx.keeps_rule(
      "a request in a trial takes the next number",
      requests_are_numbered(before, after),
    )
    proved require kept_requests_are_numbered

    kept_records_follow_rides =
      tx.keeps_rule("a record agrees with its ride", records_follow_rides(before, after))
    proved require kept_records_follow_rides

    kept_deadlines_count = tx.keeps_rule(
      "a ride that has run out ends as unserved, at its deadline",
      run_out_rides_are_unserved(before, after, tx.now),
    )
    proved require kept_deadlines_count

    kept_lapses_end_shifts = tx.keeps_rule(
      "a driver whose offer lapsed has to poll again",
      lapses_end_shifts(before, after, tx.now),
    )
    proved require kept_lapses_end_shifts

    records_are_final = records.all_changes(before.records, (_, was, now) => match was {
      none => true
      some(earlier) => earlier.is_open() == (now is not none)
    })

    kept_records_are_final = tx.keeps_rule(
      "a record has to end before it's deleted, and then can't change",
      records_are_final,
    )
    proved require kept_records_are_final
  }
}
