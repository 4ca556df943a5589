// The rules that every change to the stored data has to keep. Each file in rules/ begins with a
// list of its own, and then defines them.
//
// `keeps_rule` tests a rule as the server runs, and the `proved require` after it has every route
// and job proved to pass.
part of state

pub State is saved_state.Stored {
  keeps_members = true

  // This runs after every change, whichever route or job made it. If a rule is broken, nothing is
  // saved.
  fn rules(before: State, after: State, edit tx: Tx) {
    // A new table won't compile until it's listed here, as a reminder to give it rules.
    State {
      zones: _,
      trials: _,
      rides: _,
      tallies: _,
      records: _,
      last_numbers: _,
      shifts: _,
      rounds: _,
      recent_keys: _,
      allowances: _,
      clock_read_at: _,
    } = after

    keep_schedule_rules(before, after, edit tx)
    keep_ride_rules(before, after, edit tx)
    keep_tally_rules(before, after, edit tx)
    keep_record_rules(before, after, edit tx)
    keep_deadline_rules(before, after, edit tx)

    // These are about all of the rows, so they're proved, and don't run. They can't join the lists,
    // since a function passes its callees' `proved require` lines on only if it has one itself.
    if not tx.skips_proof {
      proved require if before.has_no_clash() { after.has_no_clash() }
      proved require if before.has_one_offer_each() { after.has_one_offer_each() }
      proved require records_change_only_with_rides(before, after)
    }
  }
}
