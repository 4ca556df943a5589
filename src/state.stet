// The stored data. Rows are kept in memory, and each change is synced to a log on disk before its
// response is sent. The parts in state/ have each table's indexes and lookups, and state/rules.stet
// has what every change must obey.
part state/leaving, state/record_table, state/retries, state/ride_table, state/shifts
part state/trial_table
part state/rules, state/rules/deadline_rules, state/rules/record_rules, state/rules/ride_rules
part state/rules/schedule_rules, state/rules/tally_rules

import server/saved_state { Tx }
import server/store
import ./allowance { Allowances }
import ./deadlines
import ./geo { Point }
import ./matching
import ./record { Record }
import ./ride { Arrival, Enrollment, Ride }
import ./tally { Tally }
import ./trial { Trial }
import ./zone { Zone, ZoneName }

pub type State {
  pub zones: store.Table<Text, Zone> = store.Table(),
  pub trials: store.Table<Text, Trial, store.InMemory, TrialIndexes> = store.Table(),
  // Ids sort in order of arrival.
  pub readonly rides: store.Table<Text, Ride, store.InMemory, RideIndexes> = store.Table(),
  // By trial, zone and block.
  pub readonly tallies: store.Table<(Text, Text, Int), Tally> = store.Table(),
  // By trial and number.
  pub readonly records: store.Table<(Text, Int), Record, store.InMemory, RecordIndexes> =
    store.Table(),
  // By trial. These outlast the records, so that no number is used again.
  pub readonly last_numbers: store.Table<Text, Int> = store.Table(),
  // By driver.
  pub shifts: store.Table<Text, Shift, store.InMemory, ShiftIndexes> = store.Table(),
  // By zone.
  pub rounds: store.Table<Text, NextRound, store.InMemory, RoundIndexes> = store.Table(),
  // By member and route.
  pub readonly recent_keys: store.Table<(Text, Text), RecentKeys> = store.Table(),
  pub allowances: Allowances = store.Table(),
  // Nothing reads this. `clock_watch.mark_time` says why it's saved.
  pub clock_read_at: Moment? = none,
}

pub State is store.Tables

pub const database = saved_state.Database<State>.new()

// When a zone's waiting riders are next looked at.
pub data NextRound { at: Moment, last_batch_at: Moment? }
pub data RoundIndexes { due: store.Due }

pub RoundIndexes is store.Indexes<Text, NextRound> {
  fn add_keys(edit self, _zone: Text, round: NextRound) { @due.add(round.at) }
}

pub fn State.zone_at(self, point: Point) -> Text? {
  claim if result is some(name) { @zones.row(name) is some(zone) and zone.area.contains(point) }

  for row in @zones.all() {
    if row.value().area.contains(point) { return row.key() }
  }

  none
}
