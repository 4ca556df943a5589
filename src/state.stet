// The stored data, and the rules that it follows. Rows are kept in memory, and each change is
// synced to a log on disk before its response is sent.
part deadline_rules, pickup_rules, record_rules, record_table, retries, schedule_rules, tally_rules

import server/saved_state { Tx }
import server/store
import ./allowance { Allowances }
import ./geo { Point }
import ./record { Record }
import ./ride { Arrival, Enrollment, Ride }
import ./tally { Tally }
import ./trial { Trial }
import ./zone { Zone, ZoneName }

pub type State {
  pub zones: store.Table<Text, Zone> = store.Table(),
  pub trials: store.Table<Text, Trial, store.InMemory, TrialIndexes> = store.Table(),
  // Ids sort in order of arrival.
  pub readonly rides: store.Table<Text, Ride, store.InMemory, RideIndexes> = store.Table(),
  // By trial, zone and block.
  pub readonly tallies: store.Table<(Text, Text, Int), Tally> = store.Table(),
  // By trial and number.
  pub readonly records: store.Table<(Text, Int), Record, store.InMemory, RecordIndexes> =
    store.Table(),
  // By trial. These outlast the records, so that no number is used again.
  pub readonly last_numbers: store.Table<Text, Int> = store.Table(),
  pub shifts: store.Table<Text, Shift, store.InMemory, ShiftIndexes> = store.Table(),  // by driver
  // by zone
  pub rounds: store.Table<Text, NextRound, store.InMemory, RoundIndexes> = store.Table(),
  // By member and route.
  pub readonly recent_keys: store.Table<(Text, Text), RecentKeys> = store.Table(),
  pub allowances: Allowances = store.Table(),
  // Nothing reads this. `clock_watch.mark_time` says why it's saved.
  pub clock_read_at: Moment? = none,
}

pub State is store.Tables

pub const database = saved_state.Database<State>.new()

pub data TrialIndexes { ends_in_zone: store.Index<(Text, Moment)> }

pub TrialIndexes is store.Indexes<Text, Trial> {
  fn add_keys(edit self, _id: Text, trial: Trial) {
    if trial.ends_at() == trial.starts_at { return }
    for zone in trial.zones { @ends_in_zone.add((zone, trial.ends_at())) }
  }
}

pub data RideIndexes {
  rider: store.Index<Text>,
  open_for: store.Index<Text>,
  open_in: store.Index<Text>,
  waiting_in: store.Index<Text>,
  held_by: store.Index<Text>,
  unanswered_since: store.Index<Moment>,
  due: store.Due,
}

pub RideIndexes is store.Indexes<Text, Ride> {
  fn add_keys(edit self, _id: Text, ride: Ride) {
    @rider.add(ride.arrival.rider)
    @due.add(ride.due_at())
    if ride.status is :waiting { @waiting_in.add(ride.arrival.zone) }
    if ride.status is :waiting | :offered(_) { @unanswered_since.add(ride.since) }
    if ride.is_open() {
      @open_for.add_unique(ride.arrival.rider)
      @open_in.add(ride.arrival.zone)
    }

    // The store refuses any change that would leave a driver with two offers.
    if ride.offer() is some(offer) { @held_by.add_unique(offer.driver) }
  }
}

// How long a poll keeps a driver available.
pub const shift_time = 30s

// A driver who has polled lately, and so can be sent offers.
pub data Shift { zone: Text, position: Point, ends_at: Moment }
pub data ShiftIndexes { zone: store.Index<Text>, due: store.Due }

pub ShiftIndexes is store.Indexes<Text, Shift> {
  fn add_keys(edit self, _driver: Text, shift: Shift) {
    @zone.add(shift.zone)
    @due.add(shift.ends_at)
  }
}

// When a zone's waiting riders are next looked at.
pub data NextRound { at: Moment, last_batch_at: Moment? }
pub data RoundIndexes { due: store.Due }

pub RoundIndexes is store.Indexes<Text, NextRound> {
  fn add_keys(edit self, _zone: Text, round: NextRound) { @due.add(round.at) }
}

// Every ride is saved through this, so that the tallies and the records miss nothing, and so that a
// ride that's waiting always has a round coming.
pub fn State.save_ride(edit self, id: Str, take ride: Ride, now: Moment) {
  if ride.arrival.enrollment is some(enrollment) {
    key = (enrollment.trial, ride.arrival.zone, Int(enrollment.block))
    var tally = @tallies.get(key) else Tally {}
    tally.follow_ride(@rides.get(id), ride, enrollment.is_settling)
    @tallies.put(key, tally)
  }

  @update_record(@rides.get(id), ride)
  if ride.status is :waiting {
    last_batch_at = @rounds.get(ride.arrival.zone)?.last_batch_at
    @rounds.put(ride.arrival.zone, NextRound { at: now, last_batch_at })
  }

  @rides.put(id, ride)
}

// A driver who let an offer lapse may be gone, so they get no more unless they've polled since.
pub fn State.end_lapsed_shift(edit self, ride: Ride, now: Moment) {
  :offered(offer) = ride.status else return
  shift = @shifts.get(offer.driver) else return
  if shift.ends_at - shift_time < ride.due_at() <= now { @shifts.remove(offer.driver) }
}

pub fn State.delete_ride(edit self, id: Str) { @rides.remove(id) }

pub fn State.ride_held_by(self, driver: Str) -> (Text, Ride)? {
  @rides.find(it => it.held_by, driver)
}

pub fn State.open_ride_of(self, rider: Str) -> (Text, Ride)? {
  claim if result is some((id, ride)) { identical(@rides.row(id), some(ride)) }
  claim every id: Text {
    (result?.0 == id)
      == (@rides.row(id) is some(ride) and ride.is_open() and ride.arrival.rider == rider)
  }

  @rides.find(it => it.open_for, rider)
}

pub spec fn State.holder_of(self, id: Str) -> Text? { @rides.row(id)?.offer()?.driver }

pub fn State.holds_offer(self, driver: Str) -> Bool {
  claim result == any id: Text { @holder_of(id) is some(holder) and holder == driver }

  @rides.count_by(it => it.held_by, driver) > 0
}

// No driver holds two offers at once.
pub spec fn State.has_one_offer_each(self) -> Bool {
  every id: Text {
    every other: Text {
      id == other or @holder_of(id) is none or @holder_of(id) != @holder_of(other)
    }
  }
}

pub proof fn new_state_has_one_offer_each() { claim State {}.has_one_offer_each() }

spec fn is_given_up(was: Ride, ride: Ride, member: Str, now: Moment) -> Bool {
  is_held = was.offer() is some(offer) and offer.driver == member
  if is_held and was.has_run_out(now) { return identical(ride, was.with_status(:unserved, now)) }
  if is_held and not (was.released(now) returns _) { return false }
  freed = if is_held { was.released(now) } else { was }
  is_theirs = was.is_open() and was.arrival.rider == member
  ended = freed.with_status(if freed.has_run_out(now) { :unserved } else { :canceled }, now)
  identical(ride, if is_theirs { ended } else { freed })
}

pub spec fn State.has_given_up_rides(self, before: State, member: Str, now: Moment) -> Bool {
  every id: Text {
    if before.rides.row(id) is some(was) {
      @rides.row(id) is some(ride) and is_given_up(was, ride, member, now)
    } else {
      @rides.row(id) is none
    }
  }
}

// Takes someone out of dispatch.
pub fn State.take_out_of_dispatch(edit self, member: Str, now: Moment) {
  if @open_ride_of(member) is some((_, own)) { @end_lapsed_shift(own, now) }
  @shifts.remove(member)
  @give_up_rides(member, now)
}

// A ride that they were to serve goes back in line, and one that they asked for is canceled, unless
// it has run out.
fn State.give_up_rides(edit self, member: Str, now: Moment) {
  claim @has_given_up_rides(old self, member, now)
  claim tallies_follow_rides(old self, self)
  claim every id: Text {
    if @rides.row(id) is some(ride) and ride.record_key() is some(key) {
      identical(@rides.row(id), (old self).rides.row(id))
        or (@records.row(key) is some(record)
          and is_kept_up(record, (old self).rides.row(id), ride))
    }
  }

  serving = @ride_held_by(member)
  if serving is some((id, held)) { @save_ride(id, held.left_by_driver(now), now) }
  if @rides.find(it => it.open_for, member) is some((id, own)) {
    // A proof starts from any stored rows, so it doesn't know that numbers differ.
    if serving is some((held_id, held)) and held_id != id and own.record_key() is some(key) {
      if held.record_key() == key { panic("no two rides share a record") }
    }

    @save_ride(id, own.left_by_rider(now), now)
  }
}

pub fn State.zone_at(self, point: Point) -> Text? {
  claim if result is some(name) { @zones.row(name) is some(zone) and zone.area.contains(point) }

  for row in @zones.all() {
    if row.value().area.contains(point) { return row.key() }
  }

  none
}

pub fn State.has_clash_with(self, trial: Trial) -> Bool {
  claim result or every (_, other) in @trials.entries() {
    not other.clashes_with(trial) and not trial.clashes_with(other)
  }

  @trials.all().values().any(other => other.clashes_with(trial))
}

// A zone's trials don't overlap, so only the next one to end can be running.
pub fn State.enrollment(self, zone: Str, time: Moment) -> Enrollment? {
  claim if result is some(found) { is_scheduled(@trials.row(found.trial), zone, time, found) }
  claim if result is some(found) {
    found.number is some(number) and number == @last_number(found.trial) + 1
  }

  // A proof can't follow this walk, since a trial has many keys in the index. One that it could
  // follow would read all of the zone's past trials for every request.
  tested claim if result is none and @has_no_clash() {
    every (_, trial) in @trials.entries() {
      trial.block_at(time) is none or not trial.zones.any(name => name == zone)
    }
  }

  unfinished = @trials.all_by(it => it.ends_in_zone).under(zone).after((zone, time))
  [(id, trial)] = unfinished.limit(1).to_list() else return none
  ride.enroll(id, trial, ZoneName(zone), time, @last_number(id) + 1)
}

pub State is saved_state.Stored {
  keeps_members = true

  // This runs after every change, whichever route or job made it. If a rule is broken, nothing is
  // saved.
  fn rules(before: State, after: State, edit tx: Tx) {
    // A new table won't compile until it's listed here.
    State {
      zones,
      trials,
      rides,
      tallies: _,
      records,
      last_numbers: _,
      shifts: _,
      rounds: _,
      recent_keys: _,
      allowances: _,
      clock_read_at: _,
    } = after

    zones_are_fixed = zones.all_changes(before.zones, (_, was, now) => was is none or now is none)
    kept_zones_are_fixed = tx.keeps_rule("a zone is never redrawn", zones_are_fixed)
    proved require kept_zones_are_fixed

    plans_are_fixed = trials.all_changes(before.trials, (_, was, now) => match (was, now) {
      (none, _) => true
      (some(plan), some(edited)) => plan.stopped_at is none
        and edited == Trial { ..plan, stopped_at: tx.now }
      (some(_), none) => false
    })

    kept_plans_are_fixed =
      tx.keeps_rule("a trial can be stopped, but its plan never changes", plans_are_fixed)
    proved require kept_plans_are_fixed

    // These are about all of the rows, so they're proved, and don't run.
    if not tx.skips_proof {
      proved require if before.has_no_clash() { after.has_no_clash() }
      proved require if before.has_one_offer_each() { after.has_one_offer_each() }
      proved require records_change_only_with_rides(before, after)
    }

    arrivals_are_scheduled = rides.all_changes(before.rides, (_, was, now) => match (was, now) {
      (none, some(new)) => before.is_placed_right(new.arrival, tx.now)
      else => true
    })

    kept_arrivals_are_scheduled =
      tx.keeps_rule("a request arrives under its zone's schedule", arrivals_are_scheduled)
    proved require kept_arrivals_are_scheduled

    arrivals_are_fixed = rides.all_changes(before.rides, (_, was, now) => match (was, now) {
      (some(earlier), some(later)) => later.arrival
        == Arrival { ..earlier.arrival, pickup: later.arrival.pickup }
      else => true
    })

    kept_arrivals_are_fixed =
      tx.keeps_rule("a request keeps the policy under which it arrived", arrivals_are_fixed)
    proved require kept_arrivals_are_fixed

    kept_moves_are_allowed = tx.keeps_rule(
      "a pickup moves only within its zone, and while its rider waits",
      moves_are_allowed(before, after),
    )
    proved require kept_moves_are_allowed

    kept_offers_keep_their_pickups = tx.keeps_rule(
      "an offer is held and accepted only for the pickup that it was made for",
      offers_keep_their_pickups(before, after),
    )
    proved require kept_offers_keep_their_pickups

    kept_moves_are_counted =
      tx.keeps_rule("each move uses one of its ride's five", moves_are_counted(before, after))
    proved require kept_moves_are_counted

    endings_are_final = rides.all_changes(before.rides, (_, was, now) => match was {
      none => true
      some(earlier) => earlier.is_open() == (now is not none)
    })

    kept_endings_are_final = tx.keeps_rule(
      "a ride has to end before it's deleted, and then can't change",
      endings_are_final,
    )
    proved require kept_endings_are_final

    kept_times_only_grow =
      tx.keeps_rule("no wait or pickup time is negative", times_only_grow(before, after))
    proved require kept_times_only_grow

    kept_tallies_add_up =
      tx.keeps_rule("the tallies add up the rides", tallies_follow_rides(before, after))
    proved require kept_tallies_add_up

    kept_pickups_are_timed =
      tx.keeps_rule("a pickup is timed from its acceptance", pickups_are_timed(before, after))
    proved require kept_pickups_are_timed

    kept_requests_are_numbered = tx.keeps_rule(
      "a request in a trial takes the next number",
      requests_are_numbered(before, after),
    )
    proved require kept_requests_are_numbered

    kept_records_follow_rides =
      tx.keeps_rule("a record agrees with its ride", records_follow_rides(before, after))
    proved require kept_records_follow_rides

    kept_deadlines_count = tx.keeps_rule(
      "a ride that has run out ends as unserved, at its deadline",
      run_out_rides_are_unserved(before, after, tx.now),
    )
    proved require kept_deadlines_count

    kept_lapses_end_shifts = tx.keeps_rule(
      "a driver whose offer lapsed has to poll again",
      lapses_end_shifts(before, after, tx.now),
    )
    proved require kept_lapses_end_shifts

    records_are_final = records.all_changes(before.records, (_, was, now) => match was {
      none => true
      some(earlier) => earlier.is_open() == (now is not none)
    })

    kept_records_are_final = tx.keeps_rule(
      "a record has to end before it's deleted, and then can't change",
      records_are_final,
    )
    proved require kept_records_are_final
  }
}
