// The work that goes on in the background: making offers, and ending whatever has run out of time.
// No request matches anyone itself, so its reply takes as long under one policy as the other.
import codec
import server/http
import server/jobs
import server/saved_state { Tx }
import ./allowance
import ./deadlines { time_out_ride }
import ./matching { Assignment }
import ./ride { Offer, Ride }
import ./round { FreeDriver }
import ./state { database, NextRound, State }

// A zone has a round as soon as a rider starts to wait, and then this often while any do.
pub const round_interval = 1s

// `when_due` throws away a step that leaves its row's time as it was, and the row is then stuck. So
// each step claims that its row is gone, or isn't due until later.
pub fn add_jobs(edit router: http.Router<Text>) {
  router.background(() => jobs.when_due(database, s => s.rounds.times(it => it.due), run_round))
  router.background(() => jobs.when_due(database, s => s.rides.times(it => it.due), time_out_ride))
  router.background(() => jobs.when_due(database, s => s.shifts.times(it => it.due), end_shift))
  router.background(() => jobs.when_due(database, s => s.records.times(it => it.due), drop_record))
  router.background(
    () => jobs.when_due(database, s => s.allowances.times(it => it.due), drop_allowance)
  )
}

fn run_round(edit state: State, edit tx: Tx, zone_name: Str) {
  // It saves the offers that are planned for the zone's waiting riders and free drivers, and closes
  // the batch when its time has come.
  claim if (old state).zones.row(zone_name) is some(market) {
    riders = waiting_rides(old state, zone_name, tx.now)
    free = free_drivers(old state, zone_name, tx.now)
    line = riders.map(((_, ride)) => ride)
    closing = batch_closing(line, (old state).rounds.row(zone_name)?.last_batch_at, tx.now)
    planned = round.plan(market, line, free, closing is some(time) and time <= tx.now)
    are_offered(old state, state, riders, free, planned)
  }

  claim if state.rounds.row(zone_name) is some(next) { tx.now < next.at <= tx.now + round_interval }

  zone = state.zones.get(zone_name) else panic("a zone outlasts its rounds")
  waiting = waiting_rides(state, zone_name, tx.now)
  if waiting.is_empty() { return state.rounds.remove(zone_name) }
  rides = waiting.map(((_, ride)) => ride)
  drivers = free_drivers(state, zone_name, tx.now)

  last_batch_at = state.rounds.get(zone_name)?.last_batch_at
  closes_at = batch_closing(rides, last_batch_at, tx.now)
  closes_batch = closes_at is some(time) and time <= tx.now
  assignments = round.plan(zone, rides, drivers, closes_batch)
  spec before = state
  for done, assignment in assignments {
    invariant are_offered(before, state, waiting, drivers, assignments[..done])
    invariant every at in done..assignments.size {
      identical(
        state.rides.row(waiting[assignments[at].rider].0),
        some(waiting[assignments[at].rider].1),
      )
    }

    (id, ride) = waiting[assignment.rider]

    // Ids from `tx.new_id()` count up, and would show that a batch's offers were made together.
    offer = Offer {
      id: codec.hex(Random.bytes(16)),
      driver: drivers[assignment.driver].id,
      pickup_seconds: assignment.seconds,
    }

    state.save_ride(id, ride.with_status(:offered(offer), tx.now), tx.now)
  }

  prove if before.has_one_offer_each() { state.has_one_offer_each() }

  usual = tx.now + round_interval
  state.rounds.put(
    zone_name,
    if closes_batch {
      NextRound { at: usual, last_batch_at: tx.now }
    } else {
      NextRound { at: min(usual, closes_at else usual), last_batch_at }
    },
  )
}

// Each assignment's ride is now offered to that assignment's driver, and no other ride has changed.
spec fn are_offered(
  before: State,
  after: State,
  waiting: [(Text, Ride)],
  drivers: [FreeDriver],
  assignments: [Assignment],
) -> Bool {
  (every assignment in assignments {
    waiting.get(assignment.rider) is some((id, _))
      and after.rides.row(id)?.status is some(:offered(offer))
      and drivers.get(assignment.driver)?.id == offer.driver
      and offer.pickup_seconds == assignment.seconds
  })
    and every id: Text {
      identical(after.rides.row(id), before.rides.row(id)) or any assignment in assignments {
        waiting.get(assignment.rider) is some((offered, _)) and offered == id
      }
    }
}

// A batch opens when a rider starts to wait for one, or is left over from the last. If batches
// closed at fixed times instead, a single offer's deadline would show its policy.
fn batch_closing(waiting: [Ride], last_batch_at: Moment?, now: Moment) -> Moment? {
  claim (result is none) == waiting.all(ride => ride.policy() is :nearest)

  // It stays open for the `batch_seconds` of the batched rider who has waited longest.
  claim if result is some(closes_at) {
    any first in waiting {
      first.arrival.enrollment is some(enrollment)
        and enrollment.policy is :batched
        and (every ride in waiting { ride.policy() is :nearest or first.since <= ride.since })
        and if first.since <= now and (last_batch_at else now) <= now {
          closes_at
            == max(first.since, last_batch_at else first.since) + 1s * enrollment.batch_seconds
        } else {
          closes_at == now
        }
    }
  }

  first = try waiting.filter(ride => ride.policy() is :batched).min_by(ride => ride.since)
  opened = max(first.since, last_batch_at else first.since)
  if opened > now { return now }  // The clock was set back, so this could be a long wait.
  opened + 1s * (first.arrival.enrollment?.batch_seconds else panic("only a trial batches"))
}

// Time-outs can run late, as after a restart, so this and `free_drivers` check the deadlines too.
fn waiting_rides(state: State, zone: Str, now: Moment) -> List<(Text, Ride)> {
  claim every entry in result { identical(state.rides.row(entry.0), some(entry.1)) }
  claim every id: Text {
    result.any(entry => entry.0 == id)
      == (state.rides.row(id) is some(ride)
        and ride.status is :waiting
        and ride.arrival.zone == zone
        and now < ride.search_ends_at)
  }

  // Ids sort in order of arrival.
  claim every j in 0..result.size {
    every i in 0..j { result[i].0 < result[j].0 }
  }

  state.rides
    .all_with_key(it => it.waiting_in, zone)
    .to_list()
    .filter(((_, ride)) => not deadlines.has_run_out(ride, now))
}

fn free_drivers(state: State, zone: Str, now: Moment) -> List<FreeDriver> {
  claim every driver in result {
    identical(state.shifts.row(driver.id)?.position, some(driver.position))
  }

  claim every id: Text {
    result.any(driver => driver.id == id)
      == (state.shifts.row(id) is some(shift)
        and shift.zone == zone
        and now < shift.ends_at
        and every ride_id: Text { state.holder_of(ride_id) != id })
  }

  claim every j in 0..result.size {
    every i in 0..j { result[i].id != result[j].id }
  }

  shifts = state.shifts.all_with_key(it => it.zone, zone).to_list()
  prove every j in 0..shifts.size {
    every i in 0..j { shifts[i].0 != shifts[j].0 }
  }

  shifts.filter_map(((id, shift)) => {
    is_free = now < shift.ends_at and not state.holds_offer(id)
    if is_free { FreeDriver { id, position: shift.position } } else { none }
  })
}

fn end_shift(edit state: State, edit _tx: Tx, driver: Str) {
  claim state.shifts.row(driver) is none

  state.shifts.remove(driver)
}

fn drop_record(edit state: State, edit _tx: Tx, key: (Text, Int)) {
  claim state.records.row(key) is none

  state.delete_record(key)
}

fn drop_allowance(edit state: State, edit tx: Tx, address: u64) {
  claim if state.allowances.row(address) is some(kept) { tx.now < kept.check_at }

  allowance.forget_if_full(edit state.allowances, address, tx.now)
}
