// The work that goes on in the background: making offers, and ending whatever has run out of time.
// No request matches anyone itself, so its reply takes as long under one policy as the other.
import codec
import server/http
import server/jobs
import server/saved_state { Tx }
import ./ride { Offer, Ride }
import ./round { FreeDriver }
import ./state { database, NextRound, State }

// A zone has a round as soon as a rider starts to wait, and then this often while any do.
const round_interval = 1s

pub fn add_jobs(edit router: http.Router<Text>) {
  router.background(() => jobs.when_due(database, s => s.rounds.times(it => it.due), run_round))
  router.background(() => jobs.when_due(database, s => s.rides.times(it => it.due), time_out_ride))
  router.background(() => jobs.when_due(database, s => s.shifts.times(it => it.due), end_shift))
}

fn run_round(edit state: State, edit tx: Tx, zone_name: Str) {
  zone = state.zones.get(zone_name) else panic("a zone outlasts its rounds")

  // Time-outs can run late, as after a restart, so rides and shifts are checked here too.
  waiting = state.rides
    .all_with_key(it => it.waiting_in, zone_name)
    .to_list()
    .filter(((_, ride)) => tx.now < ride.due_at())
  if waiting.is_empty() { return state.rounds.remove(zone_name) }
  rides = waiting.map(((_, ride)) => ride)
  drivers = free_drivers(state, zone_name, tx.now)

  last_batch_at = state.rounds.get(zone_name)?.last_batch_at
  closes_at = batch_closing(rides, last_batch_at, tx.now)
  closes_batch = closes_at is some(time) and time <= tx.now
  for pair in round.plan(zone, rides, drivers, closes_batch) {
    (id, ride) = waiting[pair.rider]

    // Ids from `tx.new_id()` count up, and would show that a batch's offers were made together.
    offer = Offer {
      id: codec.hex(Random.bytes(16)),
      driver: drivers[pair.driver].id,
      pickup_seconds: pair.seconds,
    }

    state.save_ride(id, ride.with_status(:offered(offer), tx.now), tx.now)
  }

  usual = tx.now + round_interval
  state.rounds.put(
    zone_name,
    if closes_batch {
      NextRound { at: usual, last_batch_at: tx.now }
    } else {
      NextRound { at: min(usual, closes_at else usual), last_batch_at }
    },
  )
}

// A batch opens when a rider starts to wait for one, or is left over from the last. If batches
// closed at fixed times instead, drivers could read the policy from their offers' deadlines.
fn batch_closing(waiting: [Ride], last_batch_at: Moment?, now: Moment) -> Moment? {
  claim (result is none) == waiting.all(ride => ride.policy() is :nearest)

  // It stays open for the `batch_seconds` of the batched rider who has waited longest.
  claim if result is some(closes_at) {
    any first in waiting {
      first.arrival.enrollment is some(enrollment)
        and enrollment.policy is :batched
        and (every ride in waiting { ride.policy() is :nearest or first.since <= ride.since })
        and if first.since <= now and (last_batch_at else now) <= now {
          closes_at
            == max(first.since, last_batch_at else first.since) + 1s * enrollment.batch_seconds
        } else {
          closes_at == now
        }
    }
  }

  first = try waiting.filter(ride => ride.policy() is :batched).min_by(ride => ride.since)
  opened = max(first.since, last_batch_at else first.since)
  if opened > now { return now }  // The clock was set back, which mustn't hold riders up.
  opened + 1s * (first.arrival.enrollment?.batch_seconds else panic("only a trial batches"))
}

fn free_drivers(state: State, zone: Str, now: Moment) -> List<FreeDriver> {
  state.shifts.all_with_key(it => it.zone, zone).to_list().filter_map(((id, shift)) => {
    is_free = now < shift.ends_at and state.rides.count_by(it => it.held_by, id) == 0
    if is_free { FreeDriver { id, position: shift.position } } else { none }
  })
}

fn time_out_ride(edit state: State, edit tx: Tx, id: Str) {
  ride = state.rides.get(id) else panic("a row that's due is there")
  match ride.status {
    :waiting | :accepted(_) => state.save_ride(id, ride.with_status(:unserved, tx.now), tx.now)
    :offered(offer) => {
      state.shifts.remove(offer.driver)  // They may be gone, so they get no more until they poll.
      state.save_ride(id, ride.released(tx.now), tx.now)
    }
    :picked_up | :canceled | :unserved => state.delete_ride(id)
  }
}

fn end_shift(edit state: State, edit _tx: Tx, driver: Str) { state.shifts.remove(driver) }
