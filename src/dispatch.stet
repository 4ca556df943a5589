// The work that goes on in the background.
import server/http
import server/jobs
import server/saved_state { Tx }
import ./state { database, State }

pub fn add_jobs(edit router: http.Router<Text>) {
  router.background(() => jobs.when_due(database, s => s.rides.times(it => it.due), time_out_ride))
}

fn time_out_ride(edit state: State, edit tx: Tx, id: Str) {
  ride = state.rides.get(id) else panic("a row that's due is there")
  match ride.status {
    :waiting => state.rides.put(id, ride.with_status(:unserved, tx.now))
    :canceled | :unserved => state.rides.remove(id)
  }
}
