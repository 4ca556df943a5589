// The stored data, and the rules that it follows. Rows are kept in memory, and each change is
// synced to a log on disk before its response is sent.
import server/saved_state { Tx }
import server/store
import ./trial { Trial }
import ./zone { Zone }

pub type State {
  pub zones: store.Table<Text, Zone> = store.Table(),
  pub trials: store.Table<Text, Trial> = store.Table(),
}

pub State is store.Tables

pub const database = saved_state.Database<State>.new()

pub State is saved_state.Stored {
  keeps_members = true

  // This runs after every change, whichever route or job made it. If a rule is broken, nothing is
  // saved.
  fn rules(before: State, after: State, edit tx: Tx) {
    // A new table won't compile until it's listed here.
    State { zones, trials } = after

    zones_are_fixed = zones.all_changes(before.zones, (_, was, now) => was is none or now is none)
    tx.guard_rule("a zone is never redrawn", zones_are_fixed)

    plans_are_fixed = trials.all_changes(before.trials, (_, was, now) => match (was, now) {
      (none, _) => true
      (some(plan), some(edited)) => plan.stopped_at is none
        and edited == Trial { ..plan, stopped_at: tx.now }
      (some(_), none) => false
    })

    tx.guard_rule("a trial can be stopped, but its plan never changes", plans_are_fixed)
  }
}
