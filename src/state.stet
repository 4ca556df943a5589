// The stored data, and the rules that it follows. Rows are kept in memory, and each change is
// synced to a log on disk before its response is sent.
import server/saved_state { Tx }
import server/store
import ./zone { Zone }

pub type State { pub zones: store.Table<Text, Zone> = store.Table() }
pub State is store.Tables

pub const database = saved_state.Database<State>.new()

pub State is saved_state.Stored {
  keeps_members = true

  // This runs after every change, whichever route or job made it. If a rule is broken, nothing is
  // saved.
  fn rules(before: State, after: State, edit tx: Tx) {
    // A new table won't compile until it's listed here.
    State { zones } = after

    zones_are_fixed = zones.all_changes(before.zones, (_, was, now) => was is none or now is none)
    tx.guard_rule("a zone is never redrawn", zones_are_fixed)
  }
}
