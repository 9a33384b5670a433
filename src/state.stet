// The stored data, and the rules that every change to it has to pass.
import server/saved_state { Tx }
import server/store
import ./access { Role }
import ./listing/profile { Profile }

const max_portals = 100

pub type State { pub portals: store.Table<Text, Profile> = store.Table() }
pub State is store.Tables

pub const database = saved_state.Database<State>.new()

pub State is saved_state.Stored {
  keeps_members = true

  fn rules(before: State, after: State, edit tx: Tx) {
    // A new table won't compile until it's listed here.
    State { portals } = after

    by_manager = portals.all_changes(before.portals, (_, _, _) => tx.role == Role.manager.rank)
    tx.guard_rule("only a manager defines a portal", by_manager)

    tx.guard_rule(
      "there are at most 100 portals",
      portals.size() <= max_portals,
      message: "There are too many portals.",
    )
  }
}
