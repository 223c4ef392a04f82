// The saved data, and the rules that every change to it has to follow.
import server/saved_state
import server/store
import ./names { Name }
import ./rejection { Rejection }
import ./surface { Length }

const max_tunnels = 10_000

pub data Tunnel { length: Length }

pub type State { pub readonly tunnels: store.Table<Name, Tunnel> = store.Table() }

pub State is store.Tables

pub const database = saved_state.Database<State>.new()

pub State is saved_state.Stored {
  // This runs after every change, and nothing is saved if a rule is broken.
  fn rules(before: State, after: State, edit tx: saved_state.Tx) {
    tunnels_are_fixed = after.tunnels.all_old_rows(before.tunnels, _ => false)
    tx.guard_rule("a tunnel is never changed or removed", tunnels_are_fixed)
  }
}

// ## Tunnels

pub fn State.add_tunnel(edit self, name: Name, length: Length) {
  if @tunnels.has(name) { fail Rejection(:exists, "there's already a tunnel {name}") }
  if @tunnels.size() >= max_tunnels { fail Rejection(:full, "the limit is {max_tunnels} tunnels") }
  @tunnels.insert(name, Tunnel { length })
}
