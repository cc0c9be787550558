// The stored data, and the rules that every change to it has to pass.
import server/saved_state { Tx }
import server/store

// Contractors have the role 0.
pub const manager_role = 1

pub data Contractor { name: Text }

pub type State { pub contractors: store.Table<Text, Contractor> = store.Table() }
pub State is store.Tables

pub const database = saved_state.Database<State>.new()

pub State is saved_state.Stored {
  keeps_members = true

  fn rules(before: State, after: State, edit tx: Tx) {
    State { contractors } = after

    nobody_removed = contractors.all_changes(before.contractors, (_, _, now) => now is not none)
    tx.guard_rule("a contractor's record is never removed", nobody_removed)
  }
}
