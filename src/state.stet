// The stored data, and the rules that every change to it has to pass.
import server/saved_state { Tx }
import server/store
import ./survey { Building, Survey }

// Contractors have the role 0.
pub const manager_role = 1

pub data Contractor { name: Text }

pub type State {
  pub readonly survey: Survey = Survey(),
  pub contractors: store.Table<Text, Contractor> = store.Table(),
}

pub State is store.Tables

pub const database = saved_state.Database<State>.new()

// Each case has the building's position in the upload.
pub type UploadRefusal = | id_taken(Size)

// A refusal can come partway through, and relies on the store to discard the change.
pub fn State.upload(edit self, buildings: [(Text, Building)]) {
  for index, (id, building) in buildings {
    if @survey.buildings.has(id) { fail UploadRefusal.id_taken(index) }
    @survey.add(id, building)
  }
}

pub State is saved_state.Stored {
  keeps_members = true

  fn rules(before: State, after: State, edit tx: Tx) {
    State { survey: _, contractors } = after

    nobody_removed = contractors.all_changes(before.contractors, (_, _, now) => now is not none)
    tx.guard_rule("a contractor's record is never removed", nobody_removed)
  }
}
