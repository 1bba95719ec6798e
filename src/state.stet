// The stored data, and the rules that every change to it has to follow.
import server/saved_state { Tx }
import server/store
import ./model { Model }

// Every other member of the team is an editor.
pub const admin_role = 1

// One published model.
pub data Version { model: Model, published_at: Moment }

pub type State {
  // Versions are numbered from 1. Version 0 is the empty model, which has no row.
  pub versions: store.Table<Int, Version> = store.Table(),
}

pub State is store.Tables

pub const database = saved_state.Database<State>.new()

pub fn State.model_version(self) -> Int { @versions.size() }

// Returns none if no such version has been published.
pub fn State.model_at(self, version: Int) -> Model? {
  if version == 0 { return Model() }
  @versions.read(version, row => copy row.model)
}

pub State is saved_state.Stored {
  keeps_members = true

  fn rules(before: State, after: State, edit tx: Tx) {
    State { versions } = after  // A new table won't compile until it's listed here.

    only_appended = versions.all_changes(before.versions, (number, was, _) => {
      was is none and number == before.model_version() + 1
    })

    tx.guard_rule("model versions are added one at a time, and never altered", only_appended)
  }
}
