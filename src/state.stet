// The stored data. This file has its types, and its parts have the rest.
part lookups, rules, validity

import error
import server/saved_state { Tx }
import server/store
import ./migration { Migration, Steps }
import ./model { Fields, Model, Shape, Value }
import ./publication { is_publication }
import ./repair_ending
import ./repair_matching { Repair }
import ./steps { Step }
import ./trial { Item }

// Every other member of the team is an editor.
pub const admin_role = 1

// One published model, and the steps that led to it from the one before.
pub data Version { model: Model, steps: Steps, published_at: Moment }

// A model change that's still being drafted. `revision` counts the edits of its steps.
pub data Change { base_version: Int, revision: Int, steps: Steps }

// The repairs that one entry or draft is to get if a change is published. `revision` counts the
// changes to them. The row stays when they're withdrawn, so that no revision is used twice.
pub data Repairs { list: List<Repair>, revision: Int = 1 }

// By change, and entry or draft.
pub type RepairTable = store.Table<(Text, Text), Repairs, store.InMemory, RepairTotals>

pub data RepairTotals { by_change: store.Index<Text> }

pub RepairTotals is store.Indexes<(Text, Text), Repairs> {
  fn add_keys(edit self, key: (Text, Text), repairs: Repairs) {
    @by_change.add_amount(key.0, Size(repairs.revision))
  }
}

// A published entry. `revision` counts the edits that editors have published.
pub data Entry { revision: Int, fields: Fields, published_at: Moment }

// The live entry that a draft was started from, and will replace.
pub data Base { entry: Text, revision: Int }

// A value that a draft held in that version of the model, and that the next had no place for.
pub data SetAside { model_version: Int, field: Text, value: Value }

// Someone's unfinished work. It may lack required fields. `revision` counts the changes to it.
pub data Draft {
  content_type: Text,
  author: Text,
  base: Base? = none,
  revision: Int = 1,
  fields: Fields,
  set_aside: List<SetAside> = [],
}

pub fn Draft.item(self, id: Str) -> Item {
  Item { status: :draft, content_type: @content_type, id }
}

// What a request says that its sender has read.
pub type Seen =
  | item(Item, revision: Int)
  | change(id: Text, revision: Int, repairs_revision: Int)
  | trial(change_id: Text, accept_losses: Text?)

pub type State {
  // Versions are numbered from 1. Version 0 is the empty model, which has no row.
  pub versions: store.Table<Int, Version> = store.Table(),
  pub changes: store.Table<Text, Change> = store.Table(),
  pub repairs: RepairTable = store.Table(),
  pub entries: store.Table<(Text, Text), Entry> = store.Table(),  // by type and id
  pub drafts: store.Table<Text, Draft> = store.Table(),

  // The rules can't see a request, so a route puts what it named here, under its sender's id.
  pub seen: store.Table<Text, Seen, store.Unsaved> = store.Table(),
}

pub State is store.Tables

pub const database = saved_state.Database<State>.new()

// Removes a change that has been published or abandoned.
pub fn State.close_change(edit self, id: Str) {
  @changes.remove(id)
  _ = @repairs.remove_range(:under(id))
}
