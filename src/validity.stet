// What it means for the stored content to fit the published model. Only claims use this.
part of state

// Every entry satisfies the published model, and every draft has only its type's fields and kinds.
pub spec fn State.is_valid(self) -> Bool {
  (every key: (Text, Text) { @entry_is_valid(key) }) and every id: Text { @draft_is_valid(id) }
}

pub spec fn State.entry_is_valid(self, key: (Text, Text)) -> Bool {
  entry = @entries.row(key) else return true
  @published_shape(key.0) is some(shape)
    and model.is_well_typed(shape, entry.fields)
    and model.is_complete(shape, entry.fields)
}

pub spec fn State.draft_is_valid(self, id: Str) -> Bool {
  draft = @drafts.row(id) else return true
  @published_shape(draft.content_type) is some(shape) and model.is_well_typed(shape, draft.fields)
}

pub spec fn State.published_shape(self, content_type: Str) -> Shape? {
  if @versions.row(@versions.size()) is some(version) {
    version.model.get(content_type)
  } else {
    none
  }
}

pub proof fn a_new_state_is_valid() { claim State {}.is_valid() }
