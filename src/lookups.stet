// What the routes and the rules look up in the stored data.
part of state

pub fn State.model_version(self) -> Int { @versions.size() }

// Returns none if no such version has been published.
pub fn State.model_at(self, version: Int) -> Model? {
  if version == 0 { return Model() }
  @versions.read(version, row => copy row.model)
}

pub fn State.shape_at(self, content_type: Str, version: Int) -> Shape? {
  try @versions.read(version, row => copy row.model.get(content_type))
}

// A type's shape in the published model.
pub fn State.shape(self, content_type: Str) -> Shape? { @shape_at(content_type, @model_version()) }

// The steps that a type has been through since that version, in order.
pub fn State.steps_since(self, content_type: Str, version: Int) -> List<Step> {
  var found = List<Step>()
  for row in @versions.all().after(version) {
    for changed, type_steps in row.read(published => copy published.steps) {
      if changed == content_type { found.extend(type_steps) }
    }
  }

  found
}

// Whether this version has been published, and no later one has a step for the type.
pub fn State.is_unchanged_since(self, content_type: Str, version: Int) -> Bool {
  @versions.has(version) and @steps_since(content_type, version).is_empty()
}

// Whether another change has been published since this one's steps were written.
pub fn State.is_outdated(self, change: Change) -> Bool { change.base_version != @model_version() }

// Returns a change that can be tried on the content as it is now, or else fails with a 4xx.
pub fn State.current_change(self, id: Str) -> Change {
  change = error.found(@changes.get(id))
  if @is_outdated(change) {
    fail error.conflict("The model has changed. Send the steps again.", code: "outdated_change")
  }

  change
}

// Returns none if there's no such entry or draft.
pub fn State.item_revision(self, item: Item) -> Int? {
  match item.status {
    :live => @entries.read((item.content_type, item.id), entry => entry.revision)
    :draft => @drafts.read(item.id, draft => draft.revision)
  }
}

pub fn State.repairs_for(self, change_id: Str, item_id: Str) -> List<Repair> {
  @repairs.get((change_id, item_id))?.list else []
}

pub fn State.repairs_revision(self, change_id: Str, item_id: Str) -> Int {
  @repairs.read((change_id, item_id), row => row.revision) else 0
}

// The sum of its items' revisions. Those only rise, and stay while the change is open, so this
// rises just when one of them does.
pub fn State.change_repairs_revision(self, change_id: Str) -> Int {
  @repairs.sum_by(it => it.by_change, change_id)
}

pub fn State.migration(self, change: Change) -> Migration {
  start = @model_at(change.base_version) else panic("a change starts from a published model")
  var history = Map<Text, List<Step>>()
  for row in @versions.all().through(change.base_version) {
    for changed, type_steps in row.read(published => copy published.steps) {
      if change.steps.has(changed) { history.get_or_insert(changed, []).extend(type_steps) }
    }
  }

  Migration(start, change.steps, history)
}

// Refuses a write whose sender hasn't seen the latest revision of what it affects.
pub fn require_revision(current: Int, seen: Int) {
  if seen != current {
    fail error.conflict("It has changed since you read it. Read it again.", code: "stale_revision")
  }
}
