// Ending repairs for good. A repair was made for what a field held, so it ends once someone has
// decided on that field again: by editing it, or by publishing a repair or a row for it.
import ./migration { Migration }
import ./model { Fields }
import ./origin { Origin }
import ./state { RepairTable, Repairs, State }
import ./trial { Tried }

// Call this when an editor replaces an item's fields. In every open change, it ends the repairs
// that come from a field whose value is no longer the same.
pub fn end_for_edit(edit state: State, content_type: Str, item_id: Str, was: Fields, now: Fields) {
  claim identical(state, State { ..old state, repairs: state.repairs })
  claim are_ended_by_edit(old state, state.repairs, content_type, item_id, was, now)

  change_ids = state.changes.all().keys().filter(id => state.repairs.has((id, item_id)))
  if change_ids.is_empty() { return }

  history = state.steps_since(content_type, 0)
  edited = (was.keys() + now.keys())
    .filter(name => was.get(name) != now.get(name))
    .map(name => Origin.of(name, history))
  prove identical(history, (old state).steps_since(content_type, 0))
  prove every name: Text {
    was.get(name) == now.get(name) or edited.has(Origin.of(name, history))
  }

  for done, change_id in change_ids {
    invariant every earlier in change_ids[..done] {
      every repair in state.repairs.row((earlier, item_id))?.list else [] {
        every field in edited { not repair.field_origin().comes_from(field) }
      }
    }

    end_in_change(edit state, change_id, item_id, edited)
  }

  spec open_ids = (old state).changes.all().keys()
  prove every id in open_ids {
    state.repairs.row((id, item_id)) is none or change_ids.has(id)
  }

  prove every id in open_ids {
    every repair in state.repairs.row((id, item_id))?.list else [] {
      every field in edited { not repair.field_origin().comes_from(field) }
    }
  }

  spec left = open_ids.flat_map(id => state.repairs.get((id, item_id))?.list else [])
  prove every repair in left {
    every field in edited { not repair.field_origin().comes_from(field) }
  }
}

// No open change is left with a repair of the item that comes from a field whose value has changed.
// The store's rules check every edit by this, so keep it apart from `end_for_edit`.
pub fn are_ended_by_edit(
  before: State,
  repairs: RepairTable,
  content_type: Str,
  item_id: Str,
  was: Fields,
  now: Fields,
) -> Bool {
  left = before.changes.all().keys().flat_map(id => repairs.get((id, item_id))?.list else [])
  if left.is_empty() { return true }

  history = before.steps_since(content_type, 0)
  (was.keys() + now.keys()).all(name => {
    if was.get(name) == now.get(name) { return true }
    edited = Origin.of(name, history)
    not left.any(repair => repair.field_origin().comes_from(edited))
  })
}

// Call this when a change is published. Where it uses a repair or a row on an item's field, that
// ends the other changes' repairs that come from the field, as an edit would.
pub fn end_for_publication(
  edit state: State,
  published_id: Str,
  migration: Migration,
  tried: [Tried],
) {
  claim identical(state, State { ..old state, repairs: state.repairs })
  claim adds_no_repair(old state.repairs, state.repairs)
  claim every id: Text {
    if id != published_id and state.changes.row(id) is not none {
      every one in tried { are_ended_by_publication(state.repairs, id, migration, one) }
    }
  }

  other_ids = state.changes.all().keys().filter(id => id != published_id)
  for done, one in tried {
    invariant adds_no_repair(old state.repairs, state.repairs)
    invariant every id in other_ids {
      every earlier in tried[..done] {
        are_ended_by_publication(state.repairs, id, migration, earlier)
      }
    }

    settled = one.converted.settled_fields(migration.plans[one.item.content_type])
    if settled.is_empty() { continue }
    spec so_far = state.repairs
    for at, change_id in other_ids {
      invariant adds_no_repair(so_far, state.repairs)
      invariant every id in other_ids[..at] {
        are_ended_by_publication(state.repairs, id, migration, one)
      }

      end_in_change(edit state, change_id, one.item.id, settled)
    }
  }
}

// The change has no repair of the item that comes from a field which its conversion settled.
pub spec fn are_ended_by_publication(
  repairs: RepairTable,
  change_id: Str,
  migration: Migration,
  tried: Tried,
) -> Bool {
  migration.plans.get(tried.item.content_type) is some(plan)
    and every repair in repairs.row((change_id, tried.item.id))?.list else [] {
      every field: Origin {
        if tried.converted.settles(plan, field) { not repair.field_origin().comes_from(field) }
      }
    }
}

pub spec fn adds_no_repair(before: RepairTable, after: RepairTable) -> Bool {
  every key: (Text, Text) {
    every repair in after.row(key)?.list else [] { (before.row(key)?.list else []).has(repair) }
  }
}

// Ends those of the change's repairs of the item that come from any of these fields.
fn end_in_change(edit state: State, change_id: Str, item_id: Str, fields: [Origin]) {
  Repairs { list, revision } = state.repairs.get((change_id, item_id)) else return
  kept = list.filter(repair => not fields.any(field => repair.field_origin().comes_from(field)))
  if kept.size < list.size {
    state.repairs.put((change_id, item_id), Repairs { list: kept, revision: revision + 1 })
  }
}
