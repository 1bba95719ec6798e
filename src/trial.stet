// Trying a change on all of the content. The report and the publication both come from `run`, so
// what's published is what was tried.
import json { Json }
import ./conversion { Conversion, Finding, Status }
import ./fingerprint { Fingerprint, Loss, is_fingerprint_of }
import ./migration { Migration }
import ./model { Fields }
import ./state { State }
import ./steps { Plan }

// A live entry or a draft.
pub data Item { status: Status, content_type: Text, id: Text }

// Where the API serves the item.
pub fn Item.path(self) -> Text {
  match @status {
    :draft => "/drafts/{@id}"
    :live => "/entries/{@content_type}/{@id}"
  }
}

pub data Summary is Json {
  entries_tried: Int = 0,
  drafts_tried: Int = 0,
  repairs_needed: Int = 0,
  losses: Int = 0,

  // A hash of every loss, with its item and its value. An administrator accepts the losses by
  // sending it back, which therefore can't accept a loss that has come about since.
  losses_fingerprint: Text? = none,
}

// What the change makes of one item.
pub data Tried { item: Item, converted: Conversion }

pub data Trial {
  summary: Summary,
  tried: ProofOnly<List<Tried>>,
  kept: List<Tried>,  // the same, if they were asked for
}

// Converts each item whose type has steps, in the order of their paths, and saves nothing.
pub fn run(
  state: State,
  change_id: Str,
  migration: Migration,
  keeps_results: Bool,
  visit: fn(Item, Conversion),
) -> Trial {
  claim tries_everything(state, change_id, migration, result.tried)
  claim sums_up(result.summary, result.tried)
  claim if keeps_results { identical(result.kept, result.tried) }

  items = affected_items(state, migration)
  var tally = Tally {}, kept = List<Tried>()
  spec var tried = List<Tried>()
  for done, item in items {
    invariant tried.size == done and every at in 0..done {
      tried[at].item == items[at] and is_conversion_of(state, change_id, migration, tried[at])
    }

    invariant if keeps_results { identical(kept, tried) }
    invariant counts(tally.summary, tried) and tally.summary.losses_fingerprint is none
    invariant identical(tally.fingerprint.losses, losses_in(tried))

    converted = convert_item(state, change_id, migration, item)
    tally.add(item, converted.findings)
    visit(item, converted)
    spec tried = tried + [Tried { item, converted }]
    if keeps_results { kept.push(Tried { item, converted }) }
  }

  Trial { summary: tally.finish(), tried: proof_only(tried), kept }
}

// The items whose types have steps, in the order of their paths.
pub fn affected_items(state: State, migration: Migration) -> List<Item> {
  claim every item: Item { result.has(item) == is_affected(state, migration, item) }
  claim every at in 0..result.size {
    every earlier in 0..at { result[earlier] != result[at] }
  }

  var items = List<Item>()
  for row in state.drafts.all() {
    invariant every item: Item {
      items.has(item)
        == (item.status is :draft
          and is_affected(state, migration, item)
          and not _rest.rows_left().has(item.id))
    }

    invariant every at in 0..items.size {
      every earlier in 0..at { items[earlier] != items[at] }
    }

    content_type = row.read(draft => copy draft.content_type)
    if migration.plans.has(content_type) {
      items.push(Item { status: :draft, content_type, id: row.key() })
    }
  }

  for row in state.entries.all() {
    invariant every item: Item {
      items.has(item)
        == (is_affected(state, migration, item)
          and (item.status is :draft or not _rest.rows_left().has((item.content_type, item.id))))
    }

    invariant every at in 0..items.size {
      every earlier in 0..at { items[earlier] != items[at] }
    }

    (content_type, id) = row.key()
    if migration.plans.has(content_type) { items.push(Item { status: :live, content_type, id }) }
  }

  items
}

pub fn convert_item(state: State, change_id: Str, migration: Migration, item: Item) -> Conversion {
  proved require is_affected(state, migration, item)
  claim is_conversion_of(state, change_id, migration, Tried { item, converted: result })

  plan = migration.plans[item.content_type]
  repairs = state.repairs_for(change_id, item.id)
  converted = match item.status {
    :live => state.entries.read((item.content_type, item.id), entry => {
      conversion.convert(plan, :live, entry.fields, repairs)
    })
    :draft =>
      state.drafts.read(item.id, draft => conversion.convert(plan, :draft, draft.fields, repairs))
  }

  converted else panic("an affected item is there")
}

// The item's own fields, or none if there's no such item.
pub spec fn stored_fields(state: State, item: Item) -> Fields? {
  match item.status {
    :live => state.entries.row((item.content_type, item.id))?.fields
    :draft => if state.drafts.row(item.id) is some(draft)
        and draft.content_type == item.content_type {
      draft.fields
    } else {
      none
    }
  }
}

pub spec fn is_affected(state: State, migration: Migration, item: Item) -> Bool {
  migration.plans.has(item.content_type) and stored_fields(state, item) is not none
}

// It was converted from its own fields, by its type's plan, with its own repairs for this change.
pub spec fn is_conversion_of(
  state: State,
  change_id: Str,
  migration: Migration,
  tried: Tried,
) -> Bool {
  opaque
  item = tried.item
  repairs = state.repairs.row((change_id, item.id))?.list else []
  migration.plans.get(item.content_type) is some(plan)
    and stored_fields(state, item) is some(fields)
    and still_fits(plan, item.status, fields, tried.converted)
    and if conversion.convert(plan, item.status, fields, repairs) returns converted {
      identical(tried.converted, converted)
    }
}

// What fit the plan's first shape fits its last, unless it needs repair.
pub spec fn still_fits(plan: Plan, status: Status, fields: Fields, converted: Conversion) -> Bool {
  if not model.is_well_typed(plan.shapes[0], fields) { return true }
  model.is_well_typed(plan.final_shape(), converted.fields)
    and (status is :draft
      or not model.is_complete(plan.shapes[0], fields)
      or model.is_complete(plan.final_shape(), converted.fields)
      or conversion.needs_repair(converted.findings))
}

// Each item whose type has steps is there once, with its conversion.
pub spec fn tries_everything(
  state: State,
  change_id: Str,
  migration: Migration,
  tried: [Tried],
) -> Bool {
  (every item: Item {
    is_affected(state, migration, item) == any one in tried { one.item == item }
  })
    and (every at in 0..tried.size {
      every earlier in 0..at { tried[earlier].item != tried[at].item }
    })
    and every one in tried { is_conversion_of(state, change_id, migration, one) }
}

pub spec fn losses_in(tried: [Tried]) -> [Loss] {
  tried.flat_map(one => losses_of(one.item, one.converted.findings))
}

spec fn losses_of(item: Item, findings: [Finding]) -> [Loss] {
  findings.filter(it => it.trouble is :loss).map(finding => Loss { item, finding })
}

spec fn counts(summary: Summary, tried: [Tried]) -> Bool {
  summary.entries_tried == tried.count(one => one.item.status is :live)
    and summary.drafts_tried == tried.count(one => one.item.status is :draft)
    and summary.losses == losses_in(tried).size
    and summary.repairs_needed
      == tried.sum(one => one.converted.findings.count(it => it.trouble is :needs_repair))
}

// The counts are right, and the fingerprint is that of all the losses, if there are any.
pub spec fn sums_up(summary: Summary, tried: [Tried]) -> Bool {
  counts(summary, tried) and match summary.losses_fingerprint {
    some(text) => summary.losses > 0 and is_fingerprint_of(text, losses_in(tried))
    none => summary.losses == 0
  }
}

type Tally { summary: Summary = Summary {}, fingerprint: Fingerprint = Fingerprint() }

fn Tally.add(edit self, item: Item, findings: [Finding]) {
  claim @summary.losses == old @summary.losses + findings.count(it => it.trouble is :loss)
  claim @summary.repairs_needed
    == old @summary.repairs_needed + findings.count(it => it.trouble is :needs_repair)
  claim identical(@fingerprint.losses, old @fingerprint.losses + losses_of(item, findings))

  match item.status {
    :live => @summary.entries_tried += 1
    :draft => @summary.drafts_tried += 1
  }

  for done, finding in findings {
    invariant identical(
      @fingerprint.losses,
      old @fingerprint.losses + losses_of(item, findings[..done]),
    )

    match finding.trouble {
      :needs_repair => @summary.repairs_needed += 1
      :loss => {
        @summary.losses += 1
        @fingerprint.add(Loss { item, finding })
      }
    }
  }
}

fn Tally.finish(self) -> Summary {
  if @summary.losses == 0 { return @summary }
  Summary { ..@summary, losses_fingerprint: @fingerprint.text() }
}
