// Trying a change on all of the content. The report and the publication both come from `run`, so
// what's published is what was tried.
import json { Json }
import ./conversion { Conversion, Finding, Status }
import ./fingerprint { Fingerprint, Loss }
import ./migration { Migration }
import ./state { State }

// A live entry or a draft.
pub data Item { status: Status, content_type: Text, id: Text }

// Where the API serves the item.
pub fn Item.path(self) -> Text {
  match @status {
    :draft => "/drafts/{@id}"
    :live => "/entries/{@content_type}/{@id}"
  }
}

pub data Summary is Json {
  entries_tried: Int = 0,
  drafts_tried: Int = 0,
  repairs_needed: Int = 0,
  losses: Int = 0,

  // A hash of every loss, with its item and its value. An administrator accepts the losses by
  // sending it back, which therefore can't accept a loss that has come about since.
  losses_fingerprint: Text? = none,
}

// Converts each item whose type has steps, in the order of their paths, and saves nothing.
pub fn run(
  state: State,
  change_id: Str,
  migration: Migration,
  visit: fn(Item, Conversion),
) -> Summary {
  claim result.losses == 0 or result.losses_fingerprint is not none

  var tally = Tally {}
  for row in state.drafts.all() {
    draft = row.value()
    plan = migration.plans.get(draft.content_type) else continue
    item = Item { status: :draft, content_type: draft.content_type, id: row.key() }
    converted =
      conversion.convert(plan, :draft, draft.fields, state.repairs_for(change_id, item.id))
    tally.add(item, converted.findings)
    visit(item, converted)
  }

  for content_type in migration.plans.keys().sorted() {
    for row in state.entries.all().under(content_type) {
      item = Item { status: :live, content_type, id: row.key().1 }
      repairs = state.repairs_for(change_id, item.id)
      converted =
        conversion.convert(migration.plans[content_type], :live, row.value().fields, repairs)
      tally.add(item, converted.findings)
      visit(item, converted)
    }
  }

  tally.finish()
}

type Tally { summary: Summary = Summary {}, fingerprint: Fingerprint = Fingerprint() }

fn Tally.add(edit self, item: Item, findings: [Finding]) {
  claim @summary.losses == old @summary.losses + findings.count(it => it.trouble is :loss)
  claim @summary.repairs_needed
    == old @summary.repairs_needed + findings.count(it => it.trouble is :needs_repair)

  match item.status {
    :live => @summary.entries_tried += 1
    :draft => @summary.drafts_tried += 1
  }

  for finding in findings {
    match finding.trouble {
      :needs_repair => @summary.repairs_needed += 1
      :loss => {
        @summary.losses += 1
        @fingerprint.add(Loss { item, finding })
      }
    }
  }
}

fn Tally.finish(self) -> Summary {
  claim result.losses == 0 or result.losses_fingerprint is not none

  if @summary.losses == 0 { return @summary }
  Summary { ..@summary, losses_fingerprint: @fingerprint.text() }
}
