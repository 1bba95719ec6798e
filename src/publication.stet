// Publishing a model change, which switches the model and all of the content in one transaction.
part stays_valid

import error
import json { Json }
import server/http { Request, Response, Staff }
import server/saved_state { Tx }
import server/verbs { Verbs }
import ./changes
import ./conversion { Conversion }
import ./fingerprint
import ./migration { Migration }
import ./repair_ending
import ./state { Draft, Entry, SetAside, State, Version, database, require_revision }
import ./trial { Item, Summary, Trial, Tried }

pub fn add_routes(edit router: http.Router<Text>) {
  router.with(changes.bulk_limits, group => group.write("POST /changes/:id/publish", publish))
}

// `accept_losses` is the `losses_fingerprint` of the trial that the administrator read.
data Approval is Json { revision: Int, accept_losses: Text? }
data Published is Json { model_version: Int, losses_accepted: Int }

fn publish(caller: Staff<Text>, request: Request, id: Str, approval: Approval) -> Response {
  database.write(request, caller, (state, tx) => {
    http.json_of(200, publish_change(edit state, tx, id, approval))
  })
}

// The trial is run again here, since the content may have changed since anyone looked.
fn publish_change(edit state: State, tx: Tx, id: Str, approval: Approval) -> Published {
  // Nothing is converted while repairs are needed, or while a loss hasn't been accepted.
  // `is_publication` says less than this in two ways: it's only about calls that succeed, and it
  // would take the fingerprint's hex in either case.
  claim before save_converted(_, _, _, _) {
    last trial.run returned tried
      and tried.summary.repairs_needed <= 0
      and (tried.summary.losses == 0
        or (approval.accept_losses is not none
          and approval.accept_losses == tried.summary.losses_fingerprint))
  }

  // What's saved is what was tried, and the losses that were accepted are all of its losses.
  // No open change is left with a repair that comes from a field which a repair or a row settled.
  claim if succeeds { is_publication(old state, state, id, approval.accept_losses) }

  // `State.rules` needs that, and these.
  claim if succeeds {
    state.seen.row(tx.user_id) is some(:trial(named_id, accepted))
      and named_id == id
      and accepted == approval.accept_losses
      and state.changes.differs_only_at(old state.changes, id)
  }

  claim if succeeds {
    state.model_version() == (old state).model_version() + 1
      and (old state).versions.row(state.model_version()) is none
      and state.versions.differs_only_at(old state.versions, state.model_version())
  }

  claim if succeeds and (old state).is_valid() { state.is_valid() }
  claim repair_ending.adds_no_repair(old state.repairs, state.repairs)

  spec before = state
  change = state.current_change(id)
  require_revision(change.revision, approval.revision)
  migration = state.migration(change)
  Trial { summary, tried, kept } =
    trial.run(state, id, migration, keeps_results: true, (_, _) => {})
  if obstacle(summary, approval.accept_losses) is some(found) { fail obstacle_error(found) }

  spec done = Publication { migration, tried }
  old_version = state.model_version()
  repair_ending.end_for_publication(edit state, id, migration, kept)
  save_all(edit state, kept, old_version)
  version = Version { model: migration.model, steps: change.steps, published_at: tx.now }
  state.versions.insert(old_version + 1, version)
  state.seen.put(tx.user_id, :trial(id, approval.accept_losses))
  state.close_change(id)

  prove done.leads_from(before, state, id)
  prove done.ends_settled_repairs(state)
  proof stays_valid(done, before, state, id)
  Published { model_version: old_version + 1, losses_accepted: summary.losses }
}

pub spec fn is_publication(
  before: State,
  after: State,
  change_id: Str,
  accept_losses: Text?,
) -> Bool {
  opaque
  any done: Publication {
    done.leads_from(before, after, change_id)
      and done.is_accepted_by(accept_losses)
      and done.ends_settled_repairs(after)
  }
}

// One change, and what its trial made of each item.
pub spec data Publication { migration: Migration, tried: List<Tried> }

// `after` has the next version of the model, and each item as the change's trial converted it.
pub spec fn Publication.leads_from(self, before: State, after: State, change_id: Str) -> Bool {
  version = before.versions.size()
  before.changes.row(change_id) is some(change)
    and change.base_version == version
    and before.model_at(version) is some(start)
    and @migration.follows(start, change.steps)
    and after.versions.row(version + 1) is some(published)
    and identical(published.model, @migration.model)
    and identical(published.steps, change.steps)
    and trial.tries_everything(before, change_id, @migration, @tried)
    and (every one in @tried { not conversion.needs_repair(one.converted.findings) })
    and holds_just(before, after, @tried, version)
}

spec fn Publication.is_accepted_by(self, accept_losses: Text?) -> Bool {
  losses = trial.losses_in(@tried)
  losses.is_empty() or (accept_losses is some(text) and fingerprint.is_fingerprint_of(text, losses))
}

spec fn Publication.ends_settled_repairs(self, after: State) -> Bool {
  every id: Text {
    if after.changes.row(id) is not none {
      every one in @tried {
        repair_ending.are_ended_by_publication(after.repairs, id, @migration, one)
      }
    }
  }
}

// Each of these items is saved as it was converted, and no other entry or draft is touched.
spec fn holds_just(before: State, after: State, tried: [Tried], version: Int) -> Bool {
  (every one in tried { is_saved(before, after, one.item, one.converted, version) })
    and (every key: (Text, Text) {
      identical(after.entries.row(key), before.entries.row(key)) or any one in tried {
        one.item.status is :live and (one.item.content_type, one.item.id) == key
      }
    })
    and every id: Text {
      identical(after.drafts.row(id), before.drafts.row(id))
        or any one in tried { one.item.status is :draft and one.item.id == id }
    }
}

spec fn is_saved(
  before: State,
  after: State,
  item: Item,
  converted: Conversion,
  version: Int,
) -> Bool {
  key = (item.content_type, item.id)
  match item.status {
    :live => before.entries.row(key) is some(was)
      and after.entries.row(key) is some(entry)
      and is_converted_entry(was, entry, converted)
    :draft => before.drafts.row(item.id) is some(was)
      and after.drafts.row(item.id) is some(draft)
      and is_converted_draft(was, draft, converted, version)
  }
}

spec fn is_converted_entry(was: Entry, entry: Entry, converted: Conversion) -> Bool {
  is_edited = not converted.repairs_used.is_empty() and was.fields != converted.fields
  entry.fields == converted.fields
    and entry.published_at == was.published_at
    and entry.revision == was.revision + if is_edited { 1 } else { 0 }
}

spec fn is_converted_draft(was: Draft, draft: Draft, converted: Conversion, version: Int) -> Bool {
  is_changed = not converted.findings.is_empty() or was.fields != converted.fields
  draft.fields == converted.fields
    and (draft.content_type, draft.author, draft.base) == (was.content_type, was.author, was.base)
    and draft.revision == was.revision + (if is_changed { 1 } else { 0 })
    and was.set_aside.is_prefix_of(draft.set_aside)
    and every finding in converted.findings {
      if finding.value is some(value) {
        any kept in draft.set_aside {
          kept.model_version == version and kept.field == finding.field and kept.value == value
        }
      }
    }
}

type Obstacle = repairs_needed | losses_not_accepted | losses_changed

fn obstacle(summary: Summary, accept_losses: Text?) -> Obstacle? {
  claim (result is none)
    == (summary.repairs_needed <= 0
      and (summary.losses_fingerprint is none or accept_losses == summary.losses_fingerprint))

  if summary.repairs_needed > 0 { return :repairs_needed }
  fingerprint = try summary.losses_fingerprint
  accepted = accept_losses else return :losses_not_accepted
  if accepted == fingerprint { none } else { :losses_changed }
}

fn obstacle_error(found: Obstacle) -> error.Error {
  match found {
    :repairs_needed =>
      error.conflict("Some content needs repair. See the trial.", code: "repairs_needed")
    :losses_not_accepted =>
      error.conflict("Values would be lost. See the trial.", code: "losses_not_accepted")
    :losses_changed =>
      error.conflict("The losses aren't those that you accepted.", code: "losses_changed")
  }
}

fn save_all(edit state: State, take tried: List<Tried>, old_version: Int) {
  proved require every at in 0..tried.size {
    every earlier in 0..at { not share_a_row(tried[earlier].item, tried[at].item) }
  }

  claim holds_just(old state, state, old tried, old_version)
  claim identical(state, State { ..old state, entries: state.entries, drafts: state.drafts })

  for done, one in take tried {
    invariant holds_just(old state, state, (old tried)[..done], old_version)

    Tried { item, converted } = take one
    save_converted(edit state, item, converted, old_version)
  }
}

spec fn share_a_row(a: Item, b: Item) -> Bool {
  a.status == b.status and a.id == b.id and (a.status is :draft or a.content_type == b.content_type)
}

fn save_converted(edit state: State, item: Item, take converted: Conversion, old_version: Int) {
  claim is_saved(old state, state, item, old converted, old_version)

  match item.status {
    :live => {
      key = (item.content_type, item.id)
      var entry = state.entries.get(key) else panic("an entry that was tried is there")
      if entry.fields == converted.fields { return }

      // A repair is an edit, which the author of an older draft has to see before replacing it.
      if not converted.repairs_used.is_empty() { entry.revision += 1 }
      entry.fields = converted.fields
      state.entries.put(key, entry)
    }
    :draft => {
      draft = state.drafts.get(item.id) else panic("a draft that was tried is there")
      if draft.fields == converted.fields and converted.findings.is_empty() { return }
      state.drafts.put(item.id, converted_draft(draft, converted, old_version))
    }
  }
}

// Whatever the steps couldn't carry over stays with the draft, for its author to deal with.
fn converted_draft(draft: Draft, converted: Conversion, old_version: Int) -> Draft {
  proved require not converted.findings.is_empty() or draft.fields != converted.fields
  claim is_converted_draft(draft, result, converted, old_version)

  var set_aside = copy draft.set_aside
  for finding in converted.findings {
    if finding.value is some(value) {
      set_aside.push(SetAside { model_version: old_version, field: finding.field, value })
    }
  }

  Draft { ..draft, revision: draft.revision + 1, fields: converted.fields, set_aside }
}
