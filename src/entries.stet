// The routes with which editors publish, revise and withdraw entries.
import error
import json { Json }
import server/http { Request, Response, SignedIn }
import server/saved_state { Tx }
import server/verbs { Verbs }
import ./delivery { EntryView }
import ./drafts
import ./model
import ./repair_ending
import ./state { Base, Draft, Entry, State, database, require_revision }

pub fn add_routes(edit router: http.Router<Text>) {
  router.write("POST /drafts/:id/publish", publish)
  router.write("POST /entries/:content_type/:id/drafts", revise)
  router.write("DELETE /entries/:content_type/:id", withdraw)
}

// If the entry has changed since the draft was started from it, `replaces_revision` says which
// revision of the entry the author has seen, and means to replace.
data Approval is Json { revision: Int, replaces_revision: Int? }

// Turns the caller's draft into a live entry.
fn publish(caller: SignedIn<Text>, request: Request, id: Str, approval: Approval) -> Response {
  database.write(request, caller, (state, tx) => {
    http.json_of(200, publish_draft(edit state, edit tx, id, approval))
  })
}

fn publish_draft(edit state: State, edit tx: Tx, id: Str, approval: Approval) -> EntryView {
  // The draft is the one that its author saw, and it changes no entry but the one that it's for.
  // That's still the revision that the draft was started from, or one that its author has named.
  claim if succeeds {
    (old state).drafts.row(id) is some(draft)
      and draft.revision == approval.revision
      and state.entries.differs_only_at(old state.entries, (draft.content_type, result.id))
      and state.entries.row((draft.content_type, result.id))?.fields == some(draft.fields)
      and (old state).entries.row((draft.content_type, result.id))?.revision
        == if draft.base is some(base) {
          some(approval.replaces_revision else base.revision)
        } else {
          none
        }
      and (draft.base is none or draft.base?.entry == result.id)
  }

  draft = drafts.own_draft(state, tx, id, approval.revision)
  require_finished(state, draft)
  (entry_id, revision) = match draft.base {
    none => (tx.new_id(), 1)
    some(base) => {
      seen = approval.replaces_revision else base.revision
      (copy base.entry, next_revision(state, draft.content_type, base.entry, seen))
    }
  }

  entry = Entry { revision, fields: draft.fields, published_at: tx.now }
  reply = delivery.view(draft.content_type, entry_id, entry, state.model_version())
  key = (draft.content_type, entry_id)
  if state.entries.get(key) is some(live) {
    repair_ending.end_for_edit(edit state, draft.content_type, entry_id, live.fields, entry.fields)
  }

  if draft.base is none { state.entries.insert(key, entry) } else { state.entries.put(key, entry) }
  state.seen.put(tx.user_id, :item(draft.item(id), approval.revision))
  state.drafts.remove(id)
  reply
}

fn require_finished(state: State, draft: Draft) {
  if not draft.set_aside.is_empty() {
    fail error.conflict("Use or clear the values that were set aside.", code: "values_set_aside")
  }

  shape = state.shape(draft.content_type) else panic("a draft's type is in the model")
  if model.missing(shape, draft.fields).first() is some(name) {
    failure = error.new(422, "A required field has no value.", code: "missing_field")
    fail error.with_field(failure, "fields.{name}")
  }
}

fn next_revision(state: State, content_type: Str, id: Str, seen: Int) -> Int {
  live = state.entries.get((content_type, id))
    else fail error.conflict("The entry has been withdrawn.", code: "entry_withdrawn")
  if live.revision != seen {
    fail error.conflict("The entry has changed since the draft began.", code: "entry_changed")
  }

  seen + 1
}

// Starts a draft from a live entry, which stays as it is until that draft is published.
fn revise(caller: SignedIn<Text>, request: Request, content_type: Str, id: Str) -> Response {
  database.write(request, caller, (state, tx) => {
    Entry { revision, fields, .. } = error.found(state.entries.get((content_type, id)))
    base = Base { entry: id, revision }
    drafts.add(edit state, edit tx, Draft { content_type, author: tx.user_id, base, fields })
  })
}

data EntryWithdrawal is http.Query { revision: Int }

fn withdraw(
  caller: SignedIn<Text>,
  request: Request,
  content_type: Str,
  id: Str,
  named: EntryWithdrawal,
) -> Response {
  database.write(request, caller, (state, _) => {
    withdraw_entry(edit state, content_type, id, named.revision)
    http.empty(204)
  })
}

fn withdraw_entry(edit state: State, content_type: Str, id: Str, seen: Int) {
  claim succeeds == ((old state).entries.row((content_type, id))?.revision == seen)

  require_revision(error.found(state.entries.get((content_type, id))).revision, seen)
  state.entries.remove((content_type, id))
}
