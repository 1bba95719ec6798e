// The routes with which editors write drafts.
import error
import json { Json }
import server/http { Created, Reply, Request, Response, SignedIn }
import server/saved_state { Tx }
import server/verbs { Verbs }
import ./model { Fields, Name, Value }
import ./paging { PageSize }
import ./repair_ending
import ./state { Base, Draft, SetAside, State, admin_role, database, require_revision }

pub fn add_routes(edit router: http.Router<Text>) {
  router.read("GET /drafts", list)
  router.read("GET /drafts/:id", show)
  router.write("DELETE /drafts/:id", discard)
  router.with(http.Options { max_body: model.max_content_bytes }, group => {
    group.write("POST /drafts", create)
    group.write("PUT /drafts/:id", save)
  })
}

data DraftView is Json {
  id: Text,
  content_type: Text,
  author: Text,
  base: Base?,
  revision: Int,
  model_version: Int,
  fields: Fields,
  missing: List<Text>,  // the required fields that are still to be filled in
  set_aside: List<SetAside>,
}

fn view(state: State, id: Str, draft: Draft) -> DraftView {
  Draft { content_type, author, base, revision, fields, set_aside } = draft
  shape = state.shape(content_type) else panic("a draft's type is in the model")
  missing = model.missing(shape, fields)
  DraftView {
    id,
    content_type,
    author,
    base,
    revision,
    model_version: state.model_version(),
    fields,
    missing,
    set_aside,
  }
}

fn show(_: SignedIn<Text>, request: Request, id: Str) -> DraftView {
  database.read(request, state => view(state, id, error.found(state.drafts.get(id))))
}

data Wanted is http.Query { author: Text?, from: Text = "", limit: PageSize = 50 }
data DraftPage { drafts: List<DraftView>, next: Text? }
DraftPage is Json { writes_null = true }

fn list(_: SignedIn<Text>, request: Request, wanted: Wanted) -> DraftPage {
  database.read(request, state => {
    page = state.drafts.all().page<DraftView>(wanted.from, wanted.limit, (id, draft) => {
      if wanted.author is some(author) and draft.author != author { return none }
      view(state, id, draft)
    })

    DraftPage { drafts: page.items, next: page.next }
  })
}

// Fields as an editor's form sends them, where a blank one may be null, "" or [].
type SentFields = Map<Text, Value?>

// Returns the fields that have a value, once it's checked that a draft of this type may hold them.
// `model_version` is the model that they were written for. Without it, a save that crossed with a
// publication could put a value in a field whose name has come to mean something else.
fn checked_fields(state: State, content_type: Str, model_version: Int, sent: SentFields) -> Fields {
  shape = state.shape(content_type)
    else fail error.new(422, "The model has no such type.", code: "no_such_type")
  if not state.is_unchanged_since(content_type, model_version) {
    fail error.conflict(
      "This type's fields have changed. Read the model again.",
      code: "stale_model",
    )
  }

  var fields = Fields()
  for name, sent_value in sent {
    if sent_value is some(value) and not value.is_blank() { fields[name] = value }
  }

  if model.misfit(shape, fields) is some(name) {
    failure = if shape.has(name) {
      error.new(422, "The value isn't of this field's kind.", code: "wrong_kind")
    } else {
      error.new(422, "The type has no such field.", code: "no_such_field")
    }

    fail error.with_field(failure, "fields.{name}")
  }

  fields
}

// A publication converts all content in one change, so there's a limit on how much there is.
const max_items = 100_000

pub fn add(edit state: State, edit tx: Tx, take draft: Draft) -> Response {
  if state.entries.size() + state.drafts.size() >= max_items {
    fail error.conflict("There are 100,000 entries and drafts already.", code: "too_much_content")
  }

  id = tx.new_id()
  reply = view(state, id, draft)
  state.drafts.insert(id, draft)
  Created(reply).respond()
}

data NewDraft is Json { content_type: Name, model_version: Int, fields: SentFields }

fn create(caller: SignedIn<Text>, request: Request, new: NewDraft) -> Response {
  database.write(request, caller, (state, tx) => {
    fields = checked_fields(state, new.content_type, new.model_version, new.fields)
    add(edit state, edit tx, Draft { content_type: new.content_type, author: tx.user_id, fields })
  })
}

// Returns the caller's own draft, if they've seen its latest revision.
pub fn own_draft(state: State, tx: Tx, id: Str, seen_revision: Int) -> Draft {
  claim succeeds
    == (state.drafts.row(id) is some(draft)
      and draft.author == tx.user_id
      and draft.revision == seen_revision)
  claim if succeeds { identical(some(result), state.drafts.row(id)) }

  draft = error.found(state.drafts.get(id))
  if draft.author != tx.user_id { fail not_author() }
  require_revision(draft.revision, seen_revision)
  draft
}

pub fn not_author() -> error.Error {
  error.forbidden("Only the draft's author may do that.", code: "not_author")
}

data Edits is Json {
  revision: Int,
  model_version: Int,
  fields: SentFields,
  clear_set_aside: Bool = false,
}

fn save(caller: SignedIn<Text>, request: Request, id: Str, edits: Edits) -> Response {
  database.write(request, caller, (state, tx) => {
    http.json_of(200, save_edits(edit state, tx, id, edits))
  })
}

fn save_edits(edit state: State, tx: Tx, id: Str, edits: Edits) -> DraftView {
  // Only its author replaces a draft's fields, and only those of the revision that they saw.
  claim if succeeds {
    (old state).drafts.row(id) is some(was)
      and was.author == tx.user_id
      and was.revision == edits.revision
  }

  claim state.drafts.differs_only_at(old state.drafts, id)
    or identical(state.drafts, old state.drafts)

  var draft = own_draft(state, tx, id, edits.revision)
  fields = checked_fields(state, draft.content_type, edits.model_version, edits.fields)
  repair_ending.end_for_edit(edit state, draft.content_type, id, draft.fields, fields)
  draft.fields = fields
  if edits.clear_set_aside { draft.set_aside.clear() }
  draft.revision = edits.revision + 1
  reply = view(state, id, draft)
  state.drafts.put(id, draft)
  reply
}

data Discard is http.Query { revision: Int }

// An administrator may do this too, to clear up after someone who has left.
fn discard(caller: SignedIn<Text>, request: Request, id: Str, named: Discard) -> Response {
  database.write(request, caller, (state, tx) => {
    draft = error.found(state.drafts.get(id))
    if draft.author != tx.user_id and tx.role < admin_role { fail not_author() }
    require_revision(draft.revision, named.revision)
    state.seen.put(tx.user_id, :item(draft.item(id), named.revision))
    state.drafts.remove(id)
    http.empty(204)
  })
}
