// The public routes, from which apps read what's published.
import error
import json { Json }
import server/http { Anyone, Request }
import server/verbs { Verbs }
import ./model { Fields, Model }
import ./paging { PageSize }
import ./rewind
import ./state { Entry, State, database }
import ./steps { Plan }

pub fn add_routes(edit router: http.Router<Text>) {
  router.read("GET /model", show_model)
  router.read("GET /entries/:content_type", list_entries)
  router.read("GET /entries/:content_type/:id", show_entry)
}

// An app names the version that it was written for. Without one, it gets the latest.
data AtVersion { model_version: Int? }
AtVersion is http.Query { null_is_none = false }

pub data ModelView is Json { model_version: Int, types: Model }

fn show_model(_: Anyone, request: Request, wanted: AtVersion) -> ModelView {
  database.read(request, state => model_in(state, wanted.model_version))
}

pub fn model_in(state: State, wanted_version: Int?) -> ModelView {
  model_version = wanted_version else state.model_version()
  ModelView { model_version, types: error.found(state.model_at(model_version)) }
}

pub data EntryView is Json {
  id: Text,
  content_type: Text,
  revision: Int,
  model_version: Int,
  published_at: Moment,
  fields: Fields,
}

pub fn view(content_type: Str, id: Str, entry: Entry, model_version: Int) -> EntryView {
  Entry { revision, fields, published_at } = entry
  EntryView { id, content_type, revision, model_version, published_at, fields }
}

// Shows the entries of one type as they'd be in one version of the model.
type Lens { content_type: Text, model_version: Int, plan: Plan }

fn Lens.new(state: State, content_type: Str, wanted_version: Int?) -> Lens {
  claim if succeeds {
    result.model_version == (wanted_version else state.model_version())
      and state.versions.row(result.model_version) is some(version)
      and identical(version.model.get(content_type), some(result.plan.shapes[0]))
  }

  model_version = wanted_version else state.model_version()
  shape = error.found(state.shape_at(content_type, model_version))
  plan = rewind.plan_since(shape, state.steps_since(content_type, model_version))
    else fail error.new(410, "A field of that version has been removed.", code: "not_reversible")
  Lens { content_type, model_version, plan }
}

// Returns none if the entry has no form in that version.
fn Lens.show(self, id: Str, entry: Entry) -> EntryView? {
  claim if result is some(shown) {
    shown.model_version == @model_version and rewind.restore(@plan, entry.fields) == shown.fields
  }

  claim (result is none) == (rewind.restore(@plan, entry.fields) is none)

  fields = try rewind.restore(@plan, entry.fields)
  view(@content_type, id, Entry { ..entry, fields }, @model_version)
}

fn show_entry(
  _: Anyone,
  request: Request,
  content_type: Str,
  id: Str,
  wanted: AtVersion,
) -> EntryView {
  database.read(request, state => entry_in(state, content_type, id, wanted.model_version))
}

pub fn entry_in(state: State, content_type: Str, id: Str, wanted_version: Int?) -> EntryView {
  // It satisfies the shape that its type had in the version that was asked for.
  claim if succeeds {
    result.model_version == (wanted_version else state.model_version())
      and state.versions.row(result.model_version) is some(version)
      and version.model.get(content_type) is some(shape)
      and model.is_well_typed(shape, result.fields)
      and model.is_complete(shape, result.fields)
  }

  entry = error.found(state.entries.get((content_type, id)))
  Lens(state, content_type, wanted_version).show(id, entry)
    else fail error.conflict("This entry doesn't fit that version.", code: "entry_not_reversible")
}

pub data Wanted is http.Query { from: Text = "", limit: PageSize = 50 }

// `unavailable` has the ids of this page's entries that don't fit the version that was asked for.
pub data EntryPage { entries: List<EntryView>, unavailable: List<Text>, next: Text? }
pub EntryPage is Json { writes_null = true }

fn list_entries(
  _: Anyone,
  request: Request,
  content_type: Str,
  at: AtVersion,
  wanted: Wanted,
) -> EntryPage {
  database.read(request, state => page_in(state, content_type, at.model_version, wanted))
}

pub fn page_in(state: State, content_type: Str, wanted_version: Int?, wanted: Wanted) -> EntryPage {
  lens = Lens(state, content_type, wanted_version)
  rows = state.entries.all().under(content_type)
  page = rows.page<(Text, EntryView?)>(
    wanted.from,
    wanted.limit,
    ((_, id), entry) => (id, lens.show(id, entry)),
  )

  var reply = EntryPage { entries: [], unavailable: [], next: page.next }
  for (id, shown) in page.items {
    if shown is some(entry) { reply.entries.push(entry) } else { reply.unavailable.push(id) }
  }

  reply
}
