// The public routes, from which apps read what's published.
import error
import json { Json }
import server/http { Anyone, Request }
import server/verbs { Verbs }
import ./model { Fields, Model }
import ./paging { PageSize }
import ./state { Entry, database }

pub fn add_routes(edit router: http.Router<Text>) {
  router.read("GET /model", show_model)
  router.read("GET /entries/:content_type", list_entries)
  router.read("GET /entries/:content_type/:id", show_entry)
}

// An app names the version that it was written for. Without one, it gets the latest.
data AtVersion { model_version: Int? }
AtVersion is http.Query { null_is_none = false }

data ModelView is Json { model_version: Int, types: Model }

fn show_model(_: Anyone, request: Request, wanted: AtVersion) -> ModelView {
  database.read(request, state => {
    model_version = wanted.model_version else state.model_version()
    ModelView { model_version, types: error.found(state.model_at(model_version)) }
  })
}

pub data EntryView is Json {
  id: Text,
  content_type: Text,
  revision: Int,
  model_version: Int,
  published_at: Moment,
  fields: Fields,
}

pub fn view(content_type: Str, id: Str, entry: Entry, model_version: Int) -> EntryView {
  Entry { revision, fields, published_at } = entry
  EntryView { id, content_type, revision, model_version, published_at, fields }
}

fn show_entry(_: Anyone, request: Request, content_type: Str, id: Str) -> EntryView {
  database.read(request, state => {
    view(
      content_type,
      id,
      error.found(state.entries.get((content_type, id))),
      state.model_version(),
    )
  })
}

data Wanted is http.Query { from: Text = "", limit: PageSize = 50 }
data EntryPage { entries: List<EntryView>, next: Text? }
EntryPage is Json { writes_null = true }

fn list_entries(_: Anyone, request: Request, content_type: Str, wanted: Wanted) -> EntryPage {
  database.read(request, state => {
    _ = error.found(state.shape(content_type))
    rows = state.entries.all().under(content_type)
    page = rows.page(wanted.from, wanted.limit, ((_, id), entry) => {
      view(content_type, id, entry, state.model_version())
    })

    EntryPage { entries: page.items, next: page.next }
  })
}
