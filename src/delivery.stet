// The public routes, from which apps read what's published.
import error
import json { Json }
import server/http { Anyone, Request }
import server/verbs { Verbs }
import ./model { Model }
import ./state { database }

pub fn add_routes(edit router: http.Router<Text>) { router.read("GET /model", show_model) }

// An app names the version that it was written for. Without one, it gets the latest.
data AtVersion { model_version: Int? }
AtVersion is http.Query { null_is_none = false }

data ModelView is Json { model_version: Int, types: Model }

fn show_model(_: Anyone, request: Request, wanted: AtVersion) -> ModelView {
  database.read(request, state => {
    model_version = wanted.model_version else state.model_version()
    ModelView { model_version, types: error.found(state.model_at(model_version)) }
  })
}
