// Publishing a model change.
import error
import json { Json }
import server/http { Request, Response, Staff }
import server/verbs { Verbs }
import ./state { Version, database, require_revision }

pub fn add_routes(edit router: http.Router<Text>) {
  router.write("POST /changes/:id/publish", publish)
}

data Approval is Json { revision: Int }
data Published is Json { model_version: Int }

fn publish(caller: Staff<Text>, request: Request, id: Str, approval: Approval) -> Response {
  database.write(request, caller, (state, tx) => {
    change = state.current_change(id)
    require_revision(change.revision, approval.revision)
    if state.entries.size() + state.drafts.size() > 0 {
      fail error.conflict("Content can't be converted yet.")
    }

    model = state.migration(change).model

    model_version = state.model_version() + 1
    state.versions.insert(model_version, Version {
      model,
      steps: change.steps,
      published_at: tx.now,
    })

    state.changes.remove(id)
    http.json_of(200, Published { model_version })
  })
}
