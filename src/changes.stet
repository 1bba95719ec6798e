// The routes with which an administrator drafts a model change.
import error
import json { Json }
import system
import server/http { Created, Reply, Request, Response, SignedIn, Staff }
import server/verbs { Verbs }
import ./migration { Steps }
import ./model { Model }
import ./repair_options
import ./state { Change, State, database, require_revision }

pub fn add_routes(edit router: http.Router<Text>) {
  router.read("GET /changes", list)
  router.read("GET /changes/:id", show)
  router.write("POST /changes", create)
  router.with(bulk_limits, group => {
    group.write("PUT /changes/:id", replace_steps)
    group.write("DELETE /changes/:id", abandon)
  })
}

// Editing, publishing or abandoning a change may touch a row for every entry and draft, so it needs
// more than an ordinary request is given.
pub const bulk_limits = http.Options { time_limit: 120s, cpu: 60s, memory: system.no_limit }

data ChangeSummary is Json {
  id: Text,
  revision: Int,
  repairs_revision: Int,
  base_version: Int,
  is_outdated: Bool,
}

data ChangeList is Json { changes: List<ChangeSummary> }

fn list(_: SignedIn<Text>, request: Request) -> ChangeList {
  database.read(request, state => {
    changes = state.changes.all().to_list().map(((id, change)) => ChangeSummary {
      id,
      revision: change.revision,
      repairs_revision: state.change_repairs_revision(id),
      base_version: change.base_version,
      is_outdated: state.is_outdated(change),
    })

    ChangeList { changes }
  })
}

data ChangeView is Json {
  id: Text,
  revision: Int,
  repairs_revision: Int,
  base_version: Int,
  is_outdated: Bool,
  steps: Steps,
  types: Model,  // the model that the steps lead to
}

// Fails with 422 if the change's steps don't fit the model that it starts from.
fn view(state: State, id: Str, change: Change) -> ChangeView {
  Change { revision, base_version, steps } = change
  types = state.migration(change).model
  (repairs_revision, is_outdated) = (state.change_repairs_revision(id), state.is_outdated(change))
  ChangeView { id, revision, repairs_revision, base_version, is_outdated, steps, types }
}

fn show(_: SignedIn<Text>, request: Request, id: Str) -> ChangeView {
  database.read(request, state => view(state, id, error.found(state.changes.get(id))))
}

const max_open_changes = 100

data NewChange is Json { steps: Steps }

fn create(caller: Staff<Text>, request: Request, new: NewChange) -> Response {
  database.write(request, caller, (state, tx) => {
    if state.changes.size() >= max_open_changes {
      fail error.conflict("There are 100 open changes already.", code: "too_many_changes")
    }

    id = tx.new_id()
    change = Change { base_version: state.model_version(), revision: 1, steps: new.steps }
    reply = view(state, id, change)
    state.changes.insert(id, change)
    Created(reply).respond()
  })
}

data NewSteps is Json { revision: Int, steps: Steps }

// The new steps start from the published model, so this also brings an outdated change up to date.
fn replace_steps(caller: Staff<Text>, request: Request, id: Str, new: NewSteps) -> Response {
  database.write(request, caller, (state, _) => {
    http.json_of(200, save_steps(edit state, id, new))
  })
}

fn save_steps(edit state: State, id: Str, new: NewSteps) -> ChangeView {
  claim if succeeds { (old state).changes.row(id)?.revision == new.revision }

  earlier = error.found(state.changes.get(id))
  require_revision(earlier.revision, new.revision)
  change = Change {
    base_version: state.model_version(),
    revision: new.revision + 1,
    steps: new.steps,
  }

  reply = view(state, id, change)
  repair_options.require_still_used(state, id, earlier, change)
  state.changes.put(id, change)
  reply
}

data Abandonment is http.Query { revision: Int, repairs_revision: Int }

fn abandon(caller: Staff<Text>, request: Request, id: Str, named: Abandonment) -> Response {
  database.write(request, caller, (state, tx) => {
    require_revision(error.found(state.changes.get(id)).revision, named.revision)
    require_revision(state.change_repairs_revision(id), named.repairs_revision)
    state.seen.put(tx.user_id, :change(id, named.revision, named.repairs_revision))
    state.close_change(id)
    http.empty(204)
  })
}
