// Publishing a model change, which switches the model and all of the content in one transaction.
import error
import json { Json }
import system
import server/http { Request, Response, Staff }
import server/verbs { Verbs }
import ./conversion { Conversion }
import ./state { Draft, SetAside, State, Version, database, require_revision }
import ./trial { Item, Summary, Trial, Tried }

pub fn add_routes(edit router: http.Router<Text>) {
  // This rewrites every entry, so it needs more than an ordinary request is given.
  router.with(http.Options { time_limit: 120s, cpu: 60s, memory: system.no_limit }, group => {
    group.write("POST /changes/:id/publish", publish)
  })
}

// `accept_losses` is the `losses_fingerprint` of the trial that the administrator read.
data Approval is Json { revision: Int, accept_losses: Text? }
data Published is Json { model_version: Int, losses_accepted: Int }

// The trial is run again here, since the content may have changed since anyone looked.
fn publish(caller: Staff<Text>, request: Request, id: Str, approval: Approval) -> Response {
  database.write(request, caller, (state, tx) => {
    // Nothing is converted while repairs are needed, or while a loss hasn't been accepted.
    claim before save_converted(_, _, _, _) {
      last trial.run returned tried
        and tried.summary.repairs_needed <= 0
        and (tried.summary.losses == 0
          or (approval.accept_losses is not none
            and approval.accept_losses == tried.summary.losses_fingerprint))
    }

    change = state.current_change(id)
    require_revision(change.revision, approval.revision)
    migration = state.migration(change)
    Trial { summary, kept, .. } = trial.run(state, id, migration, keeps_results: true, (_, _) => {})
    if obstacle(summary, approval.accept_losses) is some(found) { fail obstacle_error(found) }

    old_version = state.model_version()
    for Tried { item, converted } in take kept {
      save_converted(edit state, item, converted, old_version)
    }

    version = Version { model: migration.model, steps: change.steps, published_at: tx.now }
    state.versions.insert(old_version + 1, version)
    state.close_change(id)
    http.json_of(200, Published { model_version: old_version + 1, losses_accepted: summary.losses })
  })
}

type Obstacle = repairs_needed | losses_not_accepted | losses_changed

fn obstacle(summary: Summary, accept_losses: Text?) -> Obstacle? {
  claim (result is none)
    == (summary.repairs_needed <= 0
      and (summary.losses_fingerprint is none or accept_losses == summary.losses_fingerprint))

  if summary.repairs_needed > 0 { return :repairs_needed }
  fingerprint = try summary.losses_fingerprint
  accepted = accept_losses else return :losses_not_accepted
  if accepted == fingerprint { none } else { :losses_changed }
}

fn obstacle_error(found: Obstacle) -> error.Error {
  match found {
    :repairs_needed =>
      error.conflict("Some content needs repair. See the trial.", code: "repairs_needed")
    :losses_not_accepted =>
      error.conflict("Values would be lost. See the trial.", code: "losses_not_accepted")
    :losses_changed =>
      error.conflict("The losses aren't those that you accepted.", code: "losses_changed")
  }
}

fn save_converted(edit state: State, item: Item, take converted: Conversion, old_version: Int) {
  match item.status {
    :live => {
      key = (item.content_type, item.id)
      var entry = state.entries.get(key) else panic("an entry that was tried is there")
      if entry.fields == converted.fields { return }

      // A repair is an edit, which the author of an older draft has to see before replacing it.
      if not converted.repairs_used.is_empty() { entry.revision += 1 }
      entry.fields = converted.fields
      state.entries.put(key, entry)
    }
    :draft => {
      draft = state.drafts.get(item.id) else panic("a draft that was tried is there")
      if draft.fields == converted.fields and converted.findings.is_empty() { return }
      state.drafts.put(item.id, converted_draft(draft, converted, old_version))
    }
  }
}

// Whatever the steps couldn't carry over stays with the draft, for its author to deal with.
fn converted_draft(draft: Draft, converted: Conversion, old_version: Int) -> Draft {
  claim result.author == draft.author and result.base == draft.base
  claim every kept in draft.set_aside { result.set_aside.has(kept) }
  claim every finding in converted.findings {
    if finding.value is some(value) {
      any kept in result.set_aside { kept.field == finding.field and kept.value == value }
    }
  }

  var set_aside = copy draft.set_aside
  for finding in converted.findings {
    if finding.value is some(value) {
      set_aside.push(SetAside { model_version: old_version, field: finding.field, value })
    }
  }

  Draft { ..draft, revision: draft.revision + 1, fields: converted.fields, set_aside }
}
