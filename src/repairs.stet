// The routes with which editors repair what a change can't convert. A repair belongs to the change,
// so the entry or draft itself stays as it is until the change is published.
// repair_matching.stet says which step a repair answers, and repair_ending.stet when it ends.
import error
import json { Json }
import server/http { Request, Response, SignedIn }
import server/saved_state { Tx }
import server/verbs { Verbs }
import ./conversion { Conversion, Finding }
import ./drafts
import ./model { Fields, Value }
import ./repair_matching { Repair, find_answer }
import ./state { Repairs, State, admin_role, database, require_revision }
import ./steps { Plan }
import ./trial { Item }

pub fn add_routes(edit router: http.Router<Text>) {
  router.read("GET /changes/:id/preview", preview)
  router.write("DELETE /changes/:id/repairs", withdraw)

  // A repair has two values, the old and the new.
  router.with(http.Options { max_body: 2 * model.max_content_bytes }, group => {
    group.write("POST /changes/:id/repairs", add)
  })
}

// An entry or a draft, and what a change has in store for it.
type Subject {
  item: Item,
  revision: Int,
  author: Text?,  // only for a draft
  fields: Fields,
  plan: Plan,
}

// `path` is as a trial lists it. Fails with 404 if there's no such item, or no step for its type.
fn find_subject(state: State, change_id: Str, path: Str) -> Subject {
  plans = state.migration(state.current_change(change_id)).plans
  match path.split('/').list() {
    ["", "drafts", id] => {
      draft = error.found(state.drafts.get(id))
      plan = error.found(copy plans.get(draft.content_type))
      item = draft.item(id)
      Subject { item, revision: draft.revision, author: draft.author, fields: draft.fields, plan }
    }
    ["", "entries", content_type, id] => {
      entry = error.found(state.entries.get((content_type, id)))
      plan = error.found(copy plans.get(content_type))
      item = Item { status: :live, content_type, id }
      Subject { item, revision: entry.revision, author: none, fields: entry.fields, plan }
    }
    else => fail error.not_found()
  }
}

fn Subject.convert(self, repairs: [Repair]) -> Conversion {
  conversion.convert(@plan, @item.status, @fields, repairs)
}

fn Subject.is_anothers_draft(self, user_id: Str) -> Bool {
  @author is some(author) and author != user_id
}

data Preview is Json {
  item_revision: Int,
  fields: Fields,
  findings: List<Finding>,
  repairs: List<Repair>,
  repairs_revision: Int,
}

fn Subject.preview(self, repairs: [Repair], repairs_revision: Int) -> Preview {
  Conversion { fields, findings, repairs_used } = @convert(repairs)
  Preview { item_revision: @revision, fields, findings, repairs: repairs_used, repairs_revision }
}

data Wanted is http.Query { item: Text }

fn preview(_: SignedIn<Text>, request: Request, id: Str, wanted: Wanted) -> Preview {
  database.read(request, state => {
    subject = find_subject(state, id, wanted.item)
    subject.preview(
      state.repairs_for(id, subject.item.id),
      state.repairs_revision(id, subject.item.id),
    )
  })
}

// `step` and `saw` are a finding's `step` and `value`, or those that an earlier repair was sent
// with. `revision` is the change's, and `item_revision` is the entry's or the draft's. `value` has
// to be sent, even if it's null, so that nobody gives a value up by leaving it out.
// `repairs_revision` is the preview's, and is needed to take the place of an earlier repair.
data NewRepair is Json {
  revision: Int,
  item: Text,
  item_revision: Int,
  step: Int,
  saw: Value?,
  value: Value??,
  repairs_revision: Int?,
}

// The position of the item's repair for the same step and value, whether or not that's in use.
fn NewRepair.replaces(self, list: [Repair], plan: Plan) -> Int? {
  if not (0 <= @step < plan.steps.size) { return none }
  find_answer(list, plan, @step, @saw)
}

fn add(caller: SignedIn<Text>, request: Request, id: Str, new: NewRepair) -> Response {
  value = error.check_field("value", copy new.value, "is needed")
  database.write(request, caller, (state, tx) => {
    require_revision(state.current_change(id).revision, new.revision)
    subject = find_subject(state, id, new.item)
    http.json_of(200, save_repair(edit state, tx, id, subject, new, value))
  })
}

fn save_repair(
  edit state: State,
  tx: Tx,
  id: Str,
  subject: Subject,
  new: NewRepair,
  value: Value?,
) -> Preview {
  // The only new repair is the one that was sent, for the step and the value that its editor saw.
  claim if succeeds {
    every saved in state.repairs_for(id, subject.item.id) {
      (old state).repairs_for(id, subject.item.id).has(saved)
        or (saved.answers(subject.plan, new.step, new.saw) and saved.value == value)
    }
  }

  // It removes no other, even one that isn't in use, but the one that it replaces.
  claim if succeeds {
    every earlier in (old state).repairs_for(id, subject.item.id) {
      any saved in state.repairs_for(id, subject.item.id) {
        saved == earlier
          or (saved.is_for_same_value(earlier) and earlier.answers(subject.plan, new.step, new.saw))
      }
    }
  }

  // Unless that editor has seen the latest repairs, none is replaced, and each one that was in use
  // still is.
  claim if succeeds
      and (new.repairs_revision else 0) != (old state).repairs_revision(id, subject.item.id) {
    every earlier in (old state).repairs_for(id, subject.item.id) {
      state.repairs_for(id, subject.item.id).has(earlier)
    }
  }

  claim if succeeds
      and (new.repairs_revision else 0) != (old state).repairs_revision(id, subject.item.id) {
    every earlier in subject.convert((old state).repairs_for(id, subject.item.id)).repairs_used {
      subject.convert(state.repairs_for(id, subject.item.id)).repairs_used.has(earlier)
    }
  }

  claim if succeeds {
    state.repairs.differs_only_at(old state.repairs, (id, subject.item.id))
  }

  key = (id, subject.item.id)
  so_far = state.repairs.get(key) else Repairs { list: [], revision: 0 }
  (repairs, reply) = checked_repairs(subject, tx, so_far, new, value)
  state.seen.put(tx.user_id, :item(subject.item, new.item_revision))
  state.repairs.put(key, repairs)
  reply
}

// Returns the item's repairs with the new one among them, and their preview, unless it's refused.
// The refusals are in the order that a caller meets them.
fn checked_repairs(
  subject: Subject,
  tx: Tx,
  take so_far: Repairs,
  new: NewRepair,
  value: Value?,
) -> (Repairs, Preview) {
  var list = take so_far.list
  replaced = new.replaces(list, subject.plan)
  require_permission(subject, tx, value, replaced is some(at) and list[at].value is not none)
  require_revision(subject.revision, new.item_revision)

  before = subject.convert(list)
  require_met(new, before, replaced is some(at) and before.repairs_used.has(list[at]))
  repair = Repair(subject.plan, new.step, new.saw, value)
  require_fit(subject, new.step, repair)

  if replaced is some(at) { list[at].value = value } else { list.push(repair) }
  reply = subject.preview(list, so_far.revision + 1)

  // It may replace a repair of the same value, or leave one of a later step with nothing to do.
  if replaced is not none or not before.repairs_used.all(earlier => reply.repairs.has(earlier)) {
    require_revision(so_far.revision, new.repairs_revision else 0)
  }

  (Repairs { list, revision: so_far.revision + 1 }, reply)
}

// An administrator may give up a value in anyone's draft, so that an absent author can't hold up
// the change. The value is then set aside, and not overwritten. One that its author has repaired
// holds nothing up.
fn require_permission(subject: Subject, tx: Tx, value: Value?, replaces_a_value: Bool) {
  if not subject.is_anothers_draft(tx.user_id) { return }
  if value is not none or tx.role < admin_role or replaces_a_value { fail drafts.not_author() }
}

// The step has to meet the value. If it does, it has a finding there, or uses an earlier repair.
fn require_met(new: NewRepair, before: Conversion, replaces_one_in_use: Bool) {
  is_found = before.findings.any(finding => finding.step == new.step and finding.value == new.saw)
  if not is_found and not replaces_one_in_use {
    fail error.conflict("That step has no trouble with that value now.", code: "no_such_finding")
  }
}

fn require_fit(subject: Subject, step: Int, repair: Repair) {
  if not repair.fits(subject.plan.shapes[step + 1], subject.item.status) {
    fail error.new(422, "The field can't have that value after the step.", code: "bad_repair")
  }
}

data RepairsWithdrawal is http.Query { item: Text, repairs_revision: Int }

// Removes all of an item's repairs, so that they can be made again.
fn withdraw(
  caller: SignedIn<Text>,
  request: Request,
  id: Str,
  named: RepairsWithdrawal,
) -> Response {
  database.write(request, caller, (state, tx) => {
    subject = find_subject(state, id, named.item)
    if subject.is_anothers_draft(tx.user_id) { fail drafts.not_author() }
    clear_repairs(edit state, id, subject.item.id, named.repairs_revision)
    http.empty(204)
  })
}

fn clear_repairs(edit state: State, change_id: Str, item_id: Str, seen: Int) {
  claim succeeds == (((old state).repairs.row((change_id, item_id))?.revision else 0) == seen)

  require_revision(state.repairs_revision(change_id, item_id), seen)
  state.repairs.put((change_id, item_id), Repairs { list: [], revision: seen + 1 })
}
