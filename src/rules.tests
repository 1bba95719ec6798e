// These tests break each rule in `State.rules` on purpose. The routes never do, so nothing else
// would notice if a rule were weakened or removed.
import ./model { Field }
import ./origin { Origin }
import ./steps { ChangeType, Step }

// Version 1 has articles, which need a title. One is live, and Ann has a draft of another. A
// change is open, with a repair for the live one.
fn sample() -> State {
  var state = State {}
  add_version(edit state, 1, Field { kind: :text, required: true })
  put_entry(edit state, "e", titled(:text("Tea")))
  state.drafts.put("d", draft_by("ann", Fields()))
  state.changes.put("open", Change { base_version: 1, revision: 1, steps: Map() })
  repair = Repair { step: title_to_integer(), saw: :text("Tea"), value: none }
  state.repairs.put(("open", "e"), Repairs { list: [repair] })
  state
}

fn title_to_integer() -> Step { :change_type(ChangeType { field: "title", to: :integer }) }

fn put_entry(edit state: State, id: Str, take fields: Fields) {
  revision = (state.entries.get(("article", id))?.revision else 0) + 1
  state.entries.put(("article", id), Entry { revision, fields, published_at: Moment.epoch() })
}

// An edit of the live entry's title has to end its repair too.
fn replace_entry(edit state: State, take entry: Entry) {
  state.entries.put(("article", "e"), entry)
  state.repairs.put(("open", "e"), Repairs { list: [], revision: 2 })
}

fn draft_by(author: Str, take fields: Fields) -> Draft {
  Draft { content_type: "article", author, fields }
}

fn titled(take title: Value) -> Fields { Map.of_pairs([("title", title)]) }

fn add_version(edit state: State, number: Int, title: Field) {
  shape: Shape = Map.of_pairs([("title", title)])
  model: Model = Map.of_pairs([("article", shape)])
  state.versions.put(number, Version { model, steps: Map(), published_at: Moment.epoch() })
}

// Returns the name of the rule that `user_id` would break by making this edit, or "".
fn broken_rule(user_id: Str, make_edit: fn(edit State)) -> Text {
  broken_from(sample(), user_id, make_edit)
}

fn broken_from(before: State, user_id: Str, make_edit: fn(edit State)) -> Text {
  role = if user_id == "admin" { admin_role } else { 0 }
  var after = copy before, tx = saved_state.fake_tx(user_id, Moment.epoch(), role)
  make_edit(edit after)
  saved_state.run_rules(before, after, edit tx)
  if tx.broken_rule is some(failure) { "{failure.text()}" } else { "" }
}

test "model versions are added one at a time, and never altered" {
  title = Field { kind: :text }
  rule = "model versions are added one at a time, and never altered"
  expect broken_rule("admin", state => add_version(edit state, 2, title)) == ""
  expect broken_rule("admin", state => add_version(edit state, 3, title)) == rule
  expect broken_rule("admin", state => add_version(edit state, 1, title)) == rule
  expect broken_rule("admin", state => state.versions.remove(1)) == rule
}

test "only an administrator changes the model" {
  rule = "only an administrator changes the model"
  change = Change { base_version: 1, revision: 1, steps: Map() }
  expect broken_rule("admin", state => state.changes.put("c", change)) == ""
  expect broken_rule("ann", state => state.changes.put("c", change)) == rule
  expect broken_rule("ann", state => add_version(edit state, 2, Field { kind: :text })) == rule
}

test "only its author writes a draft" {
  rule = "only its author writes a draft"
  edited = Draft { ..draft_by("ann", titled(:text("Mine"))), revision: 2 }
  expect broken_rule("ann", state => state.drafts.put("d", edited)) == ""
  expect broken_rule(each("bo", "admin"), state => state.drafts.put(each("d", "new"), edited))
    == rule
  expect broken_rule("bo", state => state.drafts.put("d", draft_by("bo", Fields()))) == rule
  expect broken_rule("bo", state => state.drafts.remove("d")) == rule
  remover = each("ann", "admin")
  expect broken_having_seen(remover, seen_draft("d", 1), state => state.drafts.remove("d")) == ""
}

test "every entry and draft fits the published model" {
  rule = "every entry and draft fits the published model"
  fitting = Entry { revision: 2, fields: titled(:text("Milk")), published_at: Moment.epoch() }
  expect broken_rule("ann", state => replace_entry(edit state, fitting)) == ""
  expect broken_rule("ann", state => put_entry(edit state, "e", Fields())) == rule
  expect broken_rule("ann", state => put_entry(edit state, "new", titled(:integer(7)))) == rule
  expect broken_rule("ann", state => state.drafts.put("d", draft_by("ann", titled(:integer(7)))))
    == rule

  // The model moves on, and the entry is left behind.
  expect broken_rule("admin", state => add_version(edit state, 2, Field { kind: :date })) == rule
}

test "only the team changes content" {
  rule = "only the team changes content"
  expect broken_rule("", state => state.entries.remove(("article", "e"))) == rule
  expect broken_rule("", state => state.drafts.put("new", draft_by("", Fields()))) == rule
  expect broken_rule("", state => state.repairs.put(("open", "d"), Repairs { list: [] })) == rule
}

// Like `broken_rule`, for an edit that's made along with a new version of the model.
fn broken_by_conversion(make_edit: fn(edit State)) -> Text {
  broken_rule("admin", state => {
    add_version(edit state, 2, Field { kind: :text })
    make_edit(edit state)
  })
}

test "a conversion publishes nothing and drops nothing" {
  rule = "a conversion publishes nothing and drops nothing"
  expect broken_by_conversion(state => state.drafts.put("d", draft_by("ann", titled(:text("T")))))
    == ""
  expect broken_by_conversion(state => put_entry(edit state, "d", Fields())) == rule
  expect broken_by_conversion(state => state.entries.remove(("article", "e"))) == rule
  expect broken_by_conversion(state => state.drafts.remove("d")) == rule
  expect broken_by_conversion(state => state.drafts.put("d", draft_by("admin", Fields()))) == rule
}

fn seen_draft(id: Str, revision: Int) -> Seen {
  :item(Item { status: :draft, content_type: "article", id }, revision)
}

fn repair_draft(edit state: State, take value: Value?) {
  for user_id in ["ann", "bo", "admin"] { state.seen.put(user_id, seen_draft("d", 1)) }
  step = title_to_integer()
  state.repairs.put(("c", "d"), Repairs { list: [Repair { step, saw: :text("few"), value }] })
}

test "only its author replaces a repair that gave a draft a value" {
  rule = "only its author replaces a repair that gave a draft a value"
  var before = sample()
  repair_draft(edit before, :integer(3))
  given_up = Repair { ..before.repairs_for("c", "d")[0], value: none }
  repairs = Repairs { list: [given_up], revision: 2 }
  user_id = each("ann", "bo", "admin")
  expect broken_from(before, user_id, state => state.repairs.put(("c", "d"), repairs))
    == if user_id == "ann" { "" } else { rule }
}

test "only its author gives a draft new values in a repair" {
  rule = "only its author gives a draft new values in a repair"
  expect broken_rule("ann", state => repair_draft(edit state, :integer(3))) == ""
  expect broken_rule(each("bo", "admin"), state => repair_draft(edit state, :integer(3))) == rule
  expect broken_rule("admin", state => repair_draft(edit state, none)) == ""
}

test "each edit raises its row's revision by one" {
  rule = "each edit raises its row's revision by one"
  revision = each(1, 2, 3)
  expected = if revision == 2 { "" } else { rule }
  fields = titled(:text("Milk"))
  entry = Entry { revision, fields, published_at: Moment.epoch() }
  expect broken_rule("ann", state => replace_entry(edit state, entry)) == expected
  draft = Draft { ..draft_by("ann", fields), revision }
  expect broken_rule("ann", state => state.drafts.put("d", draft)) == expected
  change = Change { base_version: 0, revision, steps: Map() }
  expect broken_rule("admin", state => state.changes.put("open", change)) == expected
  repairs = Repairs { list: [], revision }
  expect broken_rule("ann", state => state.repairs.put(("open", "e"), repairs)) == expected
}

test "a draft can't be moved past an entry's edits, and a revision of repairs can't come again" {
  rule = "each edit raises its row's revision by one"
  rebased = Draft {
    ..draft_by("ann", Fields()),
    revision: 2,
    base: Base { entry: "e", revision: 1 },
  }

  expect broken_rule("ann", state => state.drafts.put("d", rebased)) == rule
  expect broken_rule("ann", state => state.repairs.remove(("open", "e"))) == rule
  expect broken_having_seen("admin", :change("open", 1, 1), state => state.close_change("open"))
    == ""
}

// Like `broken_rule`, for an edit whose request named this.
fn broken_having_seen(user_id: Str, named: Seen?, make_edit: fn(edit State)) -> Text {
  broken_rule(user_id, state => {
    make_edit(edit state)
    if named is some(seen) { state.seen.put(user_id, seen) } else { state.seen.remove(user_id) }
  })
}

fn repair_entry(edit state: State) {
  repair = Repair { step: title_to_integer(), saw: :text("Tea"), value: :integer(3) }
  state.repairs.put(("open", "e"), Repairs { list: [repair], revision: 2 })
}

test "a repair is saved only for the revision of the item that its editor named" {
  rule = "a repair is saved only for the revision of the item that its editor named"
  revision = each(0, 1, 2)
  expected = if revision == 1 { "" } else { rule }
  entry = Seen.item(Item { status: :live, content_type: "article", id: "e" }, revision)
  draft = seen_draft("d", revision)
  expect broken_having_seen("ann", entry, state => repair_entry(edit state)) == expected
  expect broken_having_seen("admin", draft, state => repair_draft(edit state, none)) == expected

  expect broken_having_seen("ann", draft, state => repair_entry(edit state)) == rule
  expect broken_having_seen("ann", none, state => repair_entry(edit state)) == rule
}

test "saving a repair removes no other, except the one that it replaces" {
  rule = "saving a repair removes no other, except the one that it replaces"
  named = Seen.item(Item { status: :live, content_type: "article", id: "e" }, 1)
  expect broken_having_seen("ann", named, state => repair_entry(edit state)) == ""

  earlier = sample().repairs_for("open", "e")[0]
  other = each(
    Repair { ..earlier, saw: :text("Milk") },
    Repair { ..earlier, step: :change_type(ChangeType { field: "title", to: :date }) },
    Repair { ..earlier, occurrence: 1 },
    Repair { ..earlier, origin: Origin { added_as: "name" } },
  )
  both = Repairs { list: [earlier, other], revision: 2 }
  expect broken_having_seen("ann", named, state => state.repairs.put(("open", "e"), both)) == ""
  alone = Repairs { list: [other], revision: 2 }
  expect broken_having_seen("ann", named, state => state.repairs.put(("open", "e"), alone)) == rule
}

test "a draft is removed only by someone who named its latest revision" {
  rule = "a draft is removed only by someone who named its latest revision"
  wrong: List<Seen?> = [none, seen_draft("d", 0), seen_draft("d", 2), seen_draft("other", 1)]
  for named in wrong {
    expect broken_having_seen(each("ann", "admin"), named, state => state.drafts.remove("d"))
      == rule
  }
}

test "a change is abandoned only by someone who named its latest steps and repairs" {
  rule = "a change is abandoned only by someone who named its latest steps and repairs"
  (id, revision, repairs_revision) = (each("open", "other"), each(0, 1, 2), each(0, 1, 2))
  named = Seen.change(id, revision, repairs_revision)
  expected = if named == :change("open", 1, 1) { "" } else { rule }
  expect broken_having_seen("admin", named, state => state.close_change("open")) == expected
  expect broken_having_seen("admin", none, state => state.changes.remove("open")) == rule
}

test "a publication closes only the change that it names" {
  rule = "a change is abandoned only by someone who named its latest steps and repairs"
  id = each("open", "other")
  expect broken_having_seen("admin", :trial(id, none), state => state.close_change("open")) == rule
  expect broken_having_seen("admin", :trial(id, none), state => {
    add_version(edit state, 2, Field { kind: :text })
    state.close_change("open")
  }) == if id == "open" { "" } else { rule }
}

test "a repair ends when its field is edited" {
  rule = "a repair ends when its field is edited"
  var before = sample()
  before.drafts.put("d", draft_by("ann", titled(:text("few"))))
  repair_draft(edit before, :integer(3))
  before.changes.put("c", Change { base_version: 0, revision: 1, steps: Map() })

  for title in ["Tea", "Milk"] {
    expected = if title == "Tea" { "" } else { rule }
    expect broken_from(before, "ann", state => put_entry(edit state, "e", titled(:text(title))))
      == expected
  }

  fields = each(titled(:text("7")), Fields())
  edited = Draft { ..draft_by("ann", fields), revision: 2 }
  expect broken_from(before, "ann", state => state.drafts.put("d", edited)) == rule
  expect broken_from(before, "ann", state => {
    state.drafts.put("d", edited)
    state.repairs.put(("c", "d"), Repairs { list: [], revision: 2 })
  }) == ""
}
