// Runs generated repairs and edits of steps on the server, and compares each preview with a plain
// record of what the editors last said.
import json
import server/scenarios { TestClient }
import ./conversion { Finding }
import ./model { Fields }
import ./sample_steps { add_field, loosen, rename, retype, tighten }
import ./scenes { draft_change, new_draft, new_entry, resend_steps, send_repair, withdraw_repairs }

// Each field has one step. `saw` is what that meets, as JSON.
table Slot | saw: Str {
  on       | `"01/05/2026"`
  n        | `"x"`
  byline   | "null"
}

type Options = plain | first | second
type Sender = author | admin
type Reading = latest | earlier | unread  // which `repairs_revision` a repair names

type Action =
  | set_options(Slot, Options)
  | toggle_step(Slot)
  | toggle_strict(Slot)    // an earlier step, which makes the byline an integer or another required
  | toggle_namesake(Slot)  // another field that has its name for a while, and an equal step
  | repair(Sender, Slot, gives_up: Bool, Reading)
  | withdraw

// `said` is the last repair's value, as JSON.
data Line {
  options: Options = :plain,
  is_out: Bool = false,
  is_strict: Bool = false,
  has_namesake: Bool = false,
  said: Text? = none,
}

data Record {
  item: Text,
  is_live: Bool,
  change: Text,
  lines: [Line; 3] = [Line {}, Line {}, Line {}],
  repairs_revision: Int = 0,
}

fn row(slot: Slot, to: Str) -> Text { `"values":[{"from":` + slot.saw + `,"to":` + to + "}]" }

fn Line.step(self, slot: Slot) -> Text {
  match (slot, @options) {
    (:on, :plain) => retype("on", "date")
    (:on, :first) => retype("on", "date", `"date_formats":["DD/MM/YYYY"]`)
    (:on, :second) => retype("on", "date", row(slot, `"2026-12-31"`))
    (:n, :plain) => retype("n", "integer")
    (:n, :first) => retype("n", "integer", row(slot, "0"))
    (:n, :second) => retype("n", "integer", row(slot, "null"))
    (:byline, :plain) => tighten("byline")
    (:byline, :first) => tighten("byline", @value(slot, 100))
    (:byline, :second) => tighten("byline", @value(slot, 200))
  }
}

// The field's own step comes last.
fn Line.steps(self, slot: Slot) -> List<Text> {
  var steps = List<Text>()
  if @is_out { return steps }
  if @has_namesake {
    steps += [
      rename(slot.name, "spare"),
      add_field(slot.name),
      Line { options: :first }.step(slot),
      rename(slot.name, "other_{slot.name}"),
      rename("spare", slot.name),
    ]
  }

  if @is_strict {
    steps.push(if slot is :byline { retype("byline", "integer") } else { tighten(slot.name) })
  }

  steps + [@step(slot)]
}

// A value that fits the field after its step.
fn Line.value(self, slot: Slot, number: Int) -> Text {
  match slot {
    :on => `"` + "{1000 + number}" + `-01-05"`
    :n => "{number}"
    :byline => if @is_strict { "{number}" } else { json.quote("{number}") }
  }
}

fn Record.allows(self, slot: Slot, value: Str) -> Bool {
  is_strict = @lines[Int(slot)].is_strict
  if value == "null" {
    return not @is_live or (slot is not :byline and not is_strict)
  }

  slot is not :byline or value.starts_with(`"`) != is_strict
}

// Any trouble that the field should have, and then its value.
fn Record.expected(self, slot: Slot) -> Text {
  line = @lines[Int(slot)]
  if line.is_out {
    return if slot is :byline { "" } else { slot.saw }
  }

  if line.said is some(value) {
    if not @allows(slot, value) { return "needs_repair" }
    return if value == "null" { "loss" } else { value }
  }

  if slot is :byline and not @is_live { return "" }

  match (slot, line.options) {
    (_, :plain) => "needs_repair"
    (:on, :first) => `"2026-05-01"`
    (:on, :second) => `loss "2026-12-31"`
    (:n, :first) => "loss 0"
    (:n, :second) => if @allows(slot, "null") { "loss" } else { "needs_repair" }
    (:byline, :first) => line.value(slot, 100)
    (:byline, :second) => line.value(slot, 200)
  }
}

fn Record.has_finding(self, slot: Slot) -> Bool {
  expected = @expected(slot)
  expected.starts_with("loss") or expected == "needs_repair"
}

fn Record.steps_through(self, last: Slot) -> List<Text> {
  opening: List<Text> = [loosen("on")]  // A change needs a step.
  opening + Slot.all[..Int(last) + 1].flat_map(slot => @lines[Int(slot)].steps(slot))
}

fn Record.send_steps(self, admin: TestClient) {
  expect resend_steps(admin, @change, [@steps_through(:byline).join(",")]).status() == 200
}

// The refusal that a repair should get, if any.
fn Record.refusal(self, sender: Sender, slot: Slot, value: Str, seen: Int?) -> Str? {
  said = @lines[Int(slot)].said
  if not @is_live and sender is :admin and (value != "null" or (said else "null") != "null") {
    return "403 not_author"
  }

  if said is none and not @has_finding(slot) { return "409 no_such_finding" }
  if not @allows(slot, value) { return "422 bad_repair" }
  if said is not none and seen != @repairs_revision { return "409 stale_revision" }
  none
}

fn Record.repair(
  edit self,
  client: TestClient,
  sender: Sender,
  slot: Slot,
  value: Str,
  seen: Int?,
) {
  if @lines[Int(slot)].is_out { return }
  step = @steps_through(slot).size - 1
  reply = send_repair(client, @change, @item, step, slot.saw, value, seen)
  if @refusal(sender, slot, value, seen) is some(expected) {
    expect scenes.refusal(reply) == expected
    return
  }

  expect reply.status() == 200
  @lines[Int(slot)].said = value
  @repairs_revision += 1
}

fn Record.act(edit self, action: Action, number: Int, admin: TestClient, ann: TestClient) {
  match action {
    :set_options(slot, options) => {
      @lines[Int(slot)].options = options
      @send_steps(admin)
    }
    :toggle_step(slot) => {
      @lines[Int(slot)].is_out = not @lines[Int(slot)].is_out
      @send_steps(admin)
    }
    :toggle_strict(slot) => {
      @lines[Int(slot)].is_strict = not @lines[Int(slot)].is_strict
      @send_steps(admin)
    }
    :toggle_namesake(slot) => {
      @lines[Int(slot)].has_namesake = not @lines[Int(slot)].has_namesake
      @send_steps(admin)
    }
    :repair(sender, slot, gives_up, reading) => {
      value = if gives_up { "null" } else { @lines[Int(slot)].value(slot, number) }
      seen: Int? = match reading {
        :latest => @repairs_revision
        :earlier => @repairs_revision - 1
        :unread => none
      }

      @repair(if sender is :admin { admin } else { ann }, sender, slot, value, seen)
    }
    :withdraw => {
      expect withdraw_repairs(ann, @change, @item, @repairs_revision).status() == 204
      for edit line in @lines { line.said = none }
      @repairs_revision += 1
    }
  }
}

fn Record.check(self, reader: TestClient) {
  preview = reader.get("{@change}/preview?item={@item}")
  expect preview.int_at("repairs_revision") == @repairs_revision
  findings = json.decode<List<Finding>>(preview.json_at("findings"))
  fields = json.decode<Fields>(preview.json_at("fields"))
  for slot in Slot.all {
    var words = findings.filter(it => it.field == slot.name).map(it => "{it.trouble.name}")
    if fields.get(slot.name) is some(value) { words.push(json.encode(value)) }
    expect words.join(" ") == @expected(slot)
  }
}

// There's time for only a few runs, so each is a long one.
test "each field becomes what an editor last said, and its options only decide the rest" (
  actions: [Action; 48],
  is_live: Bool,
) with scenarios {
  set_time_limit(120s)
  scenes.with_fields(["on", "n", "byline"], (admin, ann, _) => {
    fields = `{"on":"01/05/2026","n":"x"}`
    item = if is_live { new_entry(ann, fields) } else { new_draft(ann, fields) }
    var record = Record { item, is_live, change: draft_change(admin, [tighten("byline")]) }
    record.send_steps(admin)

    opening = Slot.all.map(slot => Action.repair(:author, slot, slot is :on, :unread))
    for number, action in opening + actions {
      record.act(action, number, admin, ann)
      record.check(ann)
    }

    // Any repair that isn't in use has to come back.
    for edit line in record.lines { line = Line { ..line, is_out: false, is_strict: false } }
    record.send_steps(admin)
    record.check(ann)
  })
}
