// Helpers for the tests that run the real server on a simulated network, disk and clock.
import json
import server/scenarios { Reply, TestClient, anonymous, as_user }
import ./main
import ./conversion { Finding }
import ./model { Fields }
import ./sample_steps { add_field, tighten }

pub fn with_server(scene: fn()) {
  scenarios.run(main.main, settings: ["ADMIN_NAME=root", "ADMIN_PASSWORD=root passphrase"], scene)
}

fn credentials(name: Str) -> Text {
  `{"name":"` + name + `","password":"` + name + ` passphrase"}`
}

pub fn signed_in(name: Str) -> TestClient {
  as_user(name).with_login(anonymous().post("/login", credentials(name)))
}

pub fn new_editor(admin: TestClient, name: Str) -> TestClient {
  expect admin.post("/members", credentials(name)).status() == 201
  signed_in(name)
}

// A reply's status and error code, such as "409 stale_revision".
pub fn refusal(reply: Reply) -> Text { "{reply.status()} {reply.text_at("error")}" }

// Drafts a change to the articles, and returns its path.
pub fn draft_change(admin: TestClient, steps: [Str]) -> Text {
  reply = admin.post("/changes", `{"steps":{"article":[` + steps.join(",") + "]}}")
  expect reply.status() == 201
  "/changes/{reply.text_at("id")}"
}

pub fn publish_steps(admin: TestClient, steps: [Str]) {
  expect admin.post("{draft_change(admin, steps)}/publish", `{"revision":1}`).status() == 200
}

// Runs a scene as an administrator, Ann and Bob. In version 1 of the model, an article has just
// these fields, which are all texts.
pub fn with_fields(
  names: [Str],
  required: [Str] = [],
  scene: fn(TestClient, TestClient, TestClient),
) {
  with_server(() => {
    admin = signed_in("root")
    additions = names.map(name => add_field(name))
    publish_steps(admin, [(additions + required.map(name => tighten(name))).join(",")])
    scene(admin, new_editor(admin, "ann"), new_editor(admin, "bob"))
  })
}

// The fields that most scenes use.
pub fn with_articles(scene: fn(TestClient, TestClient, TestClient)) {
  with_fields(["title", "byline", "minutes"], required: ["title"], scene)
}

// Starts a draft of an article in the latest model, and returns its path.
pub fn new_draft(author: TestClient, fields: Str) -> Text {
  version = author.get("/model").int_at("model_version")
  body = `{"content_type":"article","model_version":` + "{version}" + `,"fields":` + "{fields}}"
  reply = author.post("/drafts", body)
  expect reply.status() == 201
  "/drafts/{reply.text_at("id")}"
}

// An article whose minutes can't become an integer, and the value that a repair of it names.
pub const vague = `{"title":"Tea","minutes":"a few"}`
pub const a_few = `"a few"`

// Publishes a new article, and returns its path.
pub fn new_entry(author: TestClient, fields: Str) -> Text {
  reply = author.post("{new_draft(author, fields)}/publish", `{"revision":1}`)
  expect reply.status() == 200
  "/entries/article/{reply.text_at("id")}"
}

// Starts a draft from the entry at this path, and returns the draft's path.
pub fn revise_entry(author: TestClient, entry: Str) -> Text {
  "/drafts/{author.post("{entry}/drafts", "").text_at("id")}"
}

// Replaces the fields of an entry or a draft, as its editor would.
pub fn rewrite(author: TestClient, item: Str, fields: Str) {
  draft: Text = if item.starts_with("/entries/") { revise_entry(author, item) } else { item }
  seen = author.get(draft)
  (revision, version) = (seen.int_at("revision"), seen.int_at("model_version"))
  body =
    `{"revision":` + "{revision}" + `,"model_version":` + "{version}" + `,"fields":` + "{fields}}"
  expect author.put(draft, body).status() == 200
  if draft != item {
    expect author.post("{draft}/publish", `{"revision":2}`).status() == 200
  }
}

// Publishes revision 1 of a change, and accepts the losses that this trial of it showed.
pub fn publish_accepting(admin: TestClient, change: Str, trial: Reply) -> Reply {
  fingerprint = trial.text_at("losses_fingerprint")
  admin.post("{change}/publish", `{"revision":1,"accept_losses":"` + fingerprint + `"}`)
}

// Publishes a change as it is now, and accepts any losses.
pub fn publish_latest(admin: TestClient, change: Str) -> Reply {
  trial = admin.get("{change}/trial")
  var body = json.object().put("revision", trial.int_at("revision"))
  if trial.int_at("losses") > 0 {
    body = body.put("accept_losses", trial.text_at("losses_fingerprint"))
  }

  admin.post("{change}/publish", body.finish())
}

// Replaces the latest steps of a change to the articles.
pub fn resend_steps(admin: TestClient, change: Str, steps: [Str]) -> Reply {
  opening = `{"revision":` + admin.get(change).json_at("revision")
  admin.put(change, opening + `,"steps":{"article":[` + steps.join(",") + "]}}")
}

// Publishes an article for each of the texts, and returns their paths.
pub fn entries_with(author: TestClient, field: Str, texts: [Str]) -> List<Text> {
  texts.map(text => new_entry(author, json.object().put(field, text).finish()))
}

// What a change makes of each item: any trouble, and then the field's value, as in "loss 7".
pub fn outcomes(editor: TestClient, change: Str, items: [Text], field: Str) -> List<Text> {
  items.map(item => {
    preview = editor.get("{change}/preview?item={item}")
    var words = findings_in(preview).map(finding => "{finding.trouble.name}")
    fields = json.decode<Fields>(preview.json_at("fields"))
    if fields.get(field) is some(value) { words.push(json.encode(value)) }
    words.join(" ")
  })
}

fn findings_in(preview: Reply) -> List<Finding> {
  json.decode<List<Finding>>(preview.json_at("findings"))
}

// Answers the item's first finding, as an editor who has just read its preview would.
pub fn repair(editor: TestClient, change: Str, item: Str, value_json: Str) {
  findings = findings_in(editor.get("{change}/preview?item={item}"))
  saw = json.encode(findings[0].value)
  expect send_repair(editor, change, item, findings[0].step, saw, value_json).status() == 200
}

// Names the latest revisions of the change and the item. `seen` is the `repairs_revision`.
pub fn send_repair(
  editor: TestClient,
  change: Str,
  item: Str,
  step: Int,
  saw_json: Str,
  value_json: Str,
  seen: Int? = none,
) -> Reply {
  latest = Revisions {
    change: editor.get(change).int_at("revision"),
    item: editor.get(item).int_at("revision"),
    repairs: seen,
  }

  send_repair_at(editor, change, item, step, saw_json, value_json, latest)
}

// A repair's `revision`, `item_revision` and `repairs_revision`.
pub data Revisions { change: Int, item: Int, repairs: Int? = none }

// Looks nothing up, so it's the one for a test of a race or of a stale revision.
pub fn send_repair_at(
  editor: TestClient,
  change: Str,
  item: Str,
  step: Int,
  saw_json: Str,
  value_json: Str,
  named: Revisions,
) -> Reply {
  editor.post("{change}/repairs", repair_body(item, step, saw_json, value_json, named))
}

// `saw` is left out if `saw_json` is empty.
pub fn repair_body(item: Str, step: Int, saw_json: Str, value_json: Str, named: Revisions) -> Text {
  var body =
    json.object().put("revision", named.change).put("item_revision", named.item).put("step", step)
  if not saw_json.is_empty() { body = body.put("saw", raw(saw_json)) }
  body = body.put("value", raw(value_json)).put("item", item)
  if named.repairs is some(revision) { body = body.put("repairs_revision", revision) }
  body.finish()
}

fn raw(text: Str) -> json.RawJson {
  json.try_decode<json.RawJson>(text) else panic("it's not JSON")
}

pub fn withdraw_repairs(editor: TestClient, change: Str, item: Str, seen: Int) -> Reply {
  editor.delete("{change}/repairs?item={item}&repairs_revision={seen}")
}

// Whether a preview, an entry or a draft has just these fields, in any order.
pub fn has_fields(reply: Reply, fields_json: Str) -> Bool {
  json.decode<Fields>(reply.json_at("fields")) == json.decode<Fields>(fields_json)
}
