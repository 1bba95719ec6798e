// Takes the largest entry through a model change and a kill, on real sockets and files, and then
// times an older app's read after a long history.
import exec
import json { Json }
import settings
import web

data Session is Json { token: Text }
data Made is Json { id: Text }
data Published is Json { model_version: Int }
data Entry is Json { fields: Map<Text, Text> }

// Starts the server, and waits until it says that it's ready.
fn start() -> exec.Child {
  program = settings.program("PROGRAM") else panic("PROGRAM isn't set")
  options = exec.Start {
    output: :pipe,
    error: :inherit,
    overrides: exec.any_environment(),
    settings: [
      exec.EnvVar { name: "ADMIN_NAME", value: "root" },
      exec.EnvVar { name: "ADMIN_PASSWORD", value: "root passphrase" },
    ],
  }

  :started(server) = exec.start(program, options) else panic("the server didn't start")
  if Exec.stream(server, :output)?.next() is none { panic("the server didn't start") }
  server
}

fn post<T: Json + Owned>(api: web.Client, path: Url, body: Str) -> T {
  api.post_json<T>(path, json.encode(json.decode<json.RawJson>(body)))
}

fn publish_step(api: web.Client, step: Str, content_type: Str = "article") {
  change = post<Made>(api, "/changes", `{"steps":{"` + content_type + `":[` + step + "]}}")
  _ = post<Published>(api, "/changes/{change.id}/publish", `{"revision":1}`)
}

// The best of several tries, so that a busy machine matters less.
fn time_to_get(api: web.Client, path: Url) -> Duration {
  var best = 1h
  for _ in 0..20 {
    began = Clock.monotonic()
    _ = api.get_json<Entry>(path)
    best = min(best, Clock.monotonic() - began)
  }

  best
}

// Changes to other types are nothing to an older app, however large they make the model.
fn read_through_a_long_history(api: web.Client) {
  publish_step(api, `{"op":"add","field":"name","kind":"text"}`, "author")
  draft = post<Made>(api, "/drafts", `{"content_type":"author","model_version":3,"fields":{}}`)
  id = post<Made>(api, "/drafts/{draft.id}/publish", `{"revision":1}`).id

  additions = List.filled_by(200, n => `{"op":"add","kind":"text","field":"f` + "{n}" + `"}`)
  for n in 0..50 { publish_step(api, additions.join(","), "t{n}") }
  for _ in 0..400 {
    publish_step(api, `{"op":"make_optional","field":"f0"}`, "t0")
  }

  latest = time_to_get(api, "/entries/author/{id}")
  older = time_to_get(api, "/entries/author/{id}?model_version=3")
  if older > latest * 5 + 10ms { panic("an older app waits {older}, and a new one {latest}") }
}

fn main() {
  url = settings.url("URL") else panic("URL isn't set")
  var api = web.Client { site: web.site(url) }, server = start()
  token = post<Session>(api, "/login", `{"name":"root","password":"root passphrase"}`).token
  api.auth = web.bearer_from_secret(copy token, url)
  publish_step(api, `{"op":"add","field":"text","kind":"text"}`)

  // This request is exactly 1 MiB.
  (opening, closing) = (`{"content_type":"article","model_version":1,"fields":{"text":"`, `"}}`)
  body = "a".repeat((1 << 20) - opening.size - closing.size - "Intro|".size)
  draft = post<Made>(api, "/drafts", "{opening}Intro|{body}{closing}")
  id = post<Made>(api, "/drafts/{draft.id}/publish", `{"revision":1}`).id
  publish_step(api, `{"op":"split","field":"text","separator":"|","first":"lead","second":"body"}`)

  _ = exec.stop(server, :kill, 0s)
  server = start()
  fields = api.get_json<Entry>("/entries/article/{id}").fields
  if fields["lead"] != "Intro" or fields["body"] != body { panic("the conversion is lost") }
  old_fields = api.get_json<Entry>("/entries/article/{id}?model_version=1").fields
  if old_fields["text"] != "Intro|{body}" { panic("the old shape is wrong") }

  read_through_a_long_history(api)
  if exec.stop(server, :term, 10s) is not :exited(0) { panic("the server didn't stop cleanly") }
}
