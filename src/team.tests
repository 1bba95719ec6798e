import server/scenarios { anonymous }
import ./scenes { new_draft, new_editor, refusal, signed_in, with_articles, with_server }

with scenarios

test "only an administrator adds an editor" {
  with_server(() => {
    ann = new_editor(signed_in("root"), "ann")
    body = `{"name":"bo","password":"bo passphrase"}`
    expect ann.post("/members", body).status() == 403
    expect anonymous().post("/members", body).status() == 401
    expect ann.get("/members").int_at("members.size") == 2
  })
}

test "a disabled editor is signed out" {
  with_server(() => {
    admin = signed_in("root")
    id = admin.post("/members", `{"name":"ann","password":"ann passphrase"}`).text_at("id")
    ann = signed_in("ann")
    expect ann.delete("/members/{id}").status() == 403
    expect admin.delete("/members/{id}").status() == 204
    expect ann.get("/members").status() == 401
  })
}

test "an editor replaces the password that they were given" {
  with_server(() => {
    ann = new_editor(signed_in("root"), "ann")
    body = `{"old_password":"ann passphrase","password":"known only to me"}`
    expect ann.post("/password", body).status() == 200
    expect anonymous().post("/login", `{"name":"ann","password":"ann passphrase"}`).status() == 401
    expect anonymous().post("/login", `{"name":"ann","password":"known only to me"}`).status()
      == 200
  })
}

test "signing out ends only that session" {
  with_articles((_, ann, _) => {
    other = signed_in("ann")
    expect ann.post("/logout", "").status() == 204
    expect ann.get("/drafts").status() == 401 and other.get("/drafts").status() == 200
  })
}

test "a disabled editor keeps their name and their drafts, which an administrator may discard" {
  with_articles((admin, _, bob) => {
    draft = new_draft(bob, `{}`)
    members = json.decode<MemberList>(admin.get("/members").body).members
    id = members.first_where(member => member.name == "bob")?.id else panic("Bob is a member")
    expect admin.delete("/members/{id}").status() == 204

    expect refusal(admin.post("/members", `{"name":"bob","password":"a new passphrase"}`))
      == "409 taken"
    expect admin.get(draft).text_at("author") == id
    expect admin.delete("{draft}?revision=1").status() == 204
  })
}
