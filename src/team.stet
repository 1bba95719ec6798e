// The team's accounts. Administrators come from the settings, and they add the editors.
import error
import json { Json }
import server/account
import server/http { Anyone, Created, NoLimit, Reply, Request, Response, SignedIn, Staff }
import server/members
import server/verbs { Verbs }
import ./state { admin_role, database }

pub fn add_routes(edit router: http.Router<Text>) {
  router.write("POST /logout", log_out)
  router.read("GET /members", list_members)
  router.write("DELETE /members/:id", disable_editor)

  // These hash a password, so they get a longer time limit.
  router.with(members.slow, group => {
    group.write("POST /login", log_in)
    group.write("POST /password", change_password)
    group.with(
      http.Options { sensitive: true },
      secret => secret.write("POST /members", add_editor),
    )
  })
}

// server/members limits guessing by itself.
fn log_in(_: Anyone<NoLimit>, request: Request) -> Response {
  members.log_in_by_name(request, database)
}

fn log_out(caller: SignedIn<Text>, request: Request) -> Response {
  members.log_out(request, caller, database)
}

data NewPassword is Json { old_password: account.Password, password: account.Password }

fn change_password(caller: SignedIn<Text>, request: Request, sent: NewPassword) -> Response {
  members.new_password(request, caller, sent.old_password, sent.password, database, (_, member) => {
    member.to_response()
  })
}

data MemberView is Json { id: Text, name: Text, is_admin: Bool, is_disabled: Bool }

fn view(member: members.Member) -> MemberView {
  is_admin = member.role >= admin_role
  MemberView { id: member.id, name: member.name, is_admin, is_disabled: member.disabled }
}

data MemberList is Json { members: List<MemberView> }

fn list_members(_: SignedIn<Text>) -> MemberList {
  MemberList { members: database.members().list().items.map(view) }
}

data NewEditor is Json { name: Text, password: Text }

fn add_editor(caller: Staff<Text>, request: Request, new: NewEditor) -> Response {
  hash = members.hash_password(new.password, database)
  database.write(request, caller, (_, tx) => {
    Created(view(members.add_account(edit tx, new.name, hash, database).to_member())).respond()
  })
}

// The account is kept, so that the editor's drafts still have an author.
fn disable_editor(caller: Staff<Text>, request: Request, id: Str) -> Response {
  database.write(request, caller, (_, tx) => {
    _ = error.found(tx.members.get(id))
    members.disable(edit tx, id, members.as_staff(caller), database)
    http.empty(204)
  })
}
