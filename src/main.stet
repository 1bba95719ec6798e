// A service for structured content, whose model is itself drafted, tried and published.
// NOTES.md lists the rules that must always hold, and README.md says what checks each of them.

import cores
import settings
import system
import server/auth
import server/config
import server/http
import server/members
import server/saved_state
import ./changes
import ./delivery
import ./drafts
import ./entries
import ./privacy
import ./publication
import ./repairs
import ./state { admin_role, database }
import ./team
import ./trial_groups
import ./trial_report

fn add_routes(edit router: http.Router<Text>) {
  team.add_routes(edit router)
  changes.add_routes(edit router)
  trial_report.add_routes(edit router)
  trial_groups.add_routes(edit router)
  repairs.add_routes(edit router)
  publication.add_routes(edit router)
  drafts.add_routes(edit router)
  entries.add_routes(edit router)
  delivery.add_routes(edit router)
  router.health("/healthz", () => true)
}

fn sign_in(request: http.SignInRequest) -> auth.SignIn<Text> {
  members.identify_caller(request, database.members())
}

// HOSTS lists the names that the server answers to, and DATA is the folder for its data.
pub fn main() {
  system.private_file_modes()  // so that this machine's other users can't read what it saves
  host = settings.host("HOST") else "127.0.0.1"
  port = settings.port("PORT") else 8080

  http_config = http.Config {
    max_body: 65_536,
    staff_role: admin_role,
    logged_params: ["id"],  // The log shows each write's :id, so it mustn't be a secret.
  }

  // A publication is one change, however much content it converts.
  store_options = saved_state.Options { max_change_bytes: system.no_limit }

  // Check the settings first, since opening the data may upgrade it, and that can't be undone.
  http_config.validate(host)
  with saved_state.Store = database.open(store_options) {
    members.add_admin_from_env("ADMIN_NAME", "ADMIN_PASSWORD", database, admin_role)
    cores.each(config.core_count(port), _ => {
      http.serve(
        host,
        port,
        http_config,
        sign_in,
        http.coded_errors,
        add_routes,
        store: database.upkeep(),
      )
    })
  }
}
