// A service that converts Kazakh documents from Cyrillic to Latin letters, and asks an editor about
// the stems that the official rules leave in doubt. NOTES.md lists what must always hold.

import cores
import settings
import system
import server/auth
import server/config
import server/http
import server/members
import server/private_rows
import server/saved_state
import ./access
import ./accounts
import ./answers
import ./editions
import ./linguists
import ./privacy
import ./reopening
import ./review
import ./sending
import ./sessions
import ./state { database }
import ./verdicts

// A session's rows can only be read for the editor who is signed in, or whom a change is made for.
// That takes this claim and those in access.stet.
claim never uses private_rows.read_as except [access.viewer_for, access.writer_for]

fn add_routes(edit router: http.Router<Text>) {
  accounts.add_routes(edit router)
  editions.add_routes(edit router)

  // Most of these convert a whole document or go through every proposal, which can take seconds.
  router.with(http.Options { slow: :finish, memory: 512 << 20 }, group => {
    sessions.add_routes(edit group)
    answers.add_routes(edit group)
    review.add_routes(edit group)
    sending.add_routes(edit group)
    linguists.add_routes(edit group)
  })

  router.health("/healthz", () => true)
}

fn sign_in(request: http.SignInRequest) -> auth.SignIn<Text> {
  members.identify_caller(request, database.members())
}

// HOSTS lists the names that the server answers to, and DATA is the folder for its data.
fn main() {
  system.private_file_modes()  // so that this machine's other users can't read what it saves
  host = settings.host("HOST") else "127.0.0.1"
  port = settings.port("PORT") else 8080

  http_config = http.Config {
    max_body: 65_536,
    staff_role: access.linguist,
    logged_params: ["id"],  // The log shows each write's :id, so it mustn't be a secret.
  }

  // Check the settings first, since opening the data may upgrade it, and that can't be undone.
  http_config.validate(host)
  with saved_state.Store = database.open() {
    members.add_admin_from_env("ADMIN_NAME", "ADMIN_PASSWORD", database, role: access.admin)
    cores.each(config.core_count(port), _ => {
      http.serve(
        host,
        port,
        http_config,
        sign_in,
        http.coded_errors,
        add_routes,
        store: database.upkeep(),
      )
    })
  }
}
