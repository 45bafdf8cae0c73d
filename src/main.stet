// A service that decides what a transfer student's courses are worth at their new college.
// NOTES.md lists the rules that must always hold.

import cores
import settings
import system
import server/auth
import server/config
import server/http
import server/members
import server/private_rows
import server/saved_state
import ./accounts
import ./access
import ./case_routes
import ./catalog_routes
import ./changes
import ./precedent_routes
import ./queues
import ./review_routes
import ./state { database }
import ./statement_routes

// A student's rows can only be read through these. The last two return nothing of what they read.
claim never uses private_rows.read_as except [
  access.Viewer.file_of,
  access.Viewer.department_desk,
  access.Viewer.deans_desk,
  queues.refresh,
  state.State.rules,
]

// No route can save a case and forget its queues.
claim never uses state.State.put_case except [changes.save_case, changes.save_withholding]

fn add_routes(edit router: http.Router<Text>) {
  accounts.add_routes(edit router)
  catalog_routes.add_routes(edit router)
  case_routes.add_routes(edit router)
  precedent_routes.add_routes(edit router)
  review_routes.add_routes(edit router)
  queues.add_routes(edit router)
  statement_routes.add_routes(edit router)
  router.health("/healthz", () => true)
}

fn sign_in(request: http.SignInRequest) -> auth.SignIn<Text> {
  members.identify_caller(request, database.members())
}

// HOSTS lists the names that the server answers to, and DATA is the folder for its data.
fn main() {
  system.private_file_modes()  // so that this machine's other users can't read what it saves
  host = settings.host("HOST") else "127.0.0.1"
  port = settings.port("PORT") else 8080

  http_config = http.Config {}

  // Check the settings first, since opening the data may upgrade it, and that can't be undone.
  http_config.validate(host)
  with saved_state.Store = database.open() {
    members.add_admin_from_env_with(
      "REGISTRAR_NAME",
      "REGISTRAR_PASSWORD",
      database,
      (draft, registrar) => {
        if not draft.tx.caller_id.is_empty() { panic("no request adds the operator's registrar") }
        draft.state.posts.insert(registrar.id, :registrar)
      },
    )

    cores.each(config.core_count(port), _ => {
      http.serve(
        host,
        port,
        http_config,
        sign_in,
        http.coded_errors,
        add_routes,
        store: database.upkeep(),
      )
    })
  }
}
