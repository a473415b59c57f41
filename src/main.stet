// A service that compares surveys of a gravel pit with its restoration plan, before the county
// approves the next phase of digging or releases part of the deposit. NOTES.md lists the rules
// that must always hold.

import cores
import settings
import system
import server/auth
import server/config
import server/http
import server/members
import server/private_rows
import server/saved_state
import ./access
import ./accounts
import ./routes/amendments
import ./routes/decisions
import ./routes/inspections
import ./routes/payments
import ./routes/people
import ./routes/phases
import ./routes/pits
import ./routes/surveys
import ./state { database, officer_role }

// A pit's rows can only be read through a Viewer, and access.stet's claims say who gets one.
claim never uses private_rows.read_as except [
  access.viewer_for,
  access.writer_for,
  state.State.rules,
]

fn add_routes(edit router: http.Router<Text>) {
  accounts.add_routes(edit router)
  pits.add_routes(edit router)
  people.add_routes(edit router)
  surveys.add_routes(edit router)
  payments.add_routes(edit router)
  decisions.add_routes(edit router)
  amendments.add_routes(edit router)
  phases.add_routes(edit router)
  inspections.add_routes(edit router)
  router.health("/healthz", () => true)
}

fn sign_in(request: http.SignInRequest) -> auth.SignIn<Text> {
  members.identify_caller(request, database.members())
}

fn main() {
  system.private_file_modes()  // so that this machine's other users can't read what it saves
  host = settings.host("HOST") else "127.0.0.1"
  port = settings.port("PORT") else 8080
  http_config = http.Config {
    max_body: 65_536,
    staff_role: officer_role,
    logged_params: ["pit_id", "number", "phase"],
  }

  // Check the settings first, since opening the data may upgrade it, and that can't be undone.
  http_config.validate(host)
  with saved_state.Store = database.open() {
    accounts.add_chief_from_env()
    cores.each(config.core_count(port), _ => {
      http.serve(
        host,
        port,
        http_config,
        sign_in,
        http.coded_errors,
        add_routes,
        store: database.upkeep(),
      )
    })
  }
}
