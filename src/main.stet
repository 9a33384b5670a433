// Turns a villa's confirmed description into an edition for each rental portal. NOTES.md lists the
// rules that must always hold, and README.md says what checks each of them.

import cores
import settings
import system
import server/auth
import server/config
import server/http
import server/members
import server/saved_state
import ./access { Role }
import ./accounts
import ./dismissals
import ./editions
import ./feeds
import ./people
import ./portals
import ./privacy
import ./state { database, State }
import ./villas

// However an owner comes to be dismissed, their confirmations are retracted in the same change.
claim before members.disable(_, dismissed, _, _) inside dismissals.shut_out {
  State.retract_all_of(owner: dismissed) returned _
}

// Only `write` saves a request's idempotency key, so any other dismissal could be done twice.
claim before members.disable(_, _, _, _) inside saved_state.Database.write { true }

// No request makes anyone a manager unless it has its caller's password.
claim before members.set_role(_, _, role, _, _) inside people.invite {
  role < access.manager_rank or members.confirm_password returned _
}

fn add_routes(edit router: http.Router<Text>) {
  accounts.add_routes(edit router)
  people.add_routes(edit router)
  dismissals.add_routes(edit router)
  portals.add_routes(edit router)
  villas.add_routes(edit router)
  editions.add_routes(edit router)
  feeds.add_routes(edit router)
  router.health("/healthz", () => true)
}

fn sign_in(request: http.SignInRequest) -> auth.SignIn<Text> {
  members.identify_caller(request, database.members())
}

fn main() {
  system.private_file_modes()  // so that this machine's other users can't read what it saves
  host = settings.host("HOST") else "127.0.0.1"
  port = settings.port("PORT") else 8080

  http_config = http.Config {
    max_body: 65_536,
    staff_role: Role.manager.rank,
    logged_params: ["id", "portal"],
  }

  // Check the settings first, since opening the data may upgrade it, and that can't be undone.
  http_config.validate(host)
  with saved_state.Store = database.open() {
    members.add_admin_from_env("MANAGER_NAME", "MANAGER_PASSWORD", database, Role.manager.rank)
    feeds.reissue_outdated()

    cores.each(config.core_count(port), _ => {
      http.serve(
        host,
        port,
        http_config,
        sign_in,
        http.coded_errors,
        add_routes,
        store: database.upkeep(),
      )
    })
  }
}
