// Verb Building Relay, a classroom game in which teams change one part of a shared verb at a time.
// NOTES.md lists the rules that must always hold, and README.md says what checks each of them.

import cores
import settings
import system
import server/auth
import server/config
import server/http
import server/members
import server/saved_state
import ./accounts
import ./doubt_routes
import ./exception_routes
import ./family_routes
import ./game_routes
import ./language_routes
import ./roles { Role }
import ./state { database, repair_older_games }

// A turn lasts a day, so a device may well repeat a move on its team's next one.
const store_options = saved_state.Options { idempotency_key_ttl: 24h * 14 }

fn add_routes(edit router: http.Router<Text>) {
  accounts.add_routes(edit router)
  language_routes.add_routes(edit router)
  doubt_routes.add_routes(edit router)
  exception_routes.add_routes(edit router)
  family_routes.add_routes(edit router)
  game_routes.add_routes(edit router)
  router.health("/healthz", () => true)
}

fn sign_in(request: http.SignInRequest) -> auth.SignIn<Text> {
  members.identify_caller(request, database.members())
}

pub fn main() {
  claim before http.serve { repair_older_games returned _ }

  system.private_file_modes()  // so that this machine's other users can't read what it saves
  host = settings.host("HOST") else "127.0.0.1"
  port = settings.port("PORT") else 8080
  http_config = http.Config {
    max_body: 65_536,
    staff_role: Role.teacher.rank,
    logged_params: ["id"],
  }

  // Check the settings first, since opening the data may upgrade it, and that can't be undone.
  http_config.validate(host)
  with saved_state.Store = database.open(store_options) {
    members.add_admin_from_env("ADMIN_NAME", "ADMIN_PASSWORD", database, Role.admin.rank)
    repair_older_games()
    cores.each(config.core_count(port), _ => {
      http.serve(
        host,
        port,
        http_config,
        sign_in,
        http.coded_errors,
        add_routes,
        store: database.upkeep(),
      )
    })
  }
}
