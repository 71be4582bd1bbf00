// A service that gathers developers' consent to a shared game bundle.
//
// What must never happen, and what stops it:
// - Someone changes another developer's game. `State.rules` refuses that, whichever route tries.

import cores
import settings
import system
import server/auth
import server/config
import server/http
import server/members
import server/saved_state
import ./access
import ./accounts
import ./answers
import ./bundles
import ./drafting { StoreFee }
import ./games
import ./launches
import ./money { Rate }
import ./quotes
import ./state { database }

fn add_routes(edit router: http.Router<Text>) {
  accounts.add_routes(edit router)
  games.add_routes(edit router)
  bundles.add_routes(edit router)
  answers.add_routes(edit router)
  launches.add_routes(edit router)
  quotes.add_routes(edit router)
  router.health("/healthz", () => true)
}

fn sign_in(request: http.SignInRequest) -> auth.SignIn<Text> {
  members.identify_caller(request, database.members())
}

fn main() {
  system.private_file_modes()  // so that this machine's other users can't read what it saves
  host = settings.host("HOST") else "127.0.0.1"
  port = settings.port("PORT") else 8080
  fee = StoreFee { rate: Rate(settings.int("STORE_FEE", 0, money.whole) else 3_000) }
  http_config = http.Config {
    max_body: 65_536,
    logged_params: ["id"],
    staff_role: access.staff_role,
  }

  // Check the settings first, since opening the data may upgrade it, and that can't be undone.
  http_config.validate(host)
  with saved_state.Store = database.open(), settings.Given = settings.give(fee) {
    members.add_admin_from_env("ADMIN_NAME", "ADMIN_PASSWORD", database, access.admin_role)
    cores.each(config.core_count(port), _ => {
      http.serve(
        host,
        port,
        http_config,
        sign_in,
        http.coded_errors,
        add_routes,
        store: database.upkeep(),
      )
    })
  }
}
