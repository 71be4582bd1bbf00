// A service that gathers developers' consent to a shared game bundle. sales, editions, earnings and
// terms work out the money, consent and bundle decide who agrees, and state has the stored data.
//
// What must never happen, and what stops it:
// - A sale's fee and payouts don't add up to its price. See the claims on `Sale` and `quote_of`.
// - A payout isn't what the exact scaled shares give. See those on `Till.sell` and `Terms.new`.
//   Terms that an earlier build saved keep their amounts. See rounded_sales.stet.
// - A coupon takes off more than it's for, or changes a payout. See those on `Sale.with_coupon`,
//   and quote_proofs.stet.
// - A buyer pays twice for some content. See those on `quote_of` and `editions.content_values`. For
//   terms that an earlier build saved, see `Terms.overcharges`.
// - A sale pays less than the lowest payout that was shown, and hands over a game that wasn't shown
//   as free. See quote_proofs.stet. That rests on `Terms.is_sound`, which `State.rules` proves of
//   every bundle that's saved.
// - Consent outlasts its conditions, or a bundle launches without it. See the claims in
//   bundle.stet, and for a replacement those in replacements.stet, which rest on
//   `State.heeds_last_statements`.
// - Asking for other shares counts as agreeing to the present ones. See those on `Bundle.propose`.
// - An ending or a withdrawal comes just too late, and a replacement launches on the old answer.
//   See the claims in withdrawals.stet.
// - Someone acts for another developer, launches without being staff, or changes a bundle that has
//   launched, other than by ending it. `State.rules`, in state_rules.stet, refuses those, and
//   it's proved that no route tries.
// - A bundle launches at other prices than the catalog's. That's a proved rule there too.
// - A bundle and its replacement are on sale together, or the changeover leaves a gap. One change
//   launches the one and ends the other. See `launches.approve` and
//   `State.has_ordered_replacements`.
// - Someone who isn't admitted adds a game or a bundle, or someone who isn't staff changes who is.
//   `State.rules` refuses those too, with the same proof.
// - An outsider learns of a bundle. See privacy.stet, and scenes/outsiders.tests.

import cores
import settings
import system
import server/auth
import server/config
import server/http
import server/members
import server/saved_state
import ./access
import ./accounts
import ./answers
import ./bundles
import ./drafting { StoreFee }
import ./games
import ./launches
import ./money { Rate }
import ./privacy
import ./quotes
import ./replacements
import ./state { database }
import ./withdrawals

fn add_routes(edit router: http.Router<Text>) {
  accounts.add_routes(edit router)
  games.add_routes(edit router)
  bundles.add_routes(edit router)
  answers.add_routes(edit router)
  launches.add_routes(edit router)
  withdrawals.add_routes(edit router)
  replacements.add_routes(edit router)
  quotes.add_routes(edit router)
  router.health("/healthz", () => true)
}

fn sign_in(request: http.SignInRequest) -> auth.SignIn<Text> {
  members.identify_caller(request, database.members())
}

fn main() {
  system.private_file_modes()  // so that this machine's other users can't read what it saves
  host = settings.host("HOST") else "127.0.0.1"
  port = settings.port("PORT") else 8080
  fee = StoreFee { rate: Rate(settings.int("STORE_FEE", 0, money.whole) else 3_000) }
  http_config = http.Config {
    max_body: 65_536,
    logged_params: ["id"],
    staff_role: access.staff_role,
  }

  // Check the settings first, since opening the data may upgrade it, and that can't be undone.
  http_config.validate(host)
  with saved_state.Store = database.open(), settings.Given = settings.give(fee) {
    members.add_admin_from_env("ADMIN_NAME", "ADMIN_PASSWORD", database, access.admin_role)
    cores.each(config.core_count(port), _ => {
      http.serve(
        host,
        port,
        http_config,
        sign_in,
        http.coded_errors,
        add_routes,
        store: database.upkeep(),
      )
    })
  }
}
