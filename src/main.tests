// The tests that find every route by themselves. Those of each subject are in scenes/.
import server/access_test { Customer }
import server/request_search
import server/scenarios
import ./scenes/people { BundleBody, agree, at_revision, log_in, shares_of, sign_up, with_server }
import ./scenes/replies { path_of }

with scenarios

// Two developers who share bundles.
fn set_up_customer(name: Str) -> Customer {
  expect sign_up(name).change_password("{name} password", "{name} password").status() == 200
  (owner, spare) = (log_in(name), log_in(name).client)
  partner = sign_up("{name}2")
  other = partner.add_game("{name} partner's game", `{"USD":700,"JPY":800}`)
  base = owner.add_game("{name} game", `{"USD":1000}`)
  edition = owner.add_game("{name} edition", `{"USD":1500,"JPY":2000}`, [base])
  owner.set_prices(base, `{"USD":900,"JPY":1100}`)
  body = BundleBody {
    title: "{name} bundle",
    games: [edition, other],
    shares: shares_of([(owner, 6000), (partner, 4000)]),
  }

  path = owner.draft(body)
  minimum = `{"revision":1,"minimums":{"USD":100,"JPY":100},"share":100}`
  expect owner.client.post("{path}/minimum", minimum).status() == 200
  expect partner.propose(path, 1, body.shares).status() == 200
  expect owner.accept(path, 1).status() == 200
  changes = at_revision(1)
    .put("games", body.games)
    .put("currencies", body.currencies)
    .put("discount", 1000)
    .put("shares", body.shares)
  expect owner.preview(path, changes).status() == 200
  expect owner.revise(path, changes).status() == 201
  expect owner.quote(path, "USD", [base, edition]).status() == 200

  boss = log_in("boss")
  launched = agree([owner, partner], body)
  expect boss.launch(launched, 1).status() == 200
  replacement = owner.replace(launched, at_revision(1))
  expect partner.end(launched).status() == 200
  expect partner.accept(path_of(replacement), 1).status() == 200
  expect boss.launch(path_of(replacement), 1).status() == 200
  Customer {
    people: [owner.client, partner.client],
    staff: [boss.client],
    staff_only: ["/staff/*", "/developers/*", "/bundles/:id/launch"],
    leavers: [(spare, spare.new_request("POST", "/logout", ""))],
  }
}

test "each route keeps developers apart" {
  set_time_limit(5m)
  access_test.run(with_server, set_up_customer, [:shared("GET /games/*")])
}

test "no sequence of requests breaks a rule" (seed: request_search.Seed) {
  set_time_limit(120s)
  request_search.run(with_server, seed, set_up_customer)
}
