// The server that the scenes run, its members, and the requests that they send. A scene is a test
// that runs the real server on a simulated network, disk and clock.
import json
import server/scenarios { Reply, TestClient, anonymous, as_user, kill, start }
import ../main
import ./replies { linked, path_of }

pub const admin_settings: [Str] = ["ADMIN_NAME=boss", "ADMIN_PASSWORD=boss password"]

pub fn with_server(scene: fn()) { scenarios.run(main.main, settings: admin_settings, scene) }

// Kills the server, and starts it again on the same disk.
pub fn restart() {
  kill()
  start([])
}

pub data Person { id: Text, client: TestClient }

fn enter(path: Str, name: Str) -> Person {
  reply = anonymous().post(path, "name={name}&password={name}+password", :form)
  Person { id: reply.text_at("id"), client: as_user(name).with_login(reply) }
}

pub fn join(name: Str) -> Person { enter("/join", name) }

pub fn log_in(name: Str) -> Person { enter("/login", name) }

// Joins, and is admitted as a developer.
pub fn sign_up(name: Str) -> Person {
  person = join(name)
  expect log_in("boss").admit(person.id).status() == 204
  person
}

pub fn send_login(path: Str, name: Str, password: Str) -> Reply {
  anonymous().post(path, json.object().put("name", name).put("password", password).finish())
}

pub fn Person.change_password(self, old_password: Str, new_password: Str) -> Reply {
  body = json.object().put("old_password", old_password).put("new_password", new_password)
  @client.post("/password", body.finish())
}

pub fn Person.is_signed_in(self) -> Bool {
  status = @client.get("/games").status()
  expect status is 200 | 401
  status == 200
}

// The same person, who now sends each request under one `Idempotency-Key`.
pub fn Person.retrying(self) -> Person {
  Person { ..self, client: @client.with_header("idempotency-key", "k") }
}

pub fn Person.appoint(self, id: Str) -> Reply { @client.put("/staff/{id}", "") }

pub fn Person.dismiss(self, id: Str) -> Reply { @client.delete("/staff/{id}") }

pub fn Person.admit(self, id: Str) -> Reply { @client.put("/developers/{id}", "") }

pub fn Person.take_back(self, id: Str) -> Reply { @client.delete("/developers/{id}") }

pub fn raw(text: Str) -> json.RawJson {
  json.try_decode<json.RawJson>(text) else panic("that isn't JSON")
}

data GameBody is json.Json { title: Text, prices: json.RawJson, includes: List<Text> }

pub fn Person.post_game(self, title: Str, prices: Str, includes: [Text] = []) -> Reply {
  @client.post("/games", json.encode(GameBody { title, prices: raw(prices), includes }))
}

// Returns the new game's id.
pub fn Person.add_game(self, title: Str, prices: Str, includes: [Text] = []) -> Text {
  @post_game(title, prices, includes).text_at("id")
}

pub fn Person.put_prices(self, game: Str, prices: Str) -> Reply {
  @client.put("/games/{game}/prices", json.object().put("prices", raw(prices)).finish())
}

pub fn Person.set_prices(self, game: Str, prices: Str) {
  expect @put_prices(game, prices).status() == 200
}

pub data BundleBody is json.Json {
  title: Text = "Moss and Kite",
  games: List<Text>,
  currencies: List<Text> = ["USD", "JPY"],
  discount: Int = 2000,
  shares: Map<Text, Int>,
}

pub fn shares_of(parts: [(Person, Int)]) -> Map<Text, Int> {
  Map.of(parts, ((person, share)) => (person.id, share))
}

pub fn Person.post_bundle(self, body: BundleBody) -> Reply {
  @client.post("/bundles", json.encode(body))
}

// Returns the new bundle's path.
pub fn Person.draft(self, body: BundleBody) -> Text { path_of(@post_bundle(body)) }

// Has the first of the developers draft the bundle, and all of them accept it. Returns its path.
pub fn agree(developers: [Person], body: BundleBody) -> Text {
  path = developers[0].draft(body)
  for developer in developers { expect developer.accept(path, 1).status() == 200 }
  path
}

pub fn at_revision(revision: Int) -> json.Writer { json.object().put("revision", revision) }

// The changes that give a revision these shares.
pub fn reshared(revision: Int, parts: [(Person, Int)]) -> json.Writer {
  at_revision(revision).put("shares", shares_of(parts))
}

// The changes that give a revision this bundle's games and shares.
pub fn changed_to(body: BundleBody, revision: Int = 1) -> json.Writer {
  at_revision(revision).put("games", body.games).put("shares", body.shares)
}

pub fn Person.accept(self, path: Str, revision: Int) -> Reply {
  @client.post("{path}/accept", at_revision(revision).finish())
}

pub fn Person.set_minimum(self, path: Str, revision: Int, minimums: Str) -> Reply {
  @client.post("{path}/minimum", at_revision(revision).put("minimums", raw(minimums)).finish())
}

pub fn Person.propose(self, path: Str, revision: Int, shares: Map<Text, Int>) -> Reply {
  @client.post("{path}/proposal", at_revision(revision).put("shares", shares).finish())
}

pub fn Person.withdraw(self, path: Str) -> Reply { @client.delete("{path}/answer") }

pub fn Person.revise(self, path: Str, take changes: json.Writer) -> Reply {
  @client.post("{path}/revisions", changes.finish())
}

pub fn Person.preview(self, path: Str, take changes: json.Writer) -> Reply {
  @client.post("{path}/preview", changes.finish())
}

pub fn Person.cancel(self, path: Str) -> Reply { @client.post("{path}/cancel", "") }

pub fn Person.launch(self, path: Str, revision: Int) -> Reply {
  @client.post("{path}/launch", at_revision(revision).finish())
}

pub fn Person.end(self, path: Str) -> Reply { @client.post("{path}/end", "") }

pub fn Person.replace(self, path: Str, take changes: json.Writer) -> Reply {
  @client.post("{path}/replacement", changes.finish())
}

// Cancels the bundle's open replacement, and drafts another with these changes.
pub fn Person.replace_again(self, path: Str, take changes: json.Writer) -> Reply {
  open = linked(@client.get(path), "replacement") else panic("it has a replacement")
  expect @cancel(open).status() == 200
  @replace(path, changes)
}

pub fn Person.quote(self, path: Str, currency: Str, owns: [Text]) -> Reply {
  @client.post("{path}/quote", json.object().put("currency", currency).put("owns", owns).finish())
}

// `coupon` is JSON, so that it needn't be a number.
pub fn Person.redeem(
  self,
  path: Str,
  coupon: Str,
  currency: Str = "USD",
  owns: [Text] = [],
) -> Reply {
  body = json.object().put("currency", currency).put("owns", owns).put("coupon", raw(coupon))
  @client.post("{path}/quote", body.finish())
}

// The status and the price that a buyer who owns nothing is quoted.
pub fn Person.quoted(self, path: Str) -> Text {
  quote = @quote(path, "USD", [])
  "{quote.text_at("status")} {quote.int_at("price")}"
}
