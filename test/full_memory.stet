// Fills the built server's memory, which a simulation can't do. Developers must still be able to
// take their consent back.
import exec
import json { Json }
import settings
import web
import ./built_server { Member, check, currencies, enter, first_revision, outcome, start }

data Made is Json { id: Text }
data NewGame is Json { title: Text, prices: Map<Text, Int> }

data NewBundle is Json {
  title: Text = "A bundle",
  games: List<Text>,
  currencies: List<Text>,
  discount: Int = 2000,
  shares: Map<Text, Int>,
}

data Page is Json { status: Text, developers: List<Developer> }
data Developer { answer: json.Tree? }

fn add_game(developer: Member, title: Text, price: Int, sold_in: [Text]) -> Text {
  prices = Map.of(sold_in, currency => (currency, price))
  developer.api.post_json<Made>("/games", json.encode(NewGame { title, prices })).id
}

// Returns the bundle's id.
fn launch_moss_and_kite(boss: Member, ann: Member, bo: Member) -> Text {
  games = [add_game(ann, "Moss", 1999, ["USD"]), add_game(bo, "Kite", 1499, ["USD"])]
  shares = Map.of_pairs([(ann.id, 5000), (bo.id, 5000)])
  draft = json.encode(NewBundle { games, currencies: ["USD"], shares })
  id = ann.api.post_json<Made>("/bundles", draft).id
  for member in [ann, bo] {
    _ = member.api.post_json<Made>("/bundles/{id}/accept", first_revision)
  }

  boss.api.post_json<Made>("/bundles/{id}/launch", first_revision).id
}

// Returns the replacement's id.
fn replace_bundle(ann: Member, id: Str) -> Text {
  next = ann.api.post_json<Made>("/bundles/{id}/replacement", first_revision).id
  check("a replacement", ann.api.get_json<Page>("/bundles/{next}").status[..], "ready")
  next
}

// Ten games in 200 currencies.
fn large_draft(cy: Member) -> NewBundle {
  sold_in = currencies(200)
  var games = List<Text>()
  for i in 0..10 { games.push(add_game(cy, "Reed {i}", 999, sold_in)) }
  NewBundle { games, currencies: sold_in, shares: Map.of_pairs([(cy.id, 10_000)]) }
}

// Drafts bundles until one is refused, which takes about 340 at first.
fn fill_memory(cy: Member, draft: NewBundle) {
  body = json.encode(draft)
  var last = outcome(cy, "/bundles", body)
  while last == "201" { last = outcome(cy, "/bundles", body) }
  check("the last draft", last[..3], "507")
}

fn check_withdrawal(member: Member, id: Str) {
  reply = member.api.request("/bundles/{id}/answer", web.Request { method: "DELETE" })
  check("a withdrawal", reply.status, 200)
}

fn check_ending(member: Member, id: Str) {
  reply = member.api.request("/bundles/{id}/end", web.Request { method: "POST" })
  check("an ending", reply.status, 200)
}

fn main() {
  url = settings.url("URL") else panic("URL isn't set")
  server = start([exec.EnvVar { name: "STET_MEMORY", value: "128M" }])
  boss = enter(url, "/login", "boss")
  [ann, bo, cy] =
    ["ann", "bo", "cy"].map(name => enter(url, "/join", name)) else panic("there are three members")
  for member in [ann, bo, cy] { boss.admit(member.id) }

  (first, second) = (launch_moss_and_kite(boss, ann, bo), launch_moss_and_kite(boss, ann, bo))
  (open, canceled) = (replace_bundle(ann, first), replace_bundle(ann, second))
  _ = ann.api.request("/bundles/{canceled}/cancel", web.Request { method: "POST" })
  draft = large_draft(cy)

  fill_memory(cy, draft)
  check_withdrawal(ann, open)
  check_ending(bo, first)
  developers = ann.api.get_json<Page>("/bundles/{open}").developers
  check("who has answered", developers.map(it => it.answer is not none), [false, false])

  // Those made room for themselves by removing an answer, but these only add data.
  fill_memory(cy, draft)
  check_withdrawal(ann, canceled)
  check_ending(bo, second)
  _ = exec.stop(server, :term, 10s)
}
