// Fills the built server's memory, which a simulation can't do. Developers must still be able to
// take their consent back.
import exec
import json { Json }
import settings
import web
import ./built_server { Member, check, currencies, enter, first_revision, outcome, start }

data Made is Json { id: Text }
data NewGame is Json { title: Text, prices: Map<Text, Int> }

data NewBundle is Json {
  title: Text = "A bundle",
  games: List<Text>,
  currencies: List<Text>,
  discount: Int = 2000,
  shares: Map<Text, Int>,
}

data Page is Json { status: Text, developers: List<Developer> }
data Developer { answer: json.Tree? }

fn add_game(developer: Member, title: Text, price: Int, sold_in: [Text]) -> Text {
  prices = Map.of(sold_in, currency => (currency, price))
  developer.api.post_json<Made>("/games", json.encode(NewGame { title, prices })).id
}

// Returns the bundle's id.
fn launch_moss_and_kite(boss: Member, ann: Member, bo: Member) -> Text {
  games = [add_game(ann, "Moss", 1999, ["USD"]), add_game(bo, "Kite", 1499, ["USD"])]
  shares = Map.of_pairs([(ann.id, 5000), (bo.id, 5000)])
  draft = json.encode(NewBundle { games, currencies: ["USD"], shares })
  id = ann.api.post_json<Made>("/bundles", draft).id
  for member in [ann, bo] {
    _ = member.api.post_json<Made>("/bundles/{id}/accept", first_revision)
  }

  boss.api.post_json<Made>("/bundles/{id}/launch", first_revision).id
}

// Drafts large bundles until one is refused, which takes about 340.
fn fill_memory(cy: Member) {
  sold_in = currencies(200)
  var games = List<Text>()
  for i in 0..10 { games.push(add_game(cy, "Reed {i}", 999, sold_in)) }
  shares = Map.of_pairs([(cy.id, 10_000)])
  draft = json.encode(NewBundle { games, currencies: sold_in, shares })

  var last = outcome(cy, "/bundles", draft)
  while last == "201" { last = outcome(cy, "/bundles", draft) }
  check("the last draft", last[..3], "507")
}

fn main() {
  url = settings.url("URL") else panic("URL isn't set")
  server = start([exec.EnvVar { name: "STET_MEMORY", value: "128M" }])
  boss = enter(url, "/login", "boss")
  [ann, bo, cy] =
    ["ann", "bo", "cy"].map(name => enter(url, "/join", name)) else panic("there are three members")
  for member in [ann, bo, cy] { boss.admit(member.id) }

  old_id = launch_moss_and_kite(boss, ann, bo)
  next = ann.api.post_json<Made>("/bundles/{old_id}/replacement", first_revision).id
  check("the replacement", ann.api.get_json<Page>("/bundles/{next}").status[..], "ready")
  fill_memory(cy)

  withdrawn = ann.api.request("/bundles/{next}/answer", web.Request { method: "DELETE" })
  ended = bo.api.request("/bundles/{old_id}/end", web.Request { method: "POST" })
  check("the withdrawal and the ending", (withdrawn.status, ended.status), (200, 200))
  developers = ann.api.get_json<Page>("/bundles/{next}").developers
  check("who has answered", developers.map(it => it.answer is not none), [false, false])
  _ = exec.stop(server, :term, 10s)
}
