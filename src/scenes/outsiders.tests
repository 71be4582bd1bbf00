// Who may learn of a bundle.
import server/scenarios { anonymous }
import server/two_worlds
import ../bundle
import ./catalogs { Pair, set_up_pair, set_up_trio }
import ./people {
  BundleBody, Person, at_revision, changed_to, log_in, raw, reshared, shares_of, sign_up,
  with_server,
}
import ./replies { consents, earnings_of, linked, path_of }

with scenarios

// Cy has a game in the bundle at first. Ann drops it, and she and Bo accept revision 2.
fn Pair.drop(self, cy: Person, cys_game: Text) -> Text {
  shares = shares_of([(@ann, 4000), (@bo, 3000), (cy, 3000)])
  path = @ann.draft(BundleBody { games: [@deluxe, @kite, cys_game], shares })
  expect cy.accept(path, 1).status() == 200
  expect @ann.revise(path, changed_to(@body())).status() == 201
  for person in [@ann, @bo] { expect person.accept(path, 2).status() == 200 }
  path
}

// Every route of a bundle has to take one of these. If a new one doesn't, add a body for it.
fn Pair.sample_bodies(self) -> List<Text> {
  [
    "",
    at_revision(2).finish(),
    at_revision(2).put("minimums", raw(`{"USD":1,"JPY":1}`)).finish(),
    reshared(2, [(@ann, 1), (@bo, 9999)]).finish(),
    `{"currency":"USD","owns":[]}`,
    `{"currency":"USD","owns":[],"coupon":500}`,
  ]
}

// The server's routes that have a bundle in their path, each as its method and the rest of the
// path.
fn bundle_routes() -> List<(Text, Text)> {
  scenarios.served_routes().filter_map(((method, pattern)) => {
    (_, rest) = (try pattern.strip_prefix("/bundles/:")).cut('/')
    (method, if rest is some(tail) { "/{tail}" } else { Text("") })
  })
}

test "only a bundle's developers and staff see it" {
  with_server(() => {
    pair = set_up_pair()
    path = pair.ann.draft(pair.body())
    for person in [pair.ann, pair.bo, log_in("boss")] {
      expect person.client.get(path).status() == 200
      expect person.client.get("/bundles").int_at("bundles.size") == 1
    }

    cy = sign_up("cy")
    expect cy.client.get(path).status() == 404
    expect cy.client.get("/bundles").int_at("bundles.size") == 0
  })
}

test "a bundle and its replacement name each other only to those who may see both" {
  with_server(() => {
    trio = set_up_trio()
    (ann, bo, cy, path) = (trio.ann, trio.bo, trio.cy, trio.launched_with_minimum())
    before = bo.client.get(path).body
    drafted = ann.replace(path, changed_to(trio.moss_and_reed()))
    next = path_of(drafted)
    expect drafted.int_at("prices.0.price") == 2398 and earnings_of(drafted, 0) == (840, 840, "[]")
    expect bo.client.get(next).status() == 404 and cy.client.get(path).status() == 404
    expect bo.client.get(path).body == before
    for person in [ann, trio.boss] {
      expect linked(person.client.get(path), "replacement") == next
      expect linked(person.client.get(next), "replaces") == path
    }

    previewed = cy.preview(next, at_revision(1))
    for shown in [cy.client.get(next), previewed, cy.accept(next, 1)] {
      expect shown.status() == 200 and linked(shown, "replaces") is none
    }

    expect linked(bo.end(path), "replacement") is none
    _ = trio.boss.appoint(cy.id)
    expect linked(cy.accept(next, 1), "replaces") == path
  })
}

test "to an outsider or a dropped developer, a bundle looks just like one that doesn't exist" {
  with_server(() => {
    (pair, boss, cy, sam) = (set_up_pair(), log_in("boss"), sign_up("cy"), sign_up("sam"))
    outsiders = [cy.client, sign_up("di").client, sam.client, anonymous()]
    path = pair.drop(cy, cy.add_game("Fern", `{"USD":700,"JPY":800}`))
    _ = boss.appoint(sam.id)
    expect sam.client.get(path).status() == 200
    _ = boss.dismiss(sam.id)
    match each(bundle.Status.all) {
      :gathering => expect pair.bo.withdraw(path).status() == 200
      :ready => {}
      :launched => expect boss.launch(path, 2).status() == 200
      :canceled => expect pair.ann.cancel(path).status() == 200
      :ended => expect boss.launch(path, 2).status() == 200 and boss.end(path).status() == 200
    }

    before = boss.client.get(path).body
    for (method, rest) in bundle_routes() {
      for body in pair.sample_bodies() {
        for client in outsiders {
          real = client.call(method, path + rest, body)
          made_up = client.call(method, "/bundles/none{rest}", body)
          expect (rest, real.status(), real.body) == (rest, made_up.status(), made_up.body)
        }
      }
    }

    expect boss.client.get(path).body == before
  })
}

// Otherwise the test above could pass on a route only because it refused every body.
test "each route of a bundle works with one of the sample bodies" {
  with_server(() => {
    (pair, boss, cy) = (set_up_pair(), log_in("boss"), sign_up("cy"))
    fern = cy.add_game("Fern", `{"USD":700,"JPY":800}`)
    expect bundle_routes().has(("POST", "/quote"))
    for (method, rest) in bundle_routes() {
      path = pair.drop(cy, fern)
      if rest is "/end" | "/replacement" { _ = boss.launch(path, 2) }
      works = [pair.ann, boss].any(person => {
        pair.sample_bodies()
          .any(body => person.client.call(method, path + rest, body).status() < 300)
      })

      expect (method, rest, works) == (method, rest, true)
    }
  })
}

test "nothing that a dropped developer reads has the bundle, or changes as it goes on" {
  with_server(() => {
    (pair, boss, cy) = (set_up_pair(), log_in("boss"), sign_up("cy"))
    path = pair.drop(cy, cy.add_game("Fern", `{"USD":700,"JPY":800}`))
    id = Text(path.trim_prefix("/bundles/"))
    reads = scenarios.served_routes()
        .filter(((method, _)) => method == "GET")
        .flat_map(((_, pattern)) => scenarios.fill_in_path(pattern, [id, pair.ann.id, pair.kite]))
      + bundle.Status.all.map(status => "/bundles?status={status.name}")
    before = reads.map(it => cy.client.get(it).body)
    expect not before.any(body => body.contains(id) or body.contains(pair.body().title))

    expect pair.ann.revise(path, at_revision(2).put("discount", 1000)).status() == 201
    expect boss.launch(path, 3).status() == 200
    expect reads.map(it => cy.client.get(it).body) == before
    expect pair.bo.end(path).status() == 200
    expect reads.map(it => cy.client.get(it).body) == before
  })
}

test "a dropped developer's retry gets their old reply, and saves nothing" {
  with_server(() => {
    pair = set_up_pair()
    ann = pair.ann
    path = ann.draft(pair.body())
    bo = pair.bo.retrying()
    accepted = bo.accept(path, 1)
    only_ann = reshared(1, [(ann, 10_000)]).put("games", [pair.base])
    expect ann.revise(path, only_ann).status() == 201
    expect bo.accept(path, 1).body == accepted.body

    expect consents(ann.revise(path, changed_to(pair.body(), 2))) == "false false"
    expect bo.accept(path, 1).body == accepted.body
    expect consents(ann.client.get(path)) == "false false"
  })
}

// This tries every route, with each word of the scene in each input. A second developer in the
// bundle would take that past the simulator's limit.
test "no reply tells an outsider that a bundle was drafted" {
  set_time_limit(5m)
  two_worlds.run(with_server, worlds => {
    (ann, cy) = (sign_up("ann"), sign_up("cy"))
    shares = shares_of([(ann, 10_000)])
    games: List<Text> = [ann.add_game("Moss", `{"USD":1000}`)]
    body = BundleBody { title: "Secret", games, currencies: ["USD"], shares }
    drafted =
      worlds.secretly(owner: ann.client, outsiders: [cy.client], () => ann.post_bundle(body))

    // It can't make up these bodies by itself.
    path = path_of(drafted)
    _ = cy.revise(path, at_revision(1).put("shares", shares))
    _ = cy.propose(path, 1, shares)
    _ = cy.set_minimum(path, 1, `{"USD":1}`)
    _ = cy.end(path)
    _ = cy.replace(path, at_revision(1).put("shares", shares))
    _ = cy.change_password("a wrong guess", "only I know this")
    worlds.also_get(["/bundles?status=gathering"])
  })
}
