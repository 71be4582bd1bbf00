// These tests run the real server on a simulated network, disk and clock.
import tasks
import server/access_test { Customer }
import server/request_search
import server/scenarios { Reply, anonymous, start, wait }
import server/two_worlds
import ./bundle
import ./scenes/catalogs { Pair, set_up_pair, set_up_trio }
import ./scenes/people {
  BundleBody, Person, agree, at_revision, changed_to, log_in, raw, reshared, restart, shares_of,
  sign_up, with_server,
}
import ./scenes/replies {
  answered, consents, earnings_of, linked, path_of, refusal, share_for, status_and_price,
}

with scenarios

test "only a bundle's developers and staff see it" {
  with_server(() => {
    pair = set_up_pair()
    path = pair.ann.draft(pair.body())
    for person in [pair.ann, pair.bo, log_in("boss")] {
      expect person.client.get(path).status() == 200
      expect person.client.get("/bundles").int_at("bundles.size") == 1
    }

    cy = sign_up("cy")
    expect cy.client.get(path).status() == 404
    expect cy.client.get("/bundles").int_at("bundles.size") == 0
  })
}

test "a replacement reprices a launched bundle, which stays on sale until the new one launches" {
  with_server(() => {
    trio = set_up_trio()
    (ann, bo, boss, path) = (trio.ann, trio.bo, trio.boss, trio.launched_with_minimum())
    bo.set_prices(trio.kite, `{"USD":499}`)
    drafted = ann.replace(path, at_revision(1))
    next = path_of(drafted)
    expect drafted.status() == 201 and status_and_price(drafted) == "gathering 1998"
    expect drafted.int_at("revision") == 1 and linked(drafted, "replaces") == path
    expect (drafted.text_at("title"), drafted.text_at("organizer")) == ("Moss and Kite", ann.id)
    expect [0, 1].map(d => earnings_of(drafted, d)) == [(700, 700, "[]"), (699, 280, "[]")]
    expect consents(drafted) == "true false"
    for d in 0..2 { expect drafted.int_at("developers.{d}.answer.revision") == 0 }
    expect boss.quoted(path) == "launched 2798"
    expect refusal(boss.launch(next, 1)) == "409 no_consent"

    expect bo.accept(next, 1).int_at("developers.1.answer.revision") == 1
    wait(1m)
    expect boss.launch(next, 1).status() == 200
    restart()
    (ended, launched) = (bo.client.get(path), bo.client.get(next))
    expect ended.text_at("status") == "ended" and ended.text_at("ending.by") == boss.id
    expect ended.json_at("ending") == launched.json_at("approval")
    expect linked(ended, "replacement") == next and linked(launched, "replaces") == path
    expect boss.quoted(next) == "launched 1998"
  })
}

test "a bundle has one replacement at a time, which can be replaced in turn" {
  with_server(() => {
    trio = set_up_trio()
    (ann, path) = (trio.ann, trio.launched_with_minimum())
    first = ann.replace(path, at_revision(1).put("discount", 1000))
    expect status_and_price(first) == "ready 3148"
    expect [0, 1].map(d => earnings_of(first, d)) == [(1102, 1102, "[]"), (1102, 945, "[]")]
    expect refusal(ann.replace(path, at_revision(1))) == "409 has_replacement"

    expect linked(ann.cancel(path_of(first)), "replaces") == path
    shown = ann.client.get(path)
    expect shown.text_at("status") == "launched" and linked(shown, "replacement") is none
    second = ann.replace(path, at_revision(1).put("discount", 1000))
    expect second.status() == 201
    expect trio.boss.launch(path_of(second), 1).status() == 200
    expect ann.replace(path_of(second), at_revision(1)).status() == 201
    expect refusal(ann.replace(path, at_revision(1))) == "409 not_launched"
  })
}

test "a replacement's refusals come in order, and change nothing" {
  with_server(() => {
    trio = set_up_trio()
    (ann, boss, path, open) =
      (trio.ann, trio.boss, trio.launched_with_minimum(), trio.ready_with_minimum())
    in_euros = at_revision(1).put("currencies", raw(`["EUR"]`))
    expect trio.cy.replace(path, at_revision(1).put("discount", -1)).status() == 400
    for person in [trio.cy, boss] { expect person.replace(path, at_revision(1)).status() == 404 }
    _ = boss.take_back(trio.bo.id)
    expect refusal(trio.bo.replace(path, at_revision(1))) == "403 not_organizer"
    for revision in [1, 2] {
      expect refusal(ann.replace(open, at_revision(revision))) == "409 not_launched"
    }

    expect refusal(ann.replace(path, at_revision(2))) == "409 stale_revision"
    expect refusal(ann.replace(path, in_euros)) == "422 missing_price"
    only_bo = reshared(1, [(trio.bo, 10_000)]).put("games", [trio.kite])
    expect refusal(ann.replace(path, only_bo)) == "422 no_own_game"
    expect ann.client.get("/bundles").int_at("bundles.size") == 2

    expect ann.replace(path, at_revision(1)).status() == 201
    expect refusal(ann.replace(path, at_revision(2))) == "409 stale_revision"
    expect refusal(ann.replace(path, in_euros)) == "409 has_replacement"
    _ = boss.take_back(ann.id)
    for it in [path, open] {
      expect refusal(ann.replace(it, at_revision(1))) == "403 not_admitted"
    }

    expect ann.end(path).status() == 200
  })
}

test "a bundle and its replacement name each other only to those who may see both" {
  with_server(() => {
    trio = set_up_trio()
    (ann, bo, cy, path) = (trio.ann, trio.bo, trio.cy, trio.launched_with_minimum())
    before = bo.client.get(path).body
    drafted = ann.replace(path, changed_to(trio.moss_and_reed()))
    next = path_of(drafted)
    expect drafted.int_at("prices.0.price") == 2398 and earnings_of(drafted, 0) == (840, 840, "[]")
    expect bo.client.get(next).status() == 404 and cy.client.get(path).status() == 404
    expect bo.client.get(path).body == before
    for person in [ann, trio.boss] {
      expect linked(person.client.get(path), "replacement") == next
      expect linked(person.client.get(next), "replaces") == path
    }

    previewed = cy.preview(next, at_revision(1))
    for shown in [cy.client.get(next), previewed, cy.accept(next, 1)] {
      expect shown.status() == 200 and linked(shown, "replaces") is none
    }

    expect linked(bo.end(path), "replacement") is none
    _ = trio.boss.appoint(cy.id)
    expect linked(cy.accept(next, 1), "replaces") == path
  })
}

test "whoever is added to a replacement, or put back in it, has to answer" {
  with_server(() => {
    trio = set_up_trio()
    (ann, path) = (trio.ann, trio.launched_with_minimum())
    drafted = ann.replace(path, changed_to(trio.moss_and_reed()))
    expect consents(drafted) == "true false" and answered(drafted) == "true false"
    back = ann.revise(path_of(drafted), changed_to(trio.moss_and_kite()))
    expect back.text_at("developers.1.name") == "bo" and answered(back) == "true false"
  })
}

test "a replacement takes the store's present fee, which may cost it an acceptance" {
  with_server(() => {
    trio = set_up_trio()
    path = trio.launched_with_minimum()
    start(["STORE_FEE=3100"])
    drafted = trio.ann.replace(path, at_revision(1))
    expect drafted.int_at("fee") == 3100 and consents(drafted) == "true false"
  })
}

test "a member of staff who launches a replacement of their own bundle keeps their answer" {
  with_server(() => {
    trio = set_up_trio()
    (bo, path) = (trio.bo, trio.launched_with_minimum())
    _ = trio.boss.appoint(bo.id)
    expect consents(bo.launch(path_of(trio.ann.replace(path, at_revision(1))), 1)) == "true true"
    expect bo.client.get(path).text_at("ending.by") == bo.id
  })
}

test "canceling a replacement and drafting another doesn't undo a higher minimum" {
  with_server(() => {
    trio = set_up_trio()
    (ann, bo, path) = (trio.ann, trio.bo, trio.launched_with_minimum())
    first = path_of(ann.replace(path, at_revision(1)))
    expect consents(bo.set_minimum(first, 1, `{"USD":900}`)) == "true false"

    // Nor does dropping him first, or leaving him out of one in between.
    match each(0..3) {
      0 => {}
      1 => expect ann.revise(first, changed_to(trio.moss_and_reed())).status() == 201
      else => expect ann.replace_again(path, changed_to(trio.moss_and_reed())).status() == 201
    }

    restart()
    again = ann.replace_again(path, at_revision(1))
    expect consents(again) == "true false" and again.int_at("developers.1.answer.revision") == 0
    expect again.json_at("developers.1.answer.unmet")
      == `[{"type":"minimum","currency":"USD","amount":900}]`
    expect refusal(trio.boss.launch(path_of(again), 1)) == "409 no_consent"
    expect consents(ann.revise(path_of(again), at_revision(1).put("discount", 1000))) == "true true"
  })
}

test "canceling a replacement and drafting another doesn't undo a withdrawal" {
  with_server(() => {
    trio = set_up_trio()
    (bo, path) = (trio.bo, trio.launched_with_minimum())
    _ = bo.withdraw(path_of(trio.ann.replace(path, at_revision(1))))
    again = trio.ann.replace_again(path, at_revision(1))
    expect answered(again) == "true false"

    _ = bo.accept(path_of(again), 1)
    expect consents(trio.ann.replace_again(path, at_revision(1))) == "true true"
  })
}

test "a withdrawal from a replacement that was just canceled binds the next one" {
  with_server(() => {
    trio = set_up_trio()
    (ann, bo, path) = (trio.ann, trio.bo, trio.launched_in_two_currencies())
    first = path_of(ann.replace(path, at_revision(1)))
    canceled = ann.cancel(first)
    withdrawn = bo.withdraw(first)
    expect withdrawn.status() == 200 and withdrawn.body == canceled.body
    expect bo.client.get(first).body == canceled.body and answered(canceled) == "true true"
    expect bo.client.get(path).text_at("status") == "launched"

    restart()
    next = ann.replace(path, at_revision(1))
    expect next.text_at("status") == "gathering" and answered(next) == "true false"
    expect bo.accept(path_of(next), 1).text_at("status") == "ready"
  })
}

test "withdrawing from a canceled replacement reaches the open one, even once the old bundle ends" {
  with_server(() => {
    trio = set_up_trio()
    (ann, bo, path) = (trio.ann, trio.bo, trio.launched_in_two_currencies())
    first = path_of(ann.replace(path, changed_to(trio.all_three()).put("currencies", ["USD"])))
    next = path_of(ann.replace_again(path, at_revision(1)))
    if each(false, true) { _ = trio.boss.end(path) }
    expect refusal(trio.cy.withdraw(first)) == "409 closed"
    expect ann.client.get(next).text_at("status") == "ready"

    expect bo.withdraw(first).status() == 200
    shown = ann.client.get(next)
    expect shown.text_at("status") == "gathering" and answered(shown) == "true false"
    _ = bo.accept(next, 1)
    expect trio.boss.launch(next, 1).status() == 200
    for closed in [first, next, path] { expect refusal(bo.withdraw(closed)) == "409 closed" }
  })
}

test "a developer whom the open replacement leaves out can withdraw until the old bundle ends" {
  with_server(() => {
    trio = set_up_trio()
    (ann, bo, path) = (trio.ann, trio.bo, trio.launched_in_two_currencies())
    first = path_of(ann.replace(path, at_revision(1)))
    without = ann.replace_again(path, changed_to(trio.moss_and_reed()).put("currencies", ["USD"]))
    expect bo.withdraw(first).status() == 200
    expect ann.client.get(path_of(without)).body == without.body
    if each(false, true) {
      expect answered(ann.replace_again(path, at_revision(1))) == "true false"
    } else {
      _ = trio.boss.end(path)
      expect refusal(bo.withdraw(first)) == "409 closed"
    }
  })
}

test "a withdrawal that races a cancellation is never lost" {
  with_server(() => {
    trio = set_up_trio()
    path = trio.launched_in_two_currencies()
    first = path_of(trio.ann.replace(path, at_revision(1)))
    replies = simulate(only: [], () => tasks.map_index(2, i => {
      if i == 0 { trio.ann.cancel(first) } else { trio.bo.withdraw(first) }
    }))

    expect replies.map(it => it.status()) == [200, 200]
    expect answered(trio.ann.replace(path, at_revision(1))) == "true false"
  })
}

test "an answer that asked for less goes with the replacement that it was given to" {
  with_server(() => {
    trio = set_up_trio()
    (bo, path) = (trio.bo, trio.launched_with_minimum())
    bo.set_prices(trio.kite, `{"USD":499}`)
    first = trio.ann.replace(path, at_revision(1))
    expect consents(bo.accept(path_of(first), 1)) == "true true"
    again = trio.ann.replace_again(path, at_revision(1))
    expect again.json_at("developers") == first.json_at("developers")
  })
}

test "canceling a replacement and drafting another doesn't undo a proposal for another" {
  with_server(() => {
    trio = set_up_trio()
    path = trio.launched_in_two_currencies()
    first = path_of(trio.ann.replace(path, at_revision(1)))
    _ = trio.bo.propose(first, 1, shares_of([(trio.ann, 6000), (trio.bo, 4000)]))
    again = trio.ann.replace_again(path, at_revision(1))
    expect again.json_at("developers.1.answer.unmet") == "[{share_for(trio.ann.id, 6000)}]"
  })
}

// The statuses of the caller's bundles at one moment, newest first.
fn statuses_in(listed: Reply) -> Text {
  List.filled_by(listed.int_at("bundles.size"), i => listed.text_at("bundles.{i}.status")).join(" ")
}

test "whatever fails, just one of a bundle and its replacement is on sale" {
  with_server(() => {
    trio = set_up_trio()
    next = path_of(trio.ann.replace(trio.launched_with_minimum(), at_revision(1)))
    replies = simulate(() => tasks.map_index(2, i => if i == 0 {
      trio.boss.launch(next, 1)
    } else {
      trio.bo.client.get("/bundles")
    }))

    if replies[1].end is :status(200) {
      expect statuses_in(replies[1]) is "ready launched" | "launched ended"
    }

    after = statuses_in(trio.bo.client.get("/bundles"))
    expect after == "launched ended"
      or (after == "ready launched" and replies[0].end is not :status(200))
  })
}

test "of two replacements that are sent at once, one is refused" {
  with_server(() => {
    trio = set_up_trio()
    path = trio.launched_with_minimum()
    replies =
      simulate(only: [], () => tasks.map_index(2, _ => trio.ann.replace(path, at_revision(1))))
    sorted = replies.sorted_by(reply => reply.status())
    expect refusal(sorted[1]) == "409 has_replacement"
    expect linked(trio.ann.client.get(path), "replacement") == path_of(sorted[0])
  })
}

test "of a developer's ending and a replacement's launch at once, one is refused" {
  with_server(() => {
    trio = set_up_trio()
    path = trio.launched_with_minimum()
    next = path_of(trio.ann.replace(path, at_revision(1)))
    replies = simulate(only: [], () => tasks.map_index(2, i => {
      if i == 0 { trio.boss.launch(next, 1) } else { trio.bo.end(path) }
    }))

    after = statuses_in(trio.bo.client.get("/bundles"))
    if replies[0].status() == 200 {
      expect refusal(replies[1]) == "409 not_launched" and after == "launched ended"
    } else {
      expect refusal(replies[0]) == "409 no_consent" and after == "gathering ended"
    }
  })
}

test "a replacement that is sent again under its key gets the first response" {
  with_server(() => {
    trio = set_up_trio()
    path = trio.launched_with_minimum()
    retrying = trio.ann.retrying()
    first = retrying.replace(path, at_revision(1))
    expect first.status() == 201 and retrying.replace(path, at_revision(1)).body == first.body
  })
}

// Cy has a game in the bundle at first. Ann drops it, and she and Bo accept revision 2.
fn Pair.drop(self, cy: Person, cys_game: Text) -> Text {
  shares = shares_of([(@ann, 4000), (@bo, 3000), (cy, 3000)])
  path = @ann.draft(BundleBody { games: [@deluxe, @kite, cys_game], shares })
  expect cy.accept(path, 1).status() == 200
  expect @ann.revise(path, changed_to(@body())).status() == 201
  for person in [@ann, @bo] { expect person.accept(path, 2).status() == 200 }
  path
}

// Every route of a bundle has to take one of these. If a new one doesn't, add a body for it.
fn Pair.sample_bodies(self) -> List<Text> {
  [
    "",
    at_revision(2).finish(),
    at_revision(2).put("minimums", raw(`{"USD":1,"JPY":1}`)).finish(),
    reshared(2, [(@ann, 1), (@bo, 9999)]).finish(),
    `{"currency":"USD","owns":[]}`,
    `{"currency":"USD","owns":[],"coupon":500}`,
  ]
}

// The server's routes that have a bundle in their path, each as its method and the rest of the
// path.
fn bundle_routes() -> List<(Text, Text)> {
  scenarios.served_routes().filter_map(((method, pattern)) => {
    (_, rest) = (try pattern.strip_prefix("/bundles/:")).cut('/')
    (method, if rest is some(tail) { "/{tail}" } else { Text("") })
  })
}

test "to an outsider or a dropped developer, a bundle looks just like one that doesn't exist" {
  with_server(() => {
    (pair, boss, cy, sam) = (set_up_pair(), log_in("boss"), sign_up("cy"), sign_up("sam"))
    outsiders = [cy.client, sign_up("di").client, sam.client, anonymous()]
    path = pair.drop(cy, cy.add_game("Fern", `{"USD":700,"JPY":800}`))
    _ = boss.appoint(sam.id)
    expect sam.client.get(path).status() == 200
    _ = boss.dismiss(sam.id)
    match each(bundle.Status.all) {
      :gathering => expect pair.bo.withdraw(path).status() == 200
      :ready => {}
      :launched => expect boss.launch(path, 2).status() == 200
      :canceled => expect pair.ann.cancel(path).status() == 200
      :ended => expect boss.launch(path, 2).status() == 200 and boss.end(path).status() == 200
    }

    before = boss.client.get(path).body
    for (method, rest) in bundle_routes() {
      for body in pair.sample_bodies() {
        for client in outsiders {
          real = client.call(method, path + rest, body)
          made_up = client.call(method, "/bundles/none{rest}", body)
          expect (rest, real.status(), real.body) == (rest, made_up.status(), made_up.body)
        }
      }
    }

    expect boss.client.get(path).body == before
  })
}

// Otherwise the test above could pass on a route only because it refused every body.
test "each route of a bundle works with one of the sample bodies" {
  with_server(() => {
    (pair, boss, cy) = (set_up_pair(), log_in("boss"), sign_up("cy"))
    fern = cy.add_game("Fern", `{"USD":700,"JPY":800}`)
    expect bundle_routes().has(("POST", "/quote"))
    for (method, rest) in bundle_routes() {
      path = pair.drop(cy, fern)
      if rest is "/end" | "/replacement" { _ = boss.launch(path, 2) }
      works = [pair.ann, boss].any(person => {
        pair.sample_bodies()
          .any(body => person.client.call(method, path + rest, body).status() < 300)
      })

      expect (method, rest, works) == (method, rest, true)
    }
  })
}

test "nothing that a dropped developer reads has the bundle, or changes as it goes on" {
  with_server(() => {
    (pair, boss, cy) = (set_up_pair(), log_in("boss"), sign_up("cy"))
    path = pair.drop(cy, cy.add_game("Fern", `{"USD":700,"JPY":800}`))
    id = Text(path.trim_prefix("/bundles/"))
    reads = scenarios.served_routes()
        .filter(((method, _)) => method == "GET")
        .flat_map(((_, pattern)) => scenarios.fill_in_path(pattern, [id, pair.ann.id, pair.kite]))
      + bundle.Status.all.map(status => "/bundles?status={status.name}")
    before = reads.map(it => cy.client.get(it).body)
    expect not before.any(body => body.contains(id) or body.contains(pair.body().title))

    expect pair.ann.revise(path, at_revision(2).put("discount", 1000)).status() == 201
    expect boss.launch(path, 3).status() == 200
    expect reads.map(it => cy.client.get(it).body) == before
    expect pair.bo.end(path).status() == 200
    expect reads.map(it => cy.client.get(it).body) == before
  })
}

test "a dropped developer's retry gets their old reply, and saves nothing" {
  with_server(() => {
    pair = set_up_pair()
    ann = pair.ann
    path = ann.draft(pair.body())
    bo = pair.bo.retrying()
    accepted = bo.accept(path, 1)
    only_ann = reshared(1, [(ann, 10_000)]).put("games", [pair.base])
    expect ann.revise(path, only_ann).status() == 201
    expect bo.accept(path, 1).body == accepted.body

    expect consents(ann.revise(path, changed_to(pair.body(), 2))) == "false false"
    expect bo.accept(path, 1).body == accepted.body
    expect consents(ann.client.get(path)) == "false false"
  })
}

// This tries every route, with each word of the scene in each input. A second developer in the
// bundle would take that past the simulator's limit.
test "no reply tells an outsider that a bundle was drafted" {
  set_time_limit(5m)
  two_worlds.run(with_server, worlds => {
    (ann, cy) = (sign_up("ann"), sign_up("cy"))
    shares = shares_of([(ann, 10_000)])
    games: List<Text> = [ann.add_game("Moss", `{"USD":1000}`)]
    body = BundleBody { title: "Secret", games, currencies: ["USD"], shares }
    drafted =
      worlds.secretly(owner: ann.client, outsiders: [cy.client], () => ann.post_bundle(body))

    // It can't make up these bodies by itself.
    path = path_of(drafted)
    _ = cy.revise(path, at_revision(1).put("shares", shares))
    _ = cy.propose(path, 1, shares)
    _ = cy.set_minimum(path, 1, `{"USD":1}`)
    _ = cy.end(path)
    _ = cy.replace(path, at_revision(1).put("shares", shares))
    _ = cy.change_password("a wrong guess", "only I know this")
    worlds.also_get(["/bundles?status=gathering"])
  })
}

// Two developers who share bundles, for the tests below, which find each route by themselves.
fn set_up_customer(name: Str) -> Customer {
  expect sign_up(name).change_password("{name} password", "{name} password").status() == 200
  (owner, spare) = (log_in(name), log_in(name).client)
  partner = sign_up("{name}2")
  other = partner.add_game("{name} partner's game", `{"USD":700,"JPY":800}`)
  base = owner.add_game("{name} game", `{"USD":1000}`)
  edition = owner.add_game("{name} edition", `{"USD":1500,"JPY":2000}`, [base])
  owner.set_prices(base, `{"USD":900,"JPY":1100}`)
  body = BundleBody {
    title: "{name} bundle",
    games: [edition, other],
    shares: shares_of([(owner, 6000), (partner, 4000)]),
  }

  path = owner.draft(body)
  minimum = `{"revision":1,"minimums":{"USD":100,"JPY":100},"share":100}`
  expect owner.client.post("{path}/minimum", minimum).status() == 200
  expect partner.propose(path, 1, body.shares).status() == 200
  expect owner.accept(path, 1).status() == 200
  changes = at_revision(1)
    .put("games", body.games)
    .put("currencies", body.currencies)
    .put("discount", 1000)
    .put("shares", body.shares)
  expect owner.preview(path, changes).status() == 200
  expect owner.revise(path, changes).status() == 201
  expect owner.quote(path, "USD", [base, edition]).status() == 200

  boss = log_in("boss")
  launched = agree([owner, partner], body)
  expect boss.launch(launched, 1).status() == 200
  replacement = owner.replace(launched, at_revision(1))
  expect partner.end(launched).status() == 200
  expect partner.accept(path_of(replacement), 1).status() == 200
  expect boss.launch(path_of(replacement), 1).status() == 200
  Customer {
    people: [owner.client, partner.client],
    staff: [boss.client],
    staff_only: ["/staff/*", "/developers/*", "/bundles/:id/launch"],
    leavers: [(spare, spare.new_request("POST", "/logout", ""))],
  }
}

test "each route keeps developers apart" {
  set_time_limit(5m)
  access_test.run(with_server, set_up_customer, [:shared("GET /games/*")])
}

test "no sequence of requests breaks a rule" (seed: request_search.Seed) {
  set_time_limit(120s)
  request_search.run(with_server, seed, set_up_customer)
}
