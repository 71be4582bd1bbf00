// Appointing staff, and admitting developers.
import tasks
import server/scenarios
import ./catalogs { Pair, set_up_pair, set_up_trio }
import ./people {
  BundleBody, Person, agree, at_revision, join, log_in, restart, sign_up, with_server,
}
import ./replies { earnings_of, refusal }

with scenarios

fn expect_not_admitted(person: Person, pair: Pair) {
  expect refusal(person.post_game("Junk", `{"USD":1}`)) == "403 not_admitted"
  expect refusal(person.post_bundle(pair.body())) == "403 not_admitted"
}

test "only an admin appoints and dismisses staff" {
  with_server(() => {
    (boss, sam, ann) = (log_in("boss"), sign_up("sam"), sign_up("ann"))
    expect sam.appoint(sam.id).status() == 403
    expect boss.appoint(sam.id).status() == 204
    expect sam.appoint(ann.id).status() == 403
    expect boss.dismiss(sam.id).status() == 204
    expect refusal(boss.dismiss(boss.id)) == "403 outranked"
    expect boss.appoint("nobody").status() == 404
  })
}

test "someone who has only joined reads the catalog, but adds no game and drafts no bundle" {
  with_server(() => {
    (pair, dee) = (set_up_pair(), join("dee"))
    expect dee.client.get("/games").status() == 200
    expect_not_admitted(dee, pair)

    // Nothing is looked up or worked out for her.
    expect refusal(dee.post_game("Junk", `{"USD":1}`, ["none"])) == "403 not_admitted"
    expect refusal(dee.post_bundle(BundleBody { ..pair.body(), games: ["none"] }))
      == "403 not_admitted"
  })
}

test "only staff admit a developer or take that back, and it outlasts a restart" {
  with_server(() => {
    (pair, boss, sam, dee) = (set_up_pair(), log_in("boss"), join("sam"), join("dee"))
    for person in [dee, pair.ann] {
      for id in [dee.id, pair.bo.id, "nobody"] {
        expect person.admit(id).status() == 403 and person.take_back(id).status() == 403
      }
    }

    expect_not_admitted(dee, pair)
    _ = boss.appoint(sam.id)
    expect sam.admit("nobody").status() == 404 and sam.take_back("nobody").status() == 404
    for _ in 0..2 { expect sam.take_back(dee.id).status() == 204 }
    for _ in 0..2 { expect sam.admit(dee.id).status() == 204 }

    // What Sam decided stands once he's no longer staff.
    _ = boss.dismiss(sam.id)
    expect sam.take_back(dee.id).status() == 403
    restart()
    expect dee.post_game("Dune", `{"USD":1}`).status() == 201
  })
}

test "staff and admins need admission too, and may admit themselves" {
  with_server(() => {
    (pair, boss, sam) = (set_up_pair(), log_in("boss"), join("sam"))
    _ = boss.appoint(sam.id)
    for person in [boss, sam] {
      expect_not_admitted(person, pair)
      expect person.admit(person.id).status() == 204
      expect person.post_game("Dune", `{"USD":1}`).status() == 201
    }

    _ = boss.dismiss(sam.id)
    expect sam.post_game("Dune 2", `{"USD":1}`).status() == 201
  })
}

test "taking admission back stops new games and bundles, and nothing else" {
  with_server(() => {
    (pair, boss) = (set_up_pair(), log_in("boss"))
    (ann, bo) = (pair.ann, pair.bo)
    path = agree([ann, bo], pair.body())
    for person in [ann, bo] { expect boss.take_back(person.id).status() == 204 }
    restart()
    expect_not_admitted(bo, pair)
    expect bo.client.get(path).text_at("status") == "ready"
    expect bo.withdraw(path).text_at("status") == "gathering"
    expect boss.appoint(bo.id).status() == 204
    expect_not_admitted(bo, pair)

    bo.set_prices(pair.kite, `{"USD":2400,"JPY":3000}`)
    expect ann.revise(path, at_revision(1)).status() == 201
    for person in [ann, bo] { expect person.accept(path, 2).status() == 200 }
    expect boss.launch(path, 2).status() == 200
  })
}

test "a developer whose admission was taken back can still be in another's new bundle" {
  with_server(() => {
    trio = set_up_trio()
    expect trio.boss.take_back(trio.bo.id).status() == 204
    shown = trio.ann.client.get(trio.launched_in_dollars())
    expect [0, 1].map(d => earnings_of(shown, d)) == [(980, 980, "[]"), (979, 840, "[]")]
    expect refusal(trio.bo.post_game("Dune", `{"USD":1}`)) == "403 not_admitted"
    expect trio.bo.post_game("Dune", `{"USD":-1}`).status() == 400
  })
}

test "a game or a draft that races the end of an admission is either saved or refused" {
  with_server(() => {
    (pair, boss) = (set_up_pair(), log_in("boss"))
    statuses = simulate(only: [], () => tasks.map_index(3, i => match i {
      0 => pair.bo.post_game("Late", `{"USD":1}`).status()
      1 => pair.bo.post_bundle(pair.body()).status()
      else => boss.take_back(pair.bo.id).status()
    }))

    games = boss.client.get("/games?developer={pair.bo.id}").int_at("games.size")
    bundles = boss.client.get("/bundles").int_at("bundles.size")
    expect (statuses[0], games) is (201, 2) | (403, 1)
    expect (statuses[1], bundles) is (201, 1) | (403, 0)
    expect statuses[2] == 204
    expect_not_admitted(pair.bo, pair)
  })
}
