// Launching a bundle, and the changes of price that hold that up.
import json
import tasks
import server/scenarios { start }
import ../bundle
import ./catalogs { set_up_pair, set_up_trio }
import ./people {
  BundleBody, agree, at_revision, log_in, reshared, restart, shares_of, sign_up, with_server,
}
import ./replies { consents, earnings_of, price_change, refusal, status_and_price }

with scenarios

test "staff launch a bundle once everyone's conditions hold together" {
  with_server(() => {
    pair = set_up_pair()
    (ann, bo, boss) = (pair.ann, pair.bo, log_in("boss"))
    path = ann.draft(pair.body())
    _ = ann.accept(path, 1)
    expect refusal(boss.launch(path, 1)) == "409 no_consent"

    // Each of these revisions suits one of them.
    _ = bo.set_minimum(path, 1, `{"USD":1500,"JPY":0}`)
    expect refusal(boss.launch(path, 1)) == "409 no_consent"
    _ = ann.revise(path, reshared(1, [(ann, 3000), (bo, 7000)]))
    expect refusal(boss.launch(path, 2)) == "409 no_consent"
    expect boss.client.get("/bundles?status=ready").int_at("bundles.size") == 0

    _ = ann.revise(path, reshared(2, [(ann, 4000), (bo, 6000)]).put("discount", 1000))
    for person in [boss, bo] {
      expect person.client.get("/bundles?status=ready").int_at("bundles.size") == 1
      expect person.client.get("/bundles?status=gathering").int_at("bundles.size") == 0
    }

    expect ann.launch(path, 3).status() == 403
    expect refusal(boss.launch(path, 2)) == "409 stale_revision"
    launched = boss.launch(path, 3)
    expect launched.text_at("status") == "launched" and launched.text_at("approval.by") == boss.id
  })
}

test "a member of staff may launch until they're dismissed" {
  with_server(() => {
    (pair, boss, sam) = (set_up_pair(), log_in("boss"), sign_up("sam"))
    _ = boss.appoint(sam.id)
    expect sam.launch(agree([pair.ann, pair.bo], pair.body()), 1).status() == 200
    _ = boss.dismiss(sam.id)
    expect sam.launch(agree([pair.ann, pair.bo], pair.body()), 1).status() == 403
  })
}

test "no answer, revision or launch changes a bundle that has launched, ended or been canceled" {
  with_server(() => {
    pair = set_up_pair()
    (ann, bo, boss) = (pair.ann, pair.bo, log_in("boss"))
    path = agree([ann, bo], pair.body())
    expect refusal(bo.cancel(path)) == "403 not_organizer"
    closed = match each<bundle.Status>(:launched, :ended, :canceled) {
      :launched => boss.launch(path, 1)
      :ended => {
        _ = boss.launch(path, 1)
        bo.end(path)
      }
      else => ann.cancel(path)
    }

    for reply in [
      bo.accept(path, 1),
      bo.set_minimum(path, 1, `{"USD":1,"JPY":1}`),
      bo.propose(path, 1, shares_of([(ann, 1), (bo, 9999)])),
      bo.withdraw(path),
      ann.revise(path, at_revision(1)),
      ann.cancel(path),
      boss.launch(path, 1),
    ] {
      expect refusal(reply) == "409 closed"
    }

    bo.set_prices(pair.kite, `{"USD":1}`)
    restart()
    cut = [price_change(pair.kite, "USD", 2500, 1), price_change(pair.kite, "JPY", 3000, none)]
    expect bo.client.get(path).body
      == closed.body.replace(`"price_changes":[]`, "\"price_changes\":{json.encode(cut)}")
  })
}

test "of a launch, a withdrawal and a revision at once, a launch excludes the others" {
  with_server(() => {
    (pair, boss) = (set_up_pair(), log_in("boss"))
    path = agree([pair.ann, pair.bo], pair.body())
    statuses = simulate(only: [], () => tasks.map_index(3, i => match i {
      0 => boss.launch(path, 1).status()
      1 => pair.bo.withdraw(path).status()
      else => pair.ann.revise(path, at_revision(1).put("discount", 9000)).status()
    }))

    expect statuses == [200, 409, 409] or statuses == [409, 200, 201]
  })
}

test "whatever fails, an acknowledged answer is kept, and nothing launches without consent" {
  with_server(() => {
    (pair, boss) = (set_up_pair(), log_in("boss"))
    path = pair.ann.draft(pair.body())
    replies =
      simulate(() => [pair.ann.accept(path, 1), pair.bo.accept(path, 1), boss.launch(path, 1)])

    shown = boss.client.get(path)
    for d in 0..2 {
      if replies[d].end is :status(200) {
        expect shown.json_at("developers.{d}.consents") == "true"
      }
    }

    if replies[2].end is :status(200) { expect shown.text_at("status") == "launched" }
    if shown.text_at("status") == "launched" { expect consents(shown) == "true true" }
  })
}

test "a bundle shows which prices have changed in the catalog, and can't launch meanwhile" {
  with_server(() => {
    trio = set_up_trio()
    (ann, bo, path) = (trio.ann, trio.bo, trio.ready_with_minimum())
    bo.set_prices(trio.kite, `{"USD":499}`)
    shown = ann.client.get(path)
    expect status_and_price(shown) == "ready 2798"
    expect shown.json_at("price_changes")
      == json.encode([price_change(trio.kite, "USD", 1499, 499)])
    for person in [ann, trio.boss] {
      expect person.client.get("/bundles").json_at("bundles.0.prices_changed") == "true"
    }

    previewed = ann.preview(path, at_revision(1))
    expect previewed.json_at("price_changes") == "[]"
    expect refusal(trio.boss.launch(path, 1)) == "409 prices_changed"
    expect refusal(trio.boss.launch(path, 2)) == "409 stale_revision"
    expect ann.quote(path, "USD", []).int_at("price") == 2798

    bo.set_prices(trio.kite, `{"EUR":1299}`)
    expect ann.client.get(path).json_at("price_changes")
      == "[\{\"game\":\"{trio.kite}\",\"currency\":\"USD\",\"saved\":1499}]"
    expect refusal(trio.boss.launch(path, 1)) == "409 prices_changed"

    bo.set_prices(trio.kite, `{"USD":1499,"EUR":1299}`)
    expect ann.client.get(path).json_at("price_changes") == "[]"
    expect ann.client.get("/bundles").json_at("bundles.0.prices_changed") == "false"
    expect trio.boss.launch(path, 1).status() == 200
  })
}

test "a change to an included game's price counts, until a revision takes it up" {
  with_server(() => {
    trio = set_up_trio()
    ann = trio.ann
    deluxe = ann.add_game("Moss Deluxe", `{"USD":2499}`, [trio.moss])
    path = ann.draft(BundleBody { ..trio.moss_and_kite(), games: [deluxe, trio.kite] })
    ann.set_prices(trio.moss, `{"USD":999}`)
    shown = ann.client.get(path)
    expect shown.json_at("price_changes")
      == json.encode([price_change(trio.moss, "USD", 1999, 999)])
    expect earnings_of(shown, 0).1 == 187
    expect refusal(trio.boss.launch(path, 1)) == "409 no_consent"

    revised = ann.revise(path, at_revision(1))
    expect revised.json_at("price_changes") == "[]"
    expect revised.int_at("prices.0.price") == 3198 and earnings_of(revised, 0).1 == 630
  })
}

test "price changes are in the order of the contents, and then of the bundle's currencies" {
  with_server(() => {
    pair = set_up_pair()
    path = pair.ann.draft(pair.body())
    pair.ann.set_prices(pair.deluxe, `{"JPY":1,"EUR":2,"USD":1501}`)
    pair.bo.set_prices(pair.kite, `{"JPY":0,"USD":2500}`)
    expect pair.ann.client.get(path).json_at("price_changes") == json.encode([
      price_change(pair.kite, "JPY", 3000, 0),
      price_change(pair.deluxe, "USD", 1500, 1501),
      price_change(pair.deluxe, "JPY", 1700, 1),
    ])
  })
}

test "a change of the store's fee doesn't hold up a launch" {
  with_server(() => {
    trio = set_up_trio()
    path = trio.ready_with_minimum()
    start(["STORE_FEE=1000"])
    launched = trio.boss.launch(path, 1)
    expect launched.json_at("price_changes") == "[]" and launched.int_at("fee") == 3000
  })
}

test "a launch that races a change of price is refused, or comes before it" {
  with_server(() => {
    trio = set_up_trio()
    path = trio.ready_with_minimum()
    [launched, _] = simulate(only: [], () => tasks.map_index(2, i => if i == 0 {
      trio.boss.launch(path, 1)
    } else {
      trio.bo.put_prices(trio.kite, `{"USD":499}`)
    })) else panic("there are two replies")

    status = trio.ann.client.get(path).text_at("status")
    if launched.status() == 200 {
      expect launched.json_at("price_changes") == "[]" and status == "launched"
    } else {
      expect refusal(launched) == "409 prices_changed" and status == "ready"
    }
  })
}
