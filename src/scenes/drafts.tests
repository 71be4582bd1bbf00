// Drafting a bundle, what its page shows, and revising it.
import json
import tasks
import server/scenarios
import ../main
import ./catalogs { set_up_pair, set_up_trio }
import ./people {
  BundleBody, admin_settings, agree, at_revision, raw, reshared, shares_of, sign_up, with_server,
}
import ./replies { consents, earnings_of, path_of, refusal }

with scenarios

test "a draft shows each developer's lowest payout in each currency, and the buyer who causes it" {
  with_server(() => {
    pair = set_up_pair()
    shown = pair.bo.client.get(pair.ann.draft(pair.body()))
    expect shown.int_at("contents.size") == 3
    expect shown.json_at("prices.0") == `{"currency":"USD","subtotal":4000,"price":3200,"fee":960}`

    // Ann does worst from an upgrade alone, and Bo from the whole bundle.
    expect shown.text_at("developers.0.name") == "ann"
    expect shown.int_at("developers.0.earnings.0.full") == 896
    expect shown.int_at("developers.0.earnings.0.lowest") == 280
    expect shown.json_at("developers.0.earnings.0.lowest_when_owning")
      == json.encode([pair.base, pair.kite])
    expect shown.int_at("developers.1.earnings.0.lowest") == 1344
    expect shown.int_at("developers.1.earnings.1.lowest") == 1579
    expect shown.json_at("developers.1.earnings.1.lowest_when_owning") == "[]"
  })
}

test "a developer is shown which of their games a buyer can get for nothing" {
  with_server(() => {
    (ann, bo) = (sign_up("ann"), sign_up("bo"))
    (moss, kite) = (ann.add_game("Moss", `{"USD":1000}`), bo.add_game("Kite", `{"USD":1000}`))
    deluxe = ann.add_game("Moss Deluxe", `{"USD":1100}`, [moss])
    shares = shares_of([(ann, 5000), (bo, 5000)])
    body = BundleBody { games: [deluxe, kite], currencies: ["USD"], discount: 0, shares }
    drafted = ann.post_bundle(body)
    expect earnings_of(drafted, 0) == (735, 64, "[]")

    path = path_of(drafted)
    ann.set_prices(deluxe, `{"USD":1000}`)
    expect earnings_of(ann.client.get(path), 0) == (735, 64, "[]")
    previewed = ann.preview(path, at_revision(1))
    for shown in [previewed, ann.revise(path, at_revision(1))] {
      expect earnings_of(shown, 0) == (700, 700, json.encode([deluxe]))
      expect earnings_of(shown, 1) == (700, 700, "[]")
    }

    upgrade = ann.quote(path, "USD", [moss])
    expect upgrade.int_at("price") == 1000
    expect [ann, bo].map(it => upgrade.int_at("payouts.{it.id}")) == [0, 700]
  })
}

test "the store's fee is a setting" {
  scenarios.run(main.main, settings: admin_settings + ["STORE_FEE=1250"], () => {
    pair = set_up_pair()
    expect pair.ann.client.get(pair.ann.draft(pair.body())).int_at("prices.0.fee") == 400
  })
}

test "a draft that can't be sold is refused" {
  with_server(() => {
    pair = set_up_pair()
    (ann, body) = (pair.ann, pair.body())
    for invalid in [
      BundleBody { ..body, games: [] },
      BundleBody { ..body, games: [pair.kite, pair.kite] },
      BundleBody { ..body, games: List.filled_by(11, i => "{i}") },
      BundleBody { ..body, currencies: ["USD", "USD"] },
      BundleBody { ..body, discount: 10_001 },
      BundleBody { ..body, shares: shares_of([(ann, 0), (pair.bo, 10_000)]) },
      BundleBody { ..body, shares: shares_of([(ann, 5000), (pair.bo, 5001)]) },
    ] {
      expect ann.post_bundle(invalid).status() == 400
    }

    expect refusal(ann.post_bundle(BundleBody { ..body, games: ["none"] })) == "422 unknown_game"
    unpriced = ann.post_bundle(BundleBody { ..body, currencies: ["USD", "GBP"] })
    expect refusal(unpriced) == "422 missing_price" and unpriced.text_at("field") == "currencies[1]"
    expect refusal(sign_up("cy").post_bundle(body)) == "422 no_own_game"
  })
}

test "a revision keeps the consent of those whose conditions still hold" {
  with_server(() => {
    pair = set_up_pair()
    (ann, bo) = (pair.ann, pair.bo)
    path = ann.draft(pair.body())
    _ = ann.accept(path, 1)
    _ = bo.set_minimum(path, 1, `{"USD":1200,"JPY":1400}`)
    expect consents(ann.revise(path, reshared(1, [(ann, 4500), (bo, 5500)]))) == "true true"
    expect consents(ann.revise(path, reshared(2, [(ann, 5000), (bo, 5000)]))) == "true false"
    expect consents(ann.revise(path, at_revision(3).put("discount", 1000))) == "true true"

    in_euros = ann.revise(path, at_revision(4).put("currencies", raw(`["USD","EUR"]`)))
    expect consents(in_euros) == "false false"
    expect in_euros.text_at("developers.1.answer.unmet.0.type") == "sold_in"
  })
}

test "new prices reach a bundle only by a revision, which checks everyone's conditions" {
  with_server(() => {
    pair = set_up_pair()
    (ann, bo) = (pair.ann, pair.bo)
    path = agree([ann, bo], pair.body())
    bo.set_prices(pair.kite, `{"USD":2500,"JPY":300}`)
    expect consents(ann.client.get(path)) == "true true"
    expect consents(ann.revise(path, at_revision(1))) == "false false"
  })
}

test "only the organizer revises, and a developer who is dropped loses sight of the bundle" {
  with_server(() => {
    pair = set_up_pair()
    (ann, bo) = (pair.ann, pair.bo)
    path = ann.draft(pair.body())
    expect refusal(bo.revise(path, at_revision(1))) == "403 not_organizer"
    only_bo = reshared(1, [(bo, 10_000)]).put("games", [pair.kite])
    expect refusal(bo.preview(path, only_bo)) == "422 no_own_game"
    expect refusal(ann.revise(path, only_bo)) == "422 no_own_game"

    _ = bo.accept(path, 1)
    only_ann = reshared(1, [(ann, 10_000)]).put("games", [pair.base])
    expect ann.revise(path, only_ann).status() == 201
    expect bo.client.get(path).status() == 404
    expect bo.client.get("/bundles").int_at("bundles.size") == 0
  })
}

test "a preview needs an open bundle, and its present revision" {
  with_server(() => {
    trio = set_up_trio()
    (ann, bo, path) = (trio.ann, trio.bo, trio.launched_in_dollars())
    expect refusal(bo.preview(path, at_revision(1))) == "409 closed"
    expect bo.end(path).status() == 200
    expect refusal(bo.preview(path, at_revision(1))) == "409 closed"

    open = ann.draft(trio.moss_and_kite())
    expect refusal(bo.preview(open, at_revision(2))) == "409 stale_revision"
    expect ann.cancel(open).status() == 200
    expect refusal(bo.preview(open, at_revision(1))) == "409 closed"
  })
}

test "of two revisions that are sent at once, one is refused" {
  with_server(() => {
    pair = set_up_pair()
    path = pair.ann.draft(pair.body())
    statuses = simulate(only: [], () => {
      tasks.map_index(
        2,
        i => pair.ann.revise(path, at_revision(1).put("discount", 100 + i)).status(),
      )
    })

    expect statuses.sorted() == [201, 409]
    expect pair.ann.client.get(path).int_at("discount")
      == if statuses[0] == 201 { 100 } else { 101 }
  })
}

test "an acceptance that races a worse revision never counts for it" {
  with_server(() => {
    pair = set_up_pair()
    path = pair.ann.draft(pair.body())
    worse = reshared(1, [(pair.ann, 9000), (pair.bo, 1000)])
    _ = simulate(only: [], () => tasks.map_index(2, i => {
      if i == 0 { pair.bo.accept(path, 1) } else { pair.ann.revise(path, worse) }
    }))

    shown = pair.bo.client.get(path)
    expect shown.int_at("revision") == 2 and consents(shown) == "false false"
  })
}

test "a revision that is sent again under its key gets the first response" {
  with_server(() => {
    pair = set_up_pair()
    path = pair.ann.draft(pair.body())
    retrying = pair.ann.retrying()
    for _ in 0..2 {
      expect retrying.revise(path, at_revision(1)).int_at("revision") == 2
    }
  })
}
