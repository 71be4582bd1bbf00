// What a buyer is quoted, and how that is split.
import json
import server/scenarios
import ./catalogs { set_up_pair }
import ./people { BundleBody, agree, at_revision, log_in, shares_of, sign_up, with_server }
import ./replies { consents, earnings_of, path_of, refusal }

with scenarios

test "a quote charges only for what the buyer lacks, and adds up" {
  with_server(() => {
    pair = set_up_pair()
    (ann, boss) = (pair.ann, log_in("boss"))
    path = agree([ann, pair.bo], pair.body())
    _ = boss.launch(path, 1)
    upgrade = boss.quote(path, "USD", [pair.base])
    expect upgrade.text_at("status") == "launched"
    expect upgrade.json_at("receives").contains(pair.deluxe)
    expect upgrade.json_at("already_owned") == json.encode([pair.base])
    expect ["subtotal", "price", "fee"].map(name => upgrade.int_at(name)) == [3000, 2400, 720]
    expect [ann, pair.bo].map(it => upgrade.int_at("payouts.{it.id}")) == [305, 1375]

    // This edition is newer than the bundle, and includes both of Ann's games.
    gold = ann.add_game("Moss Gold", `{"USD":2000}`, [pair.deluxe])
    expect boss.quote(path, "USD", [gold]).int_at("price") == 2000
    expect boss.quote(path, "JPY", [gold, pair.kite]).int_at("price") == 0

    // The worst buyer that Ann was shown pays her just what it said.
    expect ann.quote(path, "USD", [pair.base, pair.kite]).int_at("payouts.{ann.id}") == 280
  })
}

test "payouts follow the exact scaled shares, even near the largest price" {
  with_server(() => {
    (ann, bo) = (sign_up("ann"), sign_up("bo"))
    bases = [ann.add_game("Moss", `{"IDR":900000000}`), bo.add_game("Kite", `{"IDR":800000000}`)]
    games = [
      ann.add_game("Moss Deluxe", `{"IDR":950000000}`, bases[..1]),
      bo.add_game("Kite Deluxe", `{"IDR":900000000}`, bases[1..]),
    ]

    shares = shares_of([(ann, 1000), (bo, 9000)])
    drafted = ann.post_bundle(BundleBody { games, currencies: ["IDR"], discount: 0, shares })
    path = path_of(drafted)
    quote = ann.quote(path, "IDR", bases)
    expect (quote.int_at("price"), quote.int_at("fee")) == (150_000_000, 45_000_000)
    expect [ann, bo].map(it => quote.int_at("payouts.{it.id}")) == [5_250_000, 99_750_000]

    previewed = ann.preview(path, at_revision(1))
    proposed = ann.propose(path, 1, shares)
    expect proposed.int_at("developers.0.answer.conditions.3.lowest") == 3_866_279
    for shown in [drafted, previewed, ann.revise(path, at_revision(1))] {
      expect earnings_of(shown, 0).1 == 3_866_279
    }
  })
}

test "a cent that two developers lose as much of goes to the one whose id sorts first" {
  with_server(() => {
    (ann, bo) = (sign_up("ann"), sign_up("bo"))
    games = [ann, bo].flat_map(it => {
      [it.add_game("Large", `{"USD":3500}`), it.add_game("Small", `{"USD":2500}`)]
    })

    shares = shares_of([(ann, 5000), (bo, 5000)])
    body = BundleBody { games, currencies: ["USD"], discount: 2500, shares }
    quote = ann.quote(ann.draft(body), "USD", games[1..3])
    expect (quote.int_at("price"), quote.int_at("fee")) == (4500, 1350)
    expect [ann, bo].map(it => quote.int_at("payouts.{it.id}")) == [1838, 1312]
  })
}

test "a cheap collection's saving isn't charged back through another edition of its games" {
  with_server(() => {
    ann = sign_up("ann")
    parts = ["Moss", "Fern", "Maps", "Music"].map(title => ann.add_game(title, `{"USD":1000}`))
    duo = ann.add_game("Moss and Fern", `{"USD":1200}`, parts[..2])

    // This costs just what its three parts do, so it adds nothing to them.
    complete = ann.add_game("Moss Complete", `{"USD":3000}`, [parts[0], parts[2], parts[3]])
    shares = shares_of([(ann, 10_000)])
    body = BundleBody { games: [duo, complete], currencies: ["USD"], discount: 0, shares }
    path = ann.draft(body)
    expect ann.quote(path, "USD", parts).int_at("price") == 0
    expect ann.quote(path, "USD", []).int_at("price") == 3200
  })
}

test "an edition that costs no more than its parts is free to their owners, whatever the minimum" {
  with_server(() => {
    pair = set_up_pair()
    ann = pair.ann
    path = ann.draft(pair.body())
    expect consents(ann.set_minimum(path, 1, `{"USD":500,"JPY":0}`)) == "false false"
    ann.set_prices(pair.deluxe, `{"USD":1000,"JPY":1700}`)
    expect consents(ann.revise(path, at_revision(1))) == "true false"

    upgrade = ann.quote(path, "USD", [pair.base, pair.kite])
    expect upgrade.json_at("receives") == json.encode([pair.deluxe])
    expect upgrade.int_at("price") == 0 and upgrade.int_at("payouts.{ann.id}") == 0
  })
}

test "a quote needs one of the bundle's currencies, and games that exist" {
  with_server(() => {
    pair = set_up_pair()
    path = pair.ann.draft(pair.body())
    expect refusal(pair.bo.quote(path, "EUR", [])) == "422 not_sold"
    expect refusal(pair.bo.quote(path, "USD", ["misspelled"])) == "422 unknown_game"
    expect pair.bo.client.post("{path}/quote", `{"currency":"USD"}`).status() == 400
    expect sign_up("cy").quote(path, "USD", []).status() == 404
  })
}
