// The catalog of games and editions.
import json
import server/scenarios { anonymous }
import ./people { sign_up, with_server }
import ./replies { refusal }

with scenarios

test "a developer adds a game with its regional prices" {
  with_server(() => {
    ann = sign_up("ann")
    game = ann.post_game("Moss", `{"USD":999,"JPY":1200}`)
    expect game.status() == 201
    expect game.text_at("developer") == ann.id and game.text_at("developer_name") == "ann"
    expect game.int_at("prices.JPY") == 1200
  })
}

test "a game needs a title, and whole prices in real-looking currencies" {
  with_server(() => {
    ann = sign_up("ann")
    expect ann.post_game(" ", `{"USD":1}`).status() == 400
    for prices in [`{}`, `{"usd":1}`, `{"USD":-1}`, `{"USD":9.99}`, `{"USD":1000000001}`] {
      expect ann.post_game("Moss", prices).status() == 400
    }
  })
}

test "an edition includes whatever its own editions do, and only its developer's games" {
  with_server(() => {
    (ann, bo) = (sign_up("ann"), sign_up("bo"))
    base = ann.add_game("Moss", `{"USD":1000}`)
    deluxe = ann.add_game("Moss Deluxe", `{"USD":1500}`, [base])
    gold = ann.post_game("Moss Gold", `{"USD":2000}`, [deluxe, deluxe])
    expect gold.json_at("includes") == json.encode([base, deluxe])
    expect refusal(bo.post_game("Loot", `{"USD":1}`, [base])) == "403 not_your_game"
    expect refusal(ann.post_game("Moss 2", `{"USD":1}`, ["nothing"])) == "422 unknown_game"
  })
}

test "an edition includes up to 100 games" {
  with_server(() => {
    ann = sign_up("ann")
    var parts = List<Text>()
    for i in 0..100 { parts.push(ann.add_game("Level {i}", `{"USD":100}`)) }
    season = ann.add_game("Season", `{"USD":5000}`, parts)
    expect refusal(ann.post_game("Gold", `{"USD":6000}`, [season])) == "422 too_many_games"
  })
}

test "every member can browse the catalog, and only a game's developer sets its prices" {
  with_server(() => {
    (ann, bo) = (sign_up("ann"), sign_up("bo"))
    moss = ann.add_game("Moss", `{"USD":1000}`)
    _ = bo.add_game("Kite", `{"USD":500}`)
    expect refusal(bo.put_prices(moss, `{"USD":800}`)) == "403 not_your_game"
    ann.set_prices(moss, `{"USD":800}`)
    expect bo.client.get("/games/{moss}").int_at("prices.USD") == 800

    first = bo.client.get("/games?limit=1")
    expect first.text_at("games.0.title") == "Moss"
    expect bo.client.get("/games?from={first.text_at("next")}").text_at("games.0.title") == "Kite"
    expect ann.client.get("/games?developer={bo.id}").int_at("games.size") == 1
    expect anonymous().get("/games").status() == 401
  })
}
